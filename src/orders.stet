// Sends a wave its orders. This is the only place where a radio is told to switch.
import tasks
import ./job { Job }
import ./journal { Journal }
import ./mesh { Radio }
import ./radios { Radios }
import ./survey
import ./waves { Standing }

pub fn switch_wave(
  job: Job,
  standings: [Standing],
  wave: [Radio],
  edit journal: Journal,
  folder: Path,
) {
  proved require standings.size == job.mesh.size()
  proved require waves.strands_nobody(job.mesh, standings, wave)
  proved require every radio in wave { radio < standings.size and standings[radio] is :ready }
  claim before Radios.switch(name) {
    any radio in wave { job.mesh.names[radio] == name }
  }

  // An order is on the disk before it's in the air.
  claim before Radios.switch(name) {
    any Journal.save(saved, _) returned _ {
      saved.orders.get(name) == :in_doubt and not saved.is_settled
    }
  }

  names = wave.map(radio => job.mesh.names[radio])
  for at, name in names {
    invariant every done in names[..at] { journal.orders.get(done) == :in_doubt }

    journal.orders[name] = :in_doubt
  }

  journal.is_settled = false
  journal.save(folder)

  // To stop halfway would leave the rest of the wave in doubt.
  tasks.uncanceled(forever, () => {
    answers = tasks.map(names, max_tasks: job.pace.parallel, name => send_order(job, name))
    for at, answer in answers {
      if answer is :confirmed { journal.orders[names[at]] = :obeyed }
    }

    journal.save(folder)
    for answer in answers {
      if answer is :broken(error) { fail error }
    }
  })

  settle(job, wave, edit journal, folder)
}

// Gives radios that have had an order the time to reboot. Most can't be heard until their relays
// follow, but one that comes back on the old firmware can, and it needs those relays again.
pub fn settle(job: Job, radios: [Radio], edit journal: Journal, folder: Path) {
  // An answer on the old firmware says nothing yet, since the radio may be about to go down.
  _ = survey.watch(job, radios, reply => reply is :on_new)
  journal.is_settled = true
  journal.save(folder)
}

// An order is repeated promptly, while a radio whose confirmation was lost may still be up.
fn send_order(job: Job, name: Str) -> Radios.switch {
  for attempt in 0..job.pace.tries {
    if attempt > 0 { _ = tasks.sleep(job.pace.pause()) }
    answer = tasks.limit_waits(job.pace.timeout, () => Radios.switch(name))
    if answer is :confirmed | :broken(_) { return answer }
  }

  :unconfirmed
}
