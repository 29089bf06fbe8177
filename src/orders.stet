// Sends a wave its orders. This is the only place where a radio is told to switch.
import tasks
import ./backlog { Entry }
import ./corrections
import ./fall_backs { FallBacks }
import ./job { Job }
import ./journal { Journal, Trial, was_saved }
import ./mesh { Radio }
import ./radios { Radios }
import ./survey
import ./waves { Standing }

pub fn switch_wave(
  job: Job,
  standings: [Standing],
  wave: [Radio],
  edit journal: Journal,
  folder: Path,
  edit fall_backs: FallBacks,
) {
  proved require standings.size == job.mesh.size()
  proved require waves.strands_nobody(job.mesh, standings, wave)
  proved require every radio in wave { radio < standings.size and standings[radio] is :ready }
  claim before Radios.switch(name) {
    any radio in wave { job.mesh.names[radio] == name }
  }

  // An order is on the disk before it's in the air.
  claim before Radios.switch(name) {
    any Journal.save(saved, _) returned _ {
      saved.orders.get(name) == :in_doubt and not saved.is_settled
    }
  }

  // The trial stays as it is, except that it passes for good with an order outside it.
  claim before Journal.save(saved, _) {
    is_trial_after(job, wave, (old journal).trial, saved.trial)
  }

  claim if succeeds {
    is_trial_after(job, wave, (old journal).trial, journal.trial)
  }

  claim never uses Journal.save except [give_orders, settle]
  claim if succeeds { journal.is_settled and was_saved(journal) }

  give_orders(job, wave, edit journal, folder)
  settle(job, wave, edit journal, folder, edit fall_backs)
}

pub spec fn is_trial_after(job: Job, wave: [Radio], earlier: Trial?, later: Trial?) -> Bool {
  trial = earlier else return later is none
  later is some(next)
    and next.radios == trial.radios
    and next.sha256 == trial.sha256
    and next.has_passed == (trial.has_passed or goes_beyond(job, trial, wave))
}

// Whether a wave has a radio that's outside the trial.
pub spec fn goes_beyond(job: Job, trial: Trial, wave: [Radio]) -> Bool {
  any radio in wave {
    job.mesh.names.get(radio) is some(name) and not trial.radios.has(name)
  }
}

fn give_orders(job: Job, wave: [Radio], edit journal: Journal, folder: Path) {
  // No order is forgotten, and one only counts as obeyed if that radio has confirmed it or it has
  // come through the backlog.
  claim before Journal.save(saved, _) {
    follows_from(old journal, job, wave, saved) and not saved.is_settled
  }

  // The backlog only gets this wave's confirmations.
  claim before backlog.Backlog.add(_, entry) {
    entry.order is :obeyed
      and has_confirmed(entry.name)
      and any radio in wave { job.mesh.names.get(radio) == entry.name }
  }

  names = wave.map(radio => job.mesh.names[radio])
  for at, name in names {
    invariant every done in names[..at] { journal.orders.get(done) == :in_doubt }

    journal.orders[name] = :in_doubt
  }

  // In one save, so that no crash can leave a pass without its order, or the order without it.
  if edit journal.trial is some(trial) {
    in_trial = Set.of(trial.radios)
    if names.any(name => not in_trial.has(name)) { trial.has_passed = true }
  }

  journal.is_settled = false
  journal.save(folder)

  // To stop halfway would leave the rest of the wave in doubt.
  tasks.uncanceled(forever, () => send_orders(job, names, edit journal, folder))
}

fn send_orders(job: Job, names: [Text], edit journal: Journal, folder: Path) {
  claim before Journal.save(saved, _) {
    adds_confirmations(old journal, names, saved) or backlog.is_draft_of(old journal, saved)
  }

  claim if succeeds { adds_confirmations(old journal, names, journal) }

  var answers = List<Radios.switch>()
  _ = backlog.save_during(journal, folder, add => {
    answers = tasks.map(names, max_tasks: job.pace.parallel, name => {
      answer = send_order(job, name)
      if answer is :confirmed { add(Entry { name, order: :obeyed }) }
      answer
    })
  })

  prove every at in 0..names.size {
    if answers[at] is :confirmed { has_confirmed(names[at]) }
  }

  for at, answer in answers {
    invariant adds_confirmations(old journal, names, journal)

    if answer is :confirmed { journal.orders[names[at]] = :obeyed }
  }

  journal.save(folder)
  for answer in answers {
    if answer is :broken(error) { fail error }
  }
}

spec fn has_confirmed(name: Str) -> Bool {
  any Radios.switch(told) returned :confirmed { told == name }
}

spec fn adds_confirmations(earlier: Journal, names: [Text], later: Journal) -> Bool {
  every name: Text {
    later.order_of(name) == earlier.order_of(name)
      or (names.has(name) and later.order_of(name) is :obeyed and has_confirmed(name))
  }
}

spec fn follows_from(earlier: Journal, job: Job, wave: [Radio], later: Journal) -> Bool {
  every name: Text {
    backlog.was_handed_over(name, later.order_of(name))
      or if any radio in wave { job.mesh.names.get(radio) == name } {
        later.order_of(name) is :in_doubt
          or (later.order_of(name) is :obeyed and has_confirmed(name))
      } else {
        later.order_of(name) == earlier.order_of(name)
      }
  }
}

// Gives radios that have had an order the time to reboot. Most can't be heard until their relays
// follow, but one that comes back on the old firmware can, and it needs those relays again.
pub fn settle(
  job: Job,
  radios: [Radio],
  edit journal: Journal,
  folder: Path,
  edit fall_backs: FallBacks,
) {
  proved require not journal.is_settled

  // The journal is only settled after the whole watch, and with just the watch's corrections.
  claim before Journal.save(saved, _) {
    if saved.is_settled {
      last survey.watch returned heard and corrections.is_corrected(job, heard, old journal, saved)
    }
  }

  claim before Journal.save(saved, _) { saved.trial == (old journal).trial }
  claim if succeeds { journal.is_settled and was_saved(journal) }

  _ = survey.watch(job, radios, edit journal, folder, edit fall_backs, reply => reply is :on_new)
  journal.is_settled = true
  journal.save(folder)
}

// An order is repeated promptly, while a radio whose confirmation was lost may still be up.
fn send_order(job: Job, name: Str) -> Radios.switch {
  claim if result is :confirmed { has_confirmed(name) }

  for attempt in 0..job.pace.tries {
    if attempt > 0 { _ = tasks.sleep(job.pace.pause()) }
    answer = tasks.limit_waits(job.pace.timeout, () => Radios.switch(name))
    if answer is :confirmed | :broken(_) { return answer }
  }

  :unconfirmed
}
