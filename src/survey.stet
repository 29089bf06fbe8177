// Asks the radios how they are.
import tasks
import ./job { Firmware, Job }
import ./mesh { Radio }
import ./radios { Radios, Status }

pub type Reply = silent | on_old(version: Text, has_firmware: Bool) | on_new

// A radio can be asked several times, and can answer and then fall silent.
pub data Heard {
  reply: Reply = :silent,        // to the latest question
  last_answer: Reply = :silent,  // This is only silent if it never answered.
}

// The work was canceled, so a silence since then says nothing about a radio.
pub data Interrupted {}

pub fn reply_for(firmware: Firmware, status: Status) -> Reply {
  claim (result is :on_new) == (status.version == firmware.version)
  claim if result is :on_old(_, true) { status.staged == firmware.sha256 }

  if status.version == firmware.version { return :on_new }
  :on_old(status.version, status.staged == firmware.sha256)
}

// Asks every radio. Answers come at different times, so a radio could seem lost just because its
// relay was down when it was asked. To rule that out, wherever a silent radio is next to one that
// answers, the neighbor is heard both before and after the silence.
pub fn survey(job: Job) -> List<Heard> {
  claim if succeeds { result.size == job.mesh.size() }

  mesh = job.mesh
  var heard = List.filled(mesh.size(), Heard {})
  ask_all(job, mesh.select(_ => true), 1, edit heard)

  var was_pressed = List.filled(mesh.size(), false)
  loop {
    exposed = mesh.select(radio => {
      heard[radio].reply is :silent
        and not was_pressed[radio]
        and (mesh.is_gateway[radio]
          or mesh.neighbors[radio].any(next => heard[next].reply is not :silent))
    })

    if exposed.is_empty() { break }
    ask_all(job, exposed, job.pace.tries, edit heard)
    for radio in exposed { was_pressed[radio] = true }
  }

  var lost = mesh.select(radio => heard[radio].reply is :silent)
  while not lost.is_empty() {
    witnesses = Set.of(lost.flat_map(radio => mesh.neighbors[radio]))
      .keys()
      .filter(radio => heard[radio].reply is not :silent)
    ask_all(job, witnesses, job.pace.tries, edit heard)
    lost = witnesses.filter(radio => heard[radio].reply is :silent)
  }

  heard
}

// Keeps asking until every one of these radios has given a reply that `is_back` accepts, or none of
// them has for as long as a reboot can take.
pub fn watch(job: Job, radios: [Radio], is_back: fn(Reply) -> Bool) -> List<Heard> {
  var heard = List.filled(job.mesh.size(), Heard {})
  var away = copy radios, deadline = Clock.monotonic() + job.pace.wait
  while not away.is_empty() and Clock.monotonic() < deadline {
    pause(job)
    ask_all(job, away, 1, edit heard)
    if away.any(radio => is_back(heard[radio].reply)) {
      deadline = Clock.monotonic() + job.pace.wait
    }

    away.retain(radio => not is_back(heard[radio].reply))
  }

  heard
}

pub fn pause(job: Job) {
  if tasks.sleep(job.pace.pause()) is not :woke { fail Interrupted {} }
}

fn ask_all(job: Job, radios: [Radio], tries: Int, edit heard: [Heard]) {
  replies = tasks.map(radios, max_tasks: job.pace.parallel, radio => ask(job, radio, tries))
  for at, radio in radios {
    heard[radio].reply = replies[at]
    if replies[at] is not :silent { heard[radio].last_answer = replies[at] }
  }
}

fn ask(job: Job, radio: Radio, tries: Int) -> Reply {
  for attempt in 0..tries {
    if attempt > 0 { pause(job) }
    answer = tasks.limit_waits(job.pace.timeout, () => Radios.status(job.mesh.names[radio]))
    if tasks.is_canceled() { fail Interrupted {} }
    match answer {
      :answered(status) => return reply_for(job.firmware, status)
      :broken(error) => fail error
      :silent | :timed_out | :canceled | :malformed => {}
    }
  }

  :silent
}
