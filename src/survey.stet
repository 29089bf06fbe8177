// Chooses which radios to ask how they are, and for how long: in a survey, a watch or a soak.
import ./answers { Heard, Reply, has_said, is_truthful, misses_no_answer }
import ./corrections { correct_journal, is_recorded }
import ./fall_backs { FallBacks }
import ./job { Job }
import ./journal { Journal, is_change_saved }
import ./mesh { Radio }
import ./questions { ask_and_record, has_asked, pause, sleep }
import ./trials

// Which radios a survey asks.
pub type Scope =
  | in_reach  // One that's cut off is left out until a neighbor answers.
  | everyone

// A radio may only be left out if it has taken its order and been watched, and isn't a gateway.
spec fn skips_only_switched(job: Job, journal: Journal, heard: [Heard]) -> Bool {
  heard.size == job.mesh.size() and every radio, name in job.mesh.names {
    if heard[radio].was_asked {
      has_asked(radio)
    } else {
      journal.is_settled and journal.order_of(name) is :obeyed and not job.mesh.is_gateway[radio]
    }
  }
}

// A switched radio is asked for an old relay's sake because, if it has fallen back, that relay
// mustn't switch. A trial makes an exception: a relay outside it stays as it is until the whole
// trial answers, so there's no need to ask. That isn't so of a relay that's given up.
fn stays_for_trial(job: Job, is_in_pending_trial: [Bool], relay: Radio, radio: Radio) -> Bool {
  is_in_pending_trial[radio] and not is_in_pending_trial[relay] and not job.is_given_up[relay]
}

// Whether a survey leaves a radio out until a neighbor answers. One whose relay may be next to
// switch is asked at once, since it needs that relay again if it has fallen back.
fn may_be_cut_off(job: Job, journal: Journal, is_in_pending_trial: [Bool], radio: Radio) -> Bool {
  mesh = job.mesh
  journal.is_settled
    and journal.order_of(mesh.names[radio]) is :obeyed
    and not mesh.is_gateway[radio]
    and not mesh.neighbors[radio].any(relay => {
      journal.order_of(mesh.names[relay]) is :unsent
        and not job.is_given_up[relay]
        and not stays_for_trial(job, is_in_pending_trial, relay, radio)
    })
}

// Whether a relay's reply is a reason to ask its neighbor.
fn exposes(
  job: Job,
  is_in_pending_trial: [Bool],
  heard: [Heard],
  relay: Radio,
  radio: Radio,
) -> Bool {
  match heard[relay].reply {
    :silent => false
    :on_new => true
    // The trial's exception only decides whether a radio is left out. One that has been asked can
    // be called missing on this relay's word, so it gets all of its tries first.
    :on_old(_, _) =>
      heard[radio].was_asked or not stays_for_trial(job, is_in_pending_trial, relay, radio)
  }
}

// Finds out how the mesh stands.
//
// Answers come at different times, so a radio could seem lost just because its relay was down when
// it was asked. To rule that out, wherever a silent radio is next to one that answers, the neighbor
// is heard both before and after the silence.
pub fn survey(
  job: Job,
  edit journal: Journal,
  folder: Path,
  edit fall_backs: FallBacks,
  scope: Scope = :in_reach,
) -> List<Heard> {
  claim if succeeds { is_truthful(job, result) and misses_no_answer(job, result) }
  claim if succeeds { is_recorded(job, result, old journal, journal) }
  claim before correct_journal(_, given, _, _, _) { is_truthful(job, given) }
  claim if succeeds { skips_only_switched(job, old journal, result) }

  mesh = job.mesh
  var heard = List.filled(mesh.size(), Heard())
  is_in_pending_trial = trials.pending_members(mesh, journal)
  first = mesh.select(
    radio => scope is :everyone or not may_be_cut_off(job, journal, is_in_pending_trial, radio)
  )
  prove every radio in 0..mesh.size() {
    first.has(radio) or may_be_cut_off(job, journal, is_in_pending_trial, radio)
  }

  ask_and_record(job, first, 1, edit heard, edit journal, folder, edit fall_backs)

  var was_pressed = List.filled(mesh.size(), false)
  loop {
    invariant is_recorded(job, heard, old journal, journal)
    invariant skips_only_switched(job, old journal, heard)

    exposed = mesh.select(radio => {
      heard[radio].reply is :silent
        and not was_pressed[radio]
        and (mesh.is_gateway[radio]
          or mesh.neighbors[radio].any(
            relay => exposes(job, is_in_pending_trial, heard, relay, radio)
          ))
    })

    if exposed.is_empty() { break }
    ask_and_record(job, exposed, job.pace.tries, edit heard, edit journal, folder, edit fall_backs)
    for radio in exposed { was_pressed[radio] = true }

    // A radio that has just come back may be the relay that its neighbors lacked.
    for relay in exposed.filter(radio => heard[radio].reply is not :silent) {
      for radio in mesh.neighbors[relay] { was_pressed[radio] = false }
    }
  }

  var lost = mesh.select(radio => heard[radio].was_asked and heard[radio].reply is :silent)
  while not lost.is_empty() {
    invariant is_recorded(job, heard, old journal, journal)
    invariant skips_only_switched(job, old journal, heard)

    witnesses = Set.of(lost.flat_map(radio => mesh.neighbors[radio]))
      .keys()
      .filter(radio => heard[radio].reply is not :silent)
    ask_and_record(
      job,
      witnesses,
      job.pace.tries,
      edit heard,
      edit journal,
      folder,
      edit fall_backs,
    )
    lost = witnesses.filter(radio => heard[radio].reply is :silent)
  }

  heard
}

// Gives each of these radios one question.
pub fn spot_check(
  job: Job,
  radios: [Radio],
  edit journal: Journal,
  folder: Path,
  edit fall_backs: FallBacks,
) -> List<Heard> {
  claim if succeeds { is_truthful(job, result) and misses_no_answer(job, result) }
  claim if succeeds { is_recorded(job, result, old journal, journal) }
  claim before correct_journal(_, given, _, _, _) { is_truthful(job, given) }
  claim if succeeds {
    every radio in radios { has_asked(radio) }
  }

  var heard = List.filled(job.mesh.size(), Heard())
  ask_and_record(job, radios, 1, edit heard, edit journal, folder, edit fall_backs)
  heard
}

// Keeps asking until every one of these radios has given a reply that `is_back` accepts, or none of
// them has for as long as a reboot can take.
pub fn watch(
  job: Job,
  radios: [Radio],
  edit journal: Journal,
  folder: Path,
  edit fall_backs: FallBacks,
  is_back: fn(Reply) -> Bool,
) -> List<Heard> {
  claim if succeeds { is_truthful(job, result) and misses_no_answer(job, result) }
  claim if succeeds { is_recorded(job, result, old journal, journal) }
  claim before correct_journal(_, given, _, _, _) { is_truthful(job, given) }

  var heard = List.filled(job.mesh.size(), Heard())
  var away = copy radios, deadline = Clock.monotonic() + job.pace.wait

  // Just after an order, an answer on the old firmware means nothing.
  if not journal.is_settled { sleep(min(job.pace.notice, job.pace.wait)) }
  while not away.is_empty() and Clock.monotonic() < deadline {
    pause(job)
    ask_and_record(job, away, 1, edit heard, edit journal, folder, edit fall_backs)
    if away.any(radio => is_back(heard[radio].reply)) {
      deadline = Clock.monotonic() + job.pace.wait
    }

    away.retain(radio => not is_back(heard[radio].reply))
  }

  heard
}

// Keeps asking a trial's radios for the length of a soak. It stops as soon as any of them answer on
// the old firmware or miss all their tries, and returns those.
pub fn soak(
  job: Job,
  radios: [Radio],
  edit journal: Journal,
  folder: Path,
  edit fall_backs: FallBacks,
) -> List<Radio> {
  claim if succeeds {
    journal.is_settled == (old journal).is_settled
      and journal.trial == (old journal).trial
      and is_change_saved(old journal, journal)
  }

  // Each radio that isn't returned has answered on the new version during the soak.
  claim if succeeds {
    every radio in radios { result.has(radio) or has_said(job, radio, :on_new) }
  }

  claim before correct_journal(_, given, _, _, _) { is_truthful(job, given) }

  var heard = List.filled(job.mesh.size(), Heard())
  deadline = Clock.monotonic() + job.pace.soak
  loop {
    sleep(min(job.pace.pause(), job.pace.soak / 60))
    ask_and_record(job, radios, job.pace.tries, edit heard, edit journal, folder, edit fall_backs)
    failed = radios.filter(radio => heard[radio].reply is not :on_new)
    if not failed.is_empty() or Clock.monotonic() >= deadline { return failed }
  }
}
