// A trial is a few radios that have to run the new firmware for a while before any other gets it.
import ./facts { Facts }
import ./job { Job, given_up_by }
import ./journal { Journal, Trial }
import ./mesh { Mesh, Radio }
import ./routes

pub data TrialError { message: Text }

// Whether each radio on the map is one of these.
pub fn members(mesh: Mesh, names: [Text]) -> List<Bool> {
  claim result == mesh.names.map(name => names.has(name))

  named = Set.of(names)
  mesh.names.map(name => named.has(name))
}

// Whether each radio is in a trial that has yet to pass for good.
pub fn pending_members(mesh: Mesh, record: Journal) -> List<Bool> {
  if record.trial is some(trial) and not trial.has_passed { return members(mesh, trial.radios) }
  List.filled(mesh.size(), false)
}

pub fn radios_of(mesh: Mesh, is_in_trial: [Bool]) -> List<Radio> {
  require is_in_trial.size == mesh.size()
  claim every radio in 0..mesh.size() { result.has(radio) == is_in_trial[radio] }

  mesh.select(radio => is_in_trial[radio])
}

// Refuses a trial that couldn't be heard to return, or that the other radios can't do without.
pub fn check(mesh: Mesh, names: [Text], is_given_up: [Bool]) {
  require is_given_up.size == mesh.size()
  claim succeeds == is_workable(mesh, names, is_given_up)

  is_in_trial = members(mesh, names)
  is_other = List.filled_by(mesh.size(), radio => not is_in_trial[radio] and not is_given_up[radio])
  mapped = Set.of(mesh.names)
  unknown = Set.of(names).keys().filter(name => not mapped.has(name)).sorted()
  given_up = mesh.names_where(radio => is_in_trial[radio] and is_given_up[radio])
  unheard = without_own_route(mesh, is_in_trial)
  dependent = without_own_route(mesh, is_other)
  prove is_other == others(mesh, is_in_trial, is_given_up)
  prove unknown.is_empty() == every name in names { mesh.names.has(name) }
  if unknown.is_empty() and given_up.is_empty() and unheard.is_empty() and dependent.is_empty() {
    return
  }

  faults = fault("not on the map", unknown)
    + fault("given up by --leave", given_up)
    + fault("no route from a gateway over the trial alone", unheard)
    + fault("no route without the trial", dependent)
  fail TrialError { message: "the trial is refused{faults}" }
}

// The radios of the recorded trial, if the next run is going to check it.
pub fn due_for_check(record: Journal) -> List<Text>? {
  if record.trial is some(trial) and needs_check(record, trial) { trial.radios } else { none }
}

fn needs_check(record: Journal, trial: Trial) -> Bool {
  not record.has_orders() and not trial.has_passed
}

// The radios that --leave has to name along with these, if a trial isn't to be refused. It's none
// if the trial would be refused anyway.
pub fn also_to_leave(mesh: Mesh, trial: [Text], named: [Radio]) -> List<Radio>? {
  is_in_trial = members(mesh, trial)
  is_given_up = given_up_by(mesh, named)
  is_lost = given_up_by(mesh, named + radios_of(mesh, is_in_trial))
  dependent =
    mesh.select(radio => is_lost[radio] and not is_given_up[radio] and not is_in_trial[radio])
  check(mesh, trial, given_up_by(mesh, named + dependent)) catch TrialError(_) { return none }
  dependent
}

// The radios of a group that have no route over that group alone.
fn without_own_route(mesh: Mesh, is_in_group: [Bool]) -> List<Text> {
  require is_in_group.size == mesh.size()
  claim result.is_empty() == stands_alone(mesh, is_in_group)

  tree = routes.shortest(mesh, is_in_group)
  mesh.names_where(radio => is_in_group[radio] and tree[radio] is none)
}

fn fault(problem: Str, names: [Text]) -> Text {
  if names.is_empty() { "" } else { "; {problem}: {names.join(" ")}" }
}

spec fn is_workable(mesh: Mesh, names: [Text], is_given_up: [Bool]) -> Bool {
  is_in_trial = mesh.names.map(name => names.has(name))
  every name in names { mesh.names.has(name) }
    and every radio in 0..mesh.size() { not is_in_trial[radio] or is_given_up.get(radio) == false }
    and stands_alone(mesh, is_in_trial)
    and stands_alone(mesh, others(mesh, is_in_trial, is_given_up))
}

spec fn others(mesh: Mesh, is_in_trial: [Bool], is_given_up: [Bool]) -> [Bool] {
  range_list(0, mesh.size())
    .map(radio => is_in_trial.get(radio) == false and is_given_up.get(radio) == false)
}

spec fn stands_alone(mesh: Mesh, is_in_group: [Bool]) -> Bool {
  every radio, is_member in is_in_group {
    not is_member or routes.has_route(mesh, is_in_group, radio)
  }
}

// Records the trial that this run keeps to, unless it's there already.
pub fn adopt(job: Job, edit record: Journal, folder: Path) {
  // It only ever saves the trial that's chosen, and leaves the orders as they are.
  claim before Journal.save(saved, _) {
    last choose returned chosen and identical(saved, Journal { ..old record, trial: chosen })
  }

  claim if succeeds {
    last choose returned chosen
      and identical(record, Journal { ..old record, trial: chosen })
      and journal.is_change_saved(old record, record)
  }

  claim if succeeds and job.is_trial_only { record.has_pending_trial() }

  trial = choose(job, record)
  if job.is_trial_only {
    wanted = trial else fail TrialError { message: "--trial-only needs a trial" }
    if wanted.has_passed {
      fail TrialError { message: "--trial-only is too late, since the trial has passed for good" }
    }
  }

  if trial == record.trial { return }
  record.trial = trial
  record.save(folder)
}

// The trial that a run has to keep to, given what the operator asks for and what's recorded.
pub fn choose(job: Job, record: Journal) -> Trial? {
  // A trial is never dropped, and can't be added or changed once a radio may have switched.
  claim if succeeds {
    (result is none) == (record.trial is none and job.trial.is_empty())
  }

  claim if succeeds and record.has_orders() { result == record.trial }

  claim if succeeds and result is some(trial) {
    if job.trial.is_empty() {
      record.trial?.radios == trial.radios
    } else {
      every name: Text { trial.radios.has(name) == job.trial.has(name) }
    }
  }

  // A pass only counts for the radios and the image that earned it.
  claim if succeeds and result is some(trial) {
    trial.sha256 == job.firmware.sha256 and (not trial.has_passed or result == record.trial)
  }

  radios = if job.trial.is_empty() {
    copy (try record.trial).radios
  } else {
    Set.of(job.trial).keys().sorted()
  }

  var trial = Trial { radios, sha256: job.firmware.sha256 }
  match conflict(record.trial, trial) {
    none => trial.has_passed = record.trial?.has_passed == true
    some(problem) => if record.has_orders() {
      fail TrialError { message: "{problem}, and radios may have switched already" }
    }
  }

  if needs_check(record, trial) { check(job.mesh, trial.radios, job.is_given_up) }
  trial
}

// How the trial that's wanted differs from the recorded one, if it does.
fn conflict(recorded: Trial?, wanted: Trial) -> Text? {
  earlier = recorded else return "the state folder has no trial"
  if earlier.radios != wanted.radios {
    return "the state folder's trial is {earlier.radios.join(" ")}"
  }

  if earlier.sha256 != wanted.sha256 { return "the state folder's trial is of another image" }
  none
}

// The radios that keep a trial from passing: those that failed its soak, and those that a survey
// didn't find on the new version.
pub fn holdouts(mesh: Mesh, record: Journal, facts: [Facts], failed: [Radio]) -> List<Text> {
  require facts.size == mesh.size()
  claim if not record.has_pending_trial() { result.is_empty() }
  claim if record.trial is some(trial) and not trial.has_passed {
    every name: Text {
      result.has(name)
        == (trial.radios.has(name) and not any radio in 0..mesh.size() {
          mesh.names[radio] == name and facts[radio].reply is :on_new and not failed.has(radio)
        })
    }
  }

  claim if record.trial is some(trial) and not trial.has_passed and result.is_empty() {
    every name in trial.radios { mesh.names.has(name) } and every radio, name in mesh.names {
      if trial.radios.has(name) { facts[radio].reply is :on_new and not failed.has(radio) }
    }
  }

  trial = record.trial else return []
  if trial.has_passed { return [] }

  has_failed = Set.of(failed)
  cleared =
    Set.of(mesh.names_where(radio => facts[radio].reply is :on_new and not has_failed.has(radio)))
  trial.radios.filter(name => not cleared.has(name))
}
