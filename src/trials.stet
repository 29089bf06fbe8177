// A trial is a few radios that have to run the new firmware for a while before any other gets it.
import ./facts { Facts }
import ./job { Job }
import ./journal { Journal, Trial }
import ./mesh { Mesh, Radio }
import ./routes

pub data TrialError { message: Text }

// Whether each radio on the map is one of these.
pub fn members(mesh: Mesh, names: [Text]) -> List<Bool> {
  claim result == mesh.names.map(name => names.has(name))

  named = Set.of(names)
  mesh.names.map(name => named.has(name))
}

// Refuses a trial that couldn't be heard to return, or that the other radios can't do without.
pub fn check(mesh: Mesh, names: [Text], is_left: [Bool]) {
  require is_left.size == mesh.size()

  is_in_trial = members(mesh, names)
  is_other = List.filled_by(mesh.size(), radio => not is_in_trial[radio] and not is_left[radio])
  inside = routes.shortest(mesh, is_in_trial)
  outside = routes.shortest(mesh, is_other)
  mapped = Set.of(mesh.names)
  faults = [
    ("not on the map", Set.of(names).keys().filter(name => not mapped.has(name)).sorted()),
    ("given up by --leave", mesh.names_where(radio => is_in_trial[radio] and is_left[radio])),
    (
      "no route from a gateway over the trial alone",
      mesh.names_where(radio => is_in_trial[radio] and inside[radio] is none),
    ),
    (
      "no route without the trial",
      mesh.names_where(radio => is_other[radio] and outside[radio] is none),
    ),
  ]

  found = faults.filter(((_, radios)) => not radios.is_empty())
  if found.is_empty() { return }
  reasons = found.map(((fault, radios)) => "{fault}: {radios.join(" ")}")
  fail TrialError { message: "the trial is refused; {reasons.join("; ")}" }
}

// Records the trial that this run keeps to, unless it's there already.
pub fn adopt(job: Job, edit record: Journal, folder: Path) {
  trial = choose(job, record)
  if job.is_trial_only {
    wanted = trial else fail TrialError { message: "--trial-only needs a trial" }
    if wanted.has_passed {
      fail TrialError { message: "--trial-only is too late, since the trial has passed for good" }
    }
  }

  if trial == record.trial { return }
  record.trial = trial
  record.save(folder)
}

// The trial that a run has to keep to, given what the operator asks for and what's recorded.
fn choose(job: Job, record: Journal) -> Trial? {
  // A trial is never dropped, and can't be added or changed once a radio may have switched.
  claim if succeeds {
    (result is none) == (record.trial is none and job.trial.is_empty())
  }

  claim if succeeds and record.has_orders() { result == record.trial }

  // A pass only counts for the radios and the image that earned it.
  claim if succeeds and result is some(trial) {
    trial.sha256 == job.firmware.sha256 and (not trial.has_passed or result == record.trial)
  }

  radios = if job.trial.is_empty() {
    copy (try record.trial).radios
  } else {
    Set.of(job.trial).keys().sorted()
  }

  var trial = Trial { radios, sha256: job.firmware.sha256 }
  match conflict(record.trial, trial) {
    none => trial.has_passed = record.trial?.has_passed == true
    some(problem) => if record.has_orders() {
      fail TrialError { message: "{problem}, and radios may have switched already" }
    }
  }

  if not record.has_orders() and not trial.has_passed { check(job.mesh, trial.radios, job.is_left) }
  trial
}

// How the trial that's wanted differs from the recorded one, if it does.
fn conflict(recorded: Trial?, wanted: Trial) -> Text? {
  earlier = recorded else return "the state folder has no trial"
  if earlier.radios != wanted.radios {
    return "the state folder's trial is {earlier.radios.join(" ")}"
  }

  if earlier.sha256 != wanted.sha256 { return "the state folder's trial is of another image" }
  none
}

// The radios that keep a trial from passing: those that failed its soak, and those that a survey
// didn't find on the new version.
pub fn holdouts(mesh: Mesh, record: Journal, facts: [Facts], failed: [Radio]) -> List<Text> {
  trial = record.trial else return []
  if trial.has_passed { return [] }

  has_failed = Set.of(failed)
  cleared =
    Set.of(mesh.names_where(radio => facts[radio].reply is :on_new and not has_failed.has(radio)))
  trial.radios.filter(name => not cleared.has(name))
}
