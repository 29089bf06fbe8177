// How a trial fares in one run. None of this is saved, so the next run tries afresh.
import system
import ./facts { Facts }
import ./fall_backs { FallBacks }
import ./job { Job }
import ./journal { Journal }
import ./mesh { Mesh, Radio }
import ./survey
import ./trials

pub type Stage =
  | switching    // Some of its radios have yet to answer on the new version.
  | due_to_soak  // They all answer on it, but haven't been soaked in this run.
  | cleared      // It has passed, in this run or for good, or there's no trial.
  | failed       // It can't pass in this run.

pub type Soak = not_yet | over(failures: List<Radio>)

pub data TrialRun { is_in_trial: List<Bool>, fall_backs: FallBacks, soak: Soak = :not_yet }

// Takes the journal that the run starts with. If that has no trial, no radio is in this one.
pub fn TrialRun.new(mesh: Mesh, record: Journal) -> TrialRun {
  TrialRun {
    is_in_trial: trials.members(mesh, record.trial?.radios else []),
    fall_backs: FallBacks(mesh, record),
  }
}

// How the trial stands, by the facts of the latest survey.
pub fn TrialRun.stage(self, mesh: Mesh, record: Journal, facts: [Facts]) -> Stage {
  if not record.has_pending_trial() { return :cleared }
  is_all_on_new = @holdouts(mesh, record, facts).is_empty()
  match @soak {
    :over(_) => if is_all_on_new { :cleared } else { :failed }
    :not_yet if is_all_on_new => :due_to_soak
    :not_yet => if @fall_backs.radios.is_empty() { :switching } else { :failed }
  }
}

// The radios that keep the trial from passing. One that has fallen back or failed the soak is among
// them for the rest of the run, whatever it answers later.
pub fn TrialRun.holdouts(self, mesh: Mesh, record: Journal, facts: [Facts]) -> List<Text> {
  var failed = copy @fall_backs.radios
  if @soak is :over(failures) { failed.extend(failures) }
  trials.holdouts(mesh, record, facts, failed)
}

pub fn TrialRun.run_soak(edit self, job: Job, edit record: Journal, folder: Path) {
  radios = trials.radios_of(job.mesh, @is_in_trial)
  Log.line("soaking {system.unquoted_line(job.mesh.name_list(radios))} for {job.pace.soak}")
  @soak = :over(survey.soak(job, radios, edit record, folder, edit @fall_backs))
}
