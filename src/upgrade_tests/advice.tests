// The --leave that a report advises.
import system { FakeDisk }
import ../facts
import ../fake_mesh { FakeMesh, Quirk, job_for, switched_radio }
import ../job { Job, given_up_by }
import ../journal
import ../radios { Radios }
import ../report
import ../roofs { visits }
import ../trials
import ../upgrade { Outcome, upgrade }
import ../waves
import ./drawn_meshes { Roofs, set_up_generated, short_soak }
import ./helpers { for_good, record_obeyed, run_job, town }

with Fs, Disk, FileInfo, FileControl = FakeDisk.new(), Radios = FakeMesh.new(town)

// The radios that a run's report advises leaving behind.
fn advised(job: Job, outcome: Outcome) -> List<Text> {
  text = report.report(job.mesh, outcome.seen, outcome.trial_to_check)
  flags = text.cut_text("by adding").1 else return []
  flags.words().filter(word => word != "--leave").map(name => copy name)
}

// Resumes an upgrade after some of its waves, with this quirk for the drawn radios that are down.
// Returns the radios that get an order, and those that the report advises leaving behind.
fn resume_with(
  quirk: Quirk,
  roofs: Roofs,
  waves_done: Int,
  leaves: Bool,
) -> (Set<Text>, Set<Text>) {
  map = set_up_generated(roofs)
  names = copy Radios.mesh.names
  for at, roof in roofs {
    Radios.radios[at].quirk = match roof.quirk % 8 {
      1 | 2 => quirk
      3 => :garbles(9)
      else => :healthy
    }
  }

  switched = waves.rehearse(Radios.mesh).first_items(waves_done).flat_map(wave => wave)
  record_obeyed(switched.map(radio => names[radio][..]))
  for radio in switched { Radios.radios[radio] = switched_radio }

  to_leave = Radios.mesh.select(radio => leaves and Radios.radios[radio].quirk == quirk)
  job = job_for(map, to_leave.first_items(1).map(radio => names[radio][..]))
  Radios.note_given_up(job)
  sent = Radios.switch.calls.size
  outcome = upgrade(job, "state")
  (Set.of(Radios.switch.calls[sent..].map(call => call.args.name)), Set.of(advised(job, outcome)))
}

test "on any mesh, relays that go mute lead to the same orders and advice as relays that die" (
  roofs: Roofs,
  waves_done: u8,
  leaves: Bool,
) {
  set_time_limit(120s)
  expect resume_with(:mute, roofs, waves_done % 3, leaves)
    == resume_with(:down(0, for_good), roofs, waves_done % 3, leaves)
}

// Whether the same command would be refused, with a --leave for each of these radios as well.
fn is_refused(job: Job, more: [Text]) -> Bool {
  to_leave = job.mesh.select(radio => job.is_given_up[radio] or more.has(job.mesh.names[radio]))
  next = Job { ..job, is_given_up: given_up_by(job.mesh, to_leave) }
  _ = trials.choose(next, journal.load("state", "2.0")) catch trials.TrialError(_) { return true }
  false
}

test "on any mesh and in any trial, the next run accepts the report's advice" (
  roofs: Roofs,
  trial_bits: u8,
  leaves: Bool,
  is_named: Bool,
) {
  set_time_limit(120s)
  map = set_up_generated(roofs)
  names = copy Radios.mesh.names
  leave = if leaves { names.last_items(1) } else { [] }
  var job = job_for(map, leave.map(name => name[..]))
  job.pace.soak = short_soak
  Radios.note_given_up(job)

  // Takes the first trial that works, counting up from the drawn one. An empty one always does.
  for bits in Int(trial_bits) + 1..=256 {
    job.trial = job.mesh.names_where(radio => (bits >> radio) % 2 == 1)
    if not is_refused(job, []) { break }
  }

  if not is_named {
    _ = run_job(job)
    job.trial = []
  }

  outcome = upgrade(job, "state")
  advice = advised(job, outcome)
  holders = visits(job.mesh, outcome.seen, facts.behind_silent_relays(job.mesh, outcome.seen))
    .filter(visit => visit.is_holding_up)
    .map(visit => names[visit.radio])
  if advice.is_empty() {
    expect holders.is_empty() or is_refused(job, holders)
    return
  }

  expect not is_refused(job, advice)
  expect advice[..holders.size] == holders and advice[holders.size..].is_sorted()
  expect advice == holders or is_refused(job, holders)
}
