// However runs are stopped, no radio goes ahead of a trial. A referee checks each order.
import io
import sim
import system { FakeDisk }
import tasks
import ../fake_mesh { FakeMesh, job_for }
import ../job { Job, Pace }
import ../journal
import ../questions
import ../radios { DriverError, Radios }
import ../upgrade { Outcome, upgrade }
import ./drawn_meshes { Roofs, set_up_generated, short_soak, trial_for }
import ./helpers { mend_all, set_up, spoil_next_call, town, unconfirmed }
import ./trial_helpers { spare_town }

with Fs, Disk, FileInfo, FileControl = FakeDisk.new(), Radios = FakeMesh.new(town)

// What the trial's radios have shown: since when each has answered only on the new version in this
// run, and whether there's been a run in which they all did for the length of a soak.
type Showing {
  trial: List<Text>,
  since_ms: Map<Text, Int> = Map(),
  has_lasted: Set<Text> = Set(),
  is_earned: Bool = false,
}

fn Showing.start_run(edit self) {
  @since_ms = Map()
  @has_lasted = Set()
}

fn Showing.add(edit self, name: Str, is_new: Bool) {
  if not @trial.has(name) { return }
  if not is_new { return @start_run() }
  _ = @since_ms.get_or_insert(name, Sim.now())
  soak_end_ms = (@since_ms.values().max() else 0) + short_soak.ms()
  if @since_ms.size == @trial.size and Sim.now() >= soak_end_ms { _ = @has_lasted.add(name) }
  if @has_lasted.size == @trial.size { @is_earned = true }
}

fn Showing.allows(self, name: Str) -> Bool { @is_earned or @trial.has(name) }

shared port Trying = Showing { start_run, add, allows }

// Passes each call on, and fails the test if one is an order that the trial hasn't earned.
data Referee {}

Referee is Radios {
  forward stage

  fn status(self, name: Str) -> Radios.status {
    answer = Radios.status(name)
    if answer is :answered(status) { Trying.add(name, status.version == "2.0") }
    answer
  }

  fn switch(self, name: Str) -> Radios.switch {
    expect Trying.allows(name)
    Radios.switch(name)
  }
}

fn run_refereed(map: Str, trial: [Text], leave: [Str] = []) -> Outcome {
  job = Job { ..job_for(map, leave), pace: Pace { ..fake_mesh.pace, soak: short_soak }, trial }
  Radios.note_given_up(job)
  Trying.start_run()
  with Radios = Referee {} { upgrade(job, "state") }
}

// The fake checks that no order strands a radio, and the referee that none comes too soon.
test "on any mesh, and wherever runs are stopped, the others wait for the trial and then finish" (
  roofs: Roofs,
  trial_size: u8,
  stops: [u8; 2],
) {
  set_time_limit(120s)
  map = set_up_generated(roofs)
  trial = trial_for(map, 1 + trial_size % 3)
  with Trying = Showing { trial } {
    for stop_at in stops {
      _ = tasks.limit_waits(3s * (1 + Int(stop_at)), () => _ = run_refereed(map, trial)) catch e {
        expect e is questions.Interrupted(_) | io.Error { reason: :canceled, .. }
      }
    }

    _ = run_refereed(map, [])
    mend_all()
    to_leave = unconfirmed()
    outcome = run_refereed(map, [], to_leave.map(name => name[..]))
    expect outcome.holdouts.is_empty() and outcome.seen.all(radio => radio.reply is :on_new)
  }
}

test "a call that goes wrong lets no radio go ahead of a trial"
    with Trying = Showing { trial: ["d", "e"] } {
  set_up(spare_town, [])
  spoil_next_call()
  { _ = run_refereed(spare_town, ["d", "e"]) } catch DriverError(_) {}
  expect run_refereed(spare_town, []).seen.all(radio => radio.reply is :on_new)
}

test "lost calls, a failing disk and crashes let no radio go ahead of a trial"
    with Trying = Showing { trial: ["d", "e"] } {
  set_time_limit(120s)
  is_bad = each(false, true)
  set_up(spare_town, [("e", if is_bad { :bricks } else { :healthy })])
  simulate(() => sim.with_crashes(() => {
    // Once a radio has been contacted, the folder has to know the trial.
    named: List<Text> = if Radios.status.calls.is_empty() { ["d", "e"] } else { [] }
    { _ = run_refereed(spare_town, named) } catch _ {}  // It may fail, but the rules have to hold.
  }))

  Disk.restart(Sim.below(9))
  if Radios.status called {
    expect journal.load("state", "2.0").trial?.radios == ["d", "e"]
  }

  to_leave = unconfirmed()
  outcome = run_refereed(spare_town, ["d", "e"], to_leave.map(name => name[..]))
  expect outcome.holdouts == if is_bad { ["e"] } else { [] }
  expect outcome.seen.all(radio => radio.reply is :on_new) == not is_bad
}
