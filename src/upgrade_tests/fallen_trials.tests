// Trial radios that go back to the old firmware.
import sim
import system { FakeDisk }
import tasks
import ../facts
import ../fake_mesh { FakeMesh, job_for }
import ../job { Job, Pace }
import ../journal { Journal, Order }
import ../radios { Radios, Status }
import ../report
import ../upgrade { Outcome, upgrade }
import ./drawn_meshes { Roofs, set_up_generated, short_soak, trial_for }
import ./helpers { for_good, orders_sent, run, run_for, run_job, set_up, town }
import ./trial_helpers { run_trial, set_up_switched_trial, spare_town, trial_job }

with Fs, Disk, FileInfo, FileControl = FakeDisk.new(), Radios = FakeMesh.new(town)

// Passes a trial on a healthy mesh by --trial-only, and returns the job for the next run. By then,
// the mesh has its drawn outages.
fn set_up_tried(roofs: Roofs, trial_size: u8) -> Job {
  map = set_up_generated(roofs)
  quirks = Radios.radios.map(radio => radio.quirk)
  set_up(map, [])
  pace = Pace { ..fake_mesh.pace, soak: short_soak }
  job = Job { ..job_for(map), pace, trial: trial_for(map, 1 + trial_size % 4) }
  expect upgrade(Job { ..job, is_trial_only: true }, "state").holdouts.is_empty()

  for radio, quirk in quirks {
    if quirk is :down(from, until) {
      Radios.radios[radio].quirk = :down(Sim.now(), Sim.now() + (until - from) / 5)
    }
  }

  job
}

// Runs an upgrade, and puts the radios whose bits are set back on the old firmware after `delay`.
fn run_with_fall_backs(job: Job, bits: u8, delay: Duration) -> Outcome {
  (_, outcome) = tasks.all(
    () => {
      if delay > 0s { _ = tasks.sleep(delay) }
      for radio, name in job.mesh.names {
        if job.trial.has(name) and (bits >> radio) % 2 == 1 { Radios.radios[radio].is_new = false }
      }
    },
    () => upgrade(job, "state"),
  )

  outcome
}

test "a trial radio that falls back from its order gets another" {
  set_up(spare_town, [("e", :falls_back(2))])
  expect run_trial() == "NNNNN" and orders_sent() == "eeedcba"
}

test "a radio that falls back in the soak isn't ordered again in that run" {
  set_up_switched_trial()
  _ = tasks.all(
    () => expect run(spare_town) == "oooo? d e" and orders_sent() == "",
    () => {
      _ = tasks.sleep(300s)
      Radios.radios[3].is_new = false
    },
  )
}

test "a trial that fell back between runs fails before any copy, and the next run tries afresh" {
  set_up_switched_trial()
  for edit radio in Radios.radios { radio.is_new = false }
  expect run_job(Job { ..trial_job(), is_trial_only: each(false, true) }) == "ooooo d e"
  expect Radios.stage never called and orders_sent() == ""
  expect run(spare_town) == "NNNNN"
}

test "one answer on the old firmware fails a trial, even if the same survey then hears the new" {
  // d is asked fourth, and again as a witness to c's silence.
  set_up_switched_trial([("c", :down(0, for_good))])
  on_old = Radios.status.answered(Status { version: "1.0", staged: none })
  for answer in [on_old, on_old, :silent, on_old] { Radios.status.answer_next(answer) }
  expect run(spare_town, leave: ["c"]) == "oo!NN d" and orders_sent() == ""
}

test "a trial radio whose order was in doubt, or still being watched, gets another" {
  set_up_switched_trial()
  for edit radio in Radios.radios { radio.is_new = false }
  (order, is_settled) = each((Order.in_doubt, true), (Order.obeyed, false))
  orders: Map<Text, Order> = Map.of_pairs([("d", order), ("e", order)])
  Journal { ..journal.load("state", "2.0"), orders, is_settled }.save("state")
  expect run(spare_town) == "NNNNN" and orders_sent() == "edcba"
}

test "a trial that has passed for good, in this run or an earlier one, survives a fall-back" {
  set_up_switched_trial()
  is_resumed = each(false, true)
  if is_resumed { run_for(660s, spare_town) }
  outcome = run_with_fall_backs(trial_job(), 0xff, if is_resumed { 0s } else { 660s })
  expect facts.is_complete(outcome.seen) and outcome.holdouts.is_empty()
  expect Radios.switch.calls.size == 5
}

test "whenever trial radios fall back, no radio that takes every copy is blamed for lacking one" (
  roofs: Roofs,
  trial_size: u8,
  fallen_bits: u8,
  delay: u8,
) {
  set_time_limit(120s)
  job = set_up_tried(roofs, trial_size)
  outcome = run_with_fall_backs(job, fallen_bits, 1s * (delay % 25))
  lines =
    report.report(job.mesh, outcome.seen, outcome.trial_to_check).lines().map(line => copy line)
  for radio, name in job.mesh.names {
    if outcome.seen[radio].reply is :on_old(_, false) {
      expect lines.filter(line => line.contains(name))
        == ["  {name}: runs 1.0, and awaits its copy"]
    }
  }
}

test "whenever an earlier run's trial radio is heard to fall back, it fails and no order follows" (
  roofs: Roofs,
  trial_size: u8,
  fallen_bits: u8,
  delay: u8,
) {
  set_time_limit(120s)
  job = set_up_tried(roofs, trial_size)
  (sent, asked) = (orders_sent(), Radios.status.calls.size)
  outcome = run_with_fall_backs(job, fallen_bits, 1s * (delay % 25))
  for call in Radios.status.calls[asked..] {
    if job.trial.has(call.args.name) and call.result is :answered(Status { version: "1.0", .. }) {
      expect outcome.holdouts.has(call.args.name) and orders_sent() == sent
    }
  }
}
