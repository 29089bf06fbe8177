// A trial's waves and its soak, and what it takes to pass.
import sim
import system { FakeDisk }
import ../fake_mesh { FakeMesh, FakeRadio, Quirk, job_for, switched_radio }
import ../job { Job }
import ../mesh
import ../radios { DriverError, Radios }
import ../trials
import ./helpers { for_good, orders_sent, questions_to, run, run_for, run_job, set_up, town }
import ./trial_helpers {
  has_pending_trial, run_trial, set_up_switched_trial, spare_town, trial_job,
}

with Fs, Disk, FileInfo, FileControl = FakeDisk.new(), Radios = FakeMesh.new(town)

test "a trial switches first, and the rest follow once it has soaked" {
  set_up(spare_town, [("e", each(Quirk.healthy, :garbles(2)))])
  expect run_trial() == "NNNNN" and orders_sent() == "edcba" and not has_pending_trial()
  expect Sim.now() >= 600_000 + 3 * 120_000
}

test "an image that doesn't boot only costs the trial, in this run and the next" {
  set_up(spare_town, ["a", "b", "c", "d", "e"].map(name => (name, Quirk.bricks)))
  expect run_trial() == "ooo!? d e"
  expect run(spare_town) == "ooo!? d e"
  expect run(spare_town, leave: ["d"]) == "ooo!? d e" and orders_sent() == "ed"
}

test "a trial doesn't split a whole mesh while another radio holds things up" {
  set_up(spare_town, [("a", :garbles(3))])
  expect run_trial() == "ooooo d e" and orders_sent() == ""
}

test "a trial is recorded before any radio is contacted, and one that's refused isn't" {
  set_up(spare_town, [])
  expect run_job(Job { ..trial_job(), trial: ["d"] }) fails trials.TrialError { .. }
  expect not has_pending_trial() and Radios.status never called

  Radios.status.answer_next(:broken(DriverError { message: "gone" }))
  expect run_trial() fails DriverError { .. }
  expect run(spare_town) == "NNNNN" and orders_sent() == "edcba"
}

test "--leave releases a trial radio's relays, but the radio still has to answer" {
  set_up(spare_town, [("e", :never_confirms)])
  expect run_trial() == "oooo? d e"
  (is_bricked, letters) = each((false, "NNNNN"), (true, "oooN? e"))
  Radios.radios[4].is_bricked = is_bricked
  expect run_trial(leave: ["e"]) == letters
}

test "a trial radio that's been taken off the map can't pass" {
  set_up_switched_trial()
  expect run(spare_town.replace("\nlink d e", "")) == "oooN e" and orders_sent() == ""
}

test "a trial's line doesn't name a radio that only answers just before the report" {
  set_up_switched_trial([("d", :down(0, for_good))])
  Radios.mesh = mesh.parse("{spare_town}\ngateway e")
  expect run(spare_town) == "ooo!N d" and questions_to("e") == 1
}

test "a trial radio whose link has been taken off the map is still soaked before it passes" {
  (until_ms, letters, sent) = each((0, "NNNNN", "cba"), (for_good, "oooN? e", ""))
  set_up_switched_trial([("e", :down(300_000, until_ms))])
  expect run(spare_town.replace("link d e", "link a e")) == letters and orders_sent() == sent
}

test "a trial keeps the last route to a radio whose own relay has been lost since it began" {
  set_up_switched_trial([("b", :down(0, for_good))])
  Radios.radios[3] = FakeRadio { quirk: :healthy }
  expect run_trial(each([], ["b"])) == "o!oo? d e" and orders_sent() == ""
  expect run_trial(leave: ["b", "c"]) == "N??NN"
}

test "a radio that fails the soak fails the trial for that run, even if it's back by the end" {
  sim.set_max_delay(0ms)
  set_up_switched_trial([("e", :down(299_000, 305_000))])
  expect run(spare_town) == "oooNN e" and orders_sent() == ""
  expect run(spare_town) == "NNNNN"
}

test "a trial has to answer in the survey that the first wave outside it is judged on" {
  // The soak passes, and e is lost while a is waited for.
  set_up_switched_trial([("a", :down(500_000, 680_000)), ("e", :down(650_000, for_good))])
  expect run(spare_town) == "oooN! e" and orders_sent() == ""
}

test "every run soaks afresh until a radio outside the trial is ordered" {
  set_up_switched_trial([("a", :garbles(3))])
  expect run(spare_town) == "oooNN" and has_pending_trial()

  Radios.radios[4].quirk = :down(Sim.now() + 300_000, for_good)
  expect run(spare_town) == "oooN! e" and orders_sent() == ""
}

test "a radio outside the trial that's only found on the new version doesn't pass it" {
  set_up_switched_trial([("e", :down(0, for_good))])
  Radios.radios[2] = switched_radio
  for _ in 0..2 { expect run(spare_town) == "ooNN! e" and orders_sent() == "" }
}

test "a trial that has passed for good never holds up a half-switched mesh" {
  set_up_switched_trial()
  run_for(660s, spare_town)
  expect orders_sent() == "c" and not has_pending_trial()

  Radios.radios[4].quirk = :down(0, for_good)
  expect run(spare_town) == "NNNN!" and orders_sent() == "cba"
}

test "a trial of every radio is still soaked" {
  set_up("gateway a", [("a", :down(300_000, 350_000))])
  job = Job { ..job_for("gateway a"), trial: ["a"] }
  expect run_job(job) == "! a"
  expect run_job(job) == "N"
}

test "--trial-only stops after the soak, and is refused without a trial or after its pass" {
  set_up(spare_town, [])
  trial_only = Job { ..job_for(spare_town), is_trial_only: true }
  expect run_job(trial_only) fails trials.TrialError { message: "--trial-only needs a trial" }

  expect run_job(Job { ..trial_only, trial: ["d", "e"] }) == "oooNN" and Sim.now() >= 600_000
  expect run_job(trial_only) == "oooNN" and Sim.now() >= 1_200_000
  expect orders_sent() == "ed" and Radios.stage.calls.size == 5 and has_pending_trial()

  expect run(spare_town) == "NNNNN"
  expect run_job(trial_only) fails trials.TrialError {
    message: "--trial-only is too late, since the trial has passed for good",
  }
}
