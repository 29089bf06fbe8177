// Radios that are cut off by their own switch, and that surveys leave out.
import sim
import system { FakeDisk }
import tasks
import ../facts { Facts }
import ../fake_mesh { FakeMesh, FakeRadio, Quirk, job_for, switched_radio }
import ../job { Job, Pace }
import ../journal
import ../radios { Radios }
import ../upgrade { upgrade }
import ../waves
import ./drawn_meshes { Roofs, set_up_generated, short_soak, trial_for }
import ./helpers { for_good, orders_sent, questions_to, record_obeyed, run, run_job, set_up, town }

with Fs, Disk, FileInfo, FileControl = FakeDisk.new(), Radios = FakeMesh.new(town)

const mapped = "gateway a\nlink a b\nlink b c"
const unmapped = "{mapped}\nlink a c"

// Starts from a run that switched these radios, which are all that there are.
fn set_up_switched(map: Str, quirks: [(Str, Quirk)] = []) {
  set_up(map, quirks)
  record_obeyed(Radios.mesh.names.map(name => name[..]))
  for edit radio in Radios.radios { radio = FakeRadio { ..switched_radio, quirk: radio.quirk } }
}

// When each radio was first told to switch.
type OrderTimes { ms_by_name: Map<Text, Int> = Map() }

fn OrderTimes.add(edit self, name: Str) { _ = @ms_by_name.get_or_insert(name, Sim.now()) }

fn OrderTimes.times(self) -> Map<Text, Int> { @ms_by_name }

shared port Sent = OrderTimes { add, times }

// Notes when each order is sent, and holds up a question that gets no answer, as a real mesh does.
// It fails the test if such a question is to a radio from before the latest wave.
data Hanging {}

Hanging is Radios {
  forward stage

  fn status(self, name: Str) -> Radios.status {
    answer = Radios.status(name)
    if answer is :silent {
      expect Sent.times().get(name) == wave_times().last()
      _ = tasks.sleep(1h)
    }

    answer
  }

  fn switch(self, name: Str) -> Radios.switch {
    Sent.add(name)
    Radios.switch(name)
  }
}

fn wave_times() -> List<Int> { Set.of(Sent.times().values()).keys() }

// Upgrades a mesh in which nothing goes wrong, and expects the waves that `plan` prints.
fn expect_planned_waves(job: Job) {
  sim.set_max_delay(0ms)
  outcome = with Radios = Hanging {} { upgrade(job, "state") }
  expect facts.is_complete(outcome.seen) and outcome.holdouts.is_empty()

  sent = wave_times().map(at_ms => {
    job.mesh.select(radio => Sent.times()[job.mesh.names[radio]] == at_ms)
  })

  expect sent == waves.rehearse(job.mesh, job.trial.filter_map(name => job.mesh.find(name)))
}

// The time from each of the first waves to the next, if calls are made one at a time.
fn gaps_between_waves(job: Job, count: Int) -> List<Int> {
  expect_planned_waves(Job { ..job, pace: Pace { ..job.pace, parallel: 1 } })
  times = wave_times()
  List.filled_by(count, at => times[at + 1] - times[at])
}

fn chain_of(prefix: Str, size: Int) -> Text {
  links = List.filled_by(size - 1, at => "link {prefix}{at} {prefix}{at + 1}\n")
  "gateway {prefix}0\n{links.join("")}"
}

test "a radio that has switched isn't waited for until its relays have" {
  record_obeyed(["e"])
  Radios.radios[4] = switched_radio
  Radios.radios[3].quirk = :garbles(3)
  expect run() == "oooo?" and Sim.now() < 60_000
}

test "the time between waves doesn't grow with the radios that are cut off"
    with Sent = OrderTimes {} {
  run_as_written()
  map = chain_of("r", 8)
  set_up(map, [])
  gaps = gaps_between_waves(job_for(map), 7)
  expect gaps.all(gap => gap == gaps[0])
}

test "the time between a trial's waves doesn't grow, even beside radios that stay on the old firmware"
    with Sent = OrderTimes {} {
  run_as_written()
  rungs = List.filled_by(6, at => "link r{at} t{at}\n")
  map = chain_of("r", 6) + chain_of("t", 6) + rungs.join("")
  set_up(map, [])
  gaps = gaps_between_waves(Job { ..job_for(map), trial: List.filled_by(6, at => "t{at}") }, 5)
  expect gaps.all(gap => gap == gaps[0])
}

test "on any healthy mesh the waves are as planned, and only the latest one's radios hang" (
  roofs: Roofs,
  trial_size: u8,
) with Sent = OrderTimes {} {
  set_time_limit(120s)
  map = set_up_generated(roofs)
  set_up(map, [])
  pace = Pace { ..fake_mesh.pace, soak: short_soak }
  expect_planned_waves(Job { ..job_for(map), pace, trial: trial_for(map, trial_size % 6) })
}

test "the radios that the last survey left out get one question each before the report" {
  set_up_switched(town, [("a", :down(0, for_good))])
  expect run() == "!????"
  expect ["b", "c", "d", "e"].all(name => questions_to(name) == 1)
}

test "a radio that answers over a link that the map lacks is reported and recorded as it is" {
  set_up_switched(unmapped, [("b", :down(0, for_good))])
  expect run(mapped) == "N!N" and questions_to("c") == 1

  Radios.radios[0].is_new = false
  Radios.radios[0].quirk = :garbles(3)
  Radios.radios[2].is_new = false
  seen = upgrade(job_for(mapped, leave: ["c"]), "state").seen
  expect seen[2]
    == Facts { reply: :on_old("1.0", false), order: :unsent, is_left: true, has_copies_left: true }
  expect journal.load("state", "2.0").order_of("c") is :unsent
}

test "a radio that answers with no route, even over silent relays, stops the other gateways too" {
  set_up("{unmapped}\ngateway d", [])
  record_obeyed(["b"])
  Radios.radios[1] = switched_radio
  expect run("{mapped}\ngateway d") == "o?oo" and orders_sent() == ""
}

test "a radio isn't blamed for a relay that comes or goes during the questions before the report" {
  run_as_written()
  sim.set_max_delay(0ms)

  // Both b and c are healthy, and hidden behind d. They take ten seconds each, and b is first.
  map = "gateway a\nlink b c\nlink a d\nlink d {each("b", "c")}"
  from_ms = 120_000 + 5000 * each(0..8)
  up_ms = each(10_000, for_good)
  set_up_switched(map, [("b", :slow), ("c", :slow), ("d", :only_up(from_ms, from_ms + up_ms))])
  letters = run_job(Job { ..job_for(map), pace: Pace { ..fake_mesh.pace, parallel: 1 } })
  expect not letters[1..3].has('!')
}

test "a radio that's dead beside one that only answers just before the report is missing" {
  set_up_switched("{unmapped}\nlink c d", [("b", :down(0, for_good)), ("d", :down(0, for_good))])
  expect run("{mapped}\nlink c d") == "N!N!"
}
