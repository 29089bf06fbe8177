import io
import sim
import system { FakeDisk }
import ./facts { Verdict }
import ./fake_mesh { FakeMesh, Quirk, job_for }

//   a - b - d - e
//   |       |
//   c ------+
const town = "gateway a\nlink a b\nlink a c\nlink b d\nlink c d\nlink d e"
const two_gateways = "gateway a\ngateway e\nlink a b\nlink b c\nlink c d\nlink d e"
const for_good = 1 << 50

with Fs, Disk, FileInfo, FileControl = FakeDisk.new(), Radios = FakeMesh.new(town)

table letter(kind: Verdict) -> Str {
  :upgraded     => "N"
  :not_switched => "o"
  :missing      => "!"
  :unknown      => "?"
}

// Runs an upgrade, and returns a letter for each radio's verdict.
fn run(map: Str = town, leave: [Str] = []) -> Text {
  job = job_for(map, leave)
  for radio, is_left in job.is_left { Radios.radios[radio].is_left = is_left }
  facts = upgrade(job, "state")
  List.filled_by(facts.size, radio => letter(verdict(job.mesh, facts, radio))).join("")
}

fn set_up(map: Str, quirks: [(Str, Quirk)]) {
  fake = FakeMesh.new(map, quirks)
  Radios.mesh = fake.mesh
  Radios.radios = fake.radios
}

fn orders_sent() -> Text { Radios.switch.calls.map(call => call.args.name).join("") }

test "a healthy mesh is switched from the edge inward, and a second run does nothing" {
  expect run() == "NNNNN"
  expect orders_sent() is "edbca" | "edcba"
  expect run() == "NNNNN"
  expect Radios.switch.calls.size == 5 and Radios.stage.calls.size == 5
}

test "a radio behind a relay that doesn't come back is unknown" {
  set_up(town, [("d", :bricks)])
  expect run() == "NNN!?"
}

test "a radio with another route comes back without its missing relay" {
  set_up(town, [("b", :bricks)])
  expect run() == "N!NNN"
}

test "a damaged copy is made again, and a radio that falls back is switched again" {
  set_up(town, [("b", :garbles(2)), ("d", :falls_back(2))])
  expect run() == "NNNNN"
}

test "nothing is switched until the firmware is everywhere" {
  set_up(two_gateways, [("a", :garbles(3))])
  expect run(two_gateways) == "ooooo" and orders_sent() == ""
  expect run(two_gateways) == "NNNNN"
}

test "nothing is switched while a radio is down, unless it's left behind" {
  set_up(town, [("d", :down(0, for_good))])
  expect run() == "ooo!?" and orders_sent() == ""
  expect run(leave: ["d"]) == "NNN??"
}

test "a relay that's briefly down is waited for" {
  set_up(town, [("d", :down(each(0, 60_000), 110_000)), ("c", :down(200_000, 330_000))])
  expect run() == "NNNNN"
}

test "a radio that won't switch keeps its route, until it's left behind" {
  set_up(town, [("b", each(Quirk.ignores_orders, :falls_back(9)))])
  expect run() == "oo???"
  expect run(leave: ["b"]) == "N?NNN"
}

test "the radios that can come back by another gateway do" {
  set_up(two_gateways, [("b", :ignores_orders)])
  expect run(two_gateways) == "ooNNN"
}

test "an order that isn't confirmed keeps its route, until the operator gives it up" {
  set_up(town, [("d", :never_confirms)])
  expect run() == "ooo??"
  expect run() == "ooo??"
  expect run(leave: ["d"]) == "NNNNN"
}

test "a gateway whose confirmation is lost is simply seen to return" {
  set_up(town, [("a", :never_confirms)])
  expect run() == "NNNNN"
}

fn run_for(limit: Duration) {
  _ = tasks.limit_waits(limit, () => run()) catch e {
    expect e is survey.Interrupted(_) | io.Error { reason: :canceled, .. }
    ""
  }
}

test "a run that's stopped at any time can be finished by the next" {
  run_for(1s * each(0, 5, 100, 125, 245, 365, 400))
  expect run() == "NNNNN"
  expect Radios.switch.calls.size == 5
}
