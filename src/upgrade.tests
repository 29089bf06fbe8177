// An upgrade's copies, waves and waits. The other tests of whole runs are in upgrade_tests/.
import io
import sim
import system { FakeDisk }
import ./fake_mesh { FakeMesh, FakeRadio, Quirk, job_for, switched_radio }
import ./job { Pace }
import ./radios { DriverError }
import ./upgrade_tests/drawn_meshes { Roofs, set_up_generated }
import ./upgrade_tests/helpers {
  for_good, mend_all, orders_sent, record_obeyed, run, run_for, set_up, town, two_gateways,
  unconfirmed,
}

with Fs, Disk, FileInfo, FileControl = FakeDisk.new(), Radios = FakeMesh.new(town)

test "a healthy mesh is switched from the edge inward, and a second run does nothing" {
  expect run() == "NNNNN"
  expect orders_sent() is "edbca" | "edcba"
  expect run() == "NNNNN"
  expect Radios.switch.calls.size == 5 and Radios.stage.calls.size == 5
}

test "a radio behind a relay that doesn't come back is unknown" {
  set_up(town, [("d", :bricks)])
  expect run() == "NNN!?"
}

test "a radio with another route comes back without its missing relay" {
  set_up(town, [("b", :bricks)])
  expect run() == "N!NNN"
}

test "a damaged copy is made again, and a radio that falls back is switched again" {
  set_up(town, [("b", :garbles(2)), ("d", :falls_back(2))])
  expect run() == "NNNNN"
}

test "nothing is switched until the firmware is everywhere" {
  set_up(two_gateways, [("a", :garbles(3))])
  expect run(two_gateways) == "ooooo" and orders_sent() == ""
  expect run(two_gateways) == "NNNNN"
}

test "nothing is switched while a radio is down, unless it's left behind" {
  set_up(town, [("d", :down(0, for_good))])
  expect run() == "ooo!?" and orders_sent() == ""
  expect run(leave: ["d"]) == "NNN??"
}

test "a mesh isn't split while a radio is down, even if it's at another gateway" {
  map = "gateway a\nlink a b\ngateway c"
  set_up(map, [("c", :down(0, for_good))])
  io.make_folders("state")
  Journal { version: "2.0", orders: Map.of_pairs([("c", each(Order.unsent, :in_doubt))]) }.save(
    "state"
  )
  expect run(map) == "oo!" and orders_sent() == ""
}

test "a relay that's briefly down is waited for" {
  set_up(town, [("d", :down(each(0, 60_000), 110_000)), ("c", :down(200_000, 330_000))])
  expect run() == "NNNNN"
}

test "a radio that won't switch keeps its route, until it's left behind" {
  set_up(town, [("b", each(Quirk.ignores_orders, :falls_back(9)))])
  expect run() == "oo???"
  expect run(leave: ["b"]) == "N?NNN"
}

test "the radios that can come back by another gateway do" {
  set_up(two_gateways, [("b", :ignores_orders)])
  expect run(two_gateways) == "ooNNN"
}

test "an order that isn't confirmed keeps its route, until the operator gives it up" {
  set_up(town, [("d", :never_confirms)])
  expect run() == "ooo??"
  expect run() == "ooo??"
  expect run(leave: ["d"]) == "NNNNN"
}

test "a gateway whose confirmation is lost is simply seen to return" {
  set_up(town, [("a", :never_confirms)])
  expect run() == "NNNNN"
}

test "a radio that fell back keeps its route in the next run, even if it's silent by then" {
  record_obeyed(["d", "e"])
  Radios.radios[4] = switched_radio

  // d is back on the old firmware. No wave follows, so nothing else saves the journal.
  Radios.radios[3].quirk = :garbles(3)
  expect run() == "oooo?"

  Radios.radios[3].quirk = :down(0, for_good)
  expect run() == "ooo!?" and orders_sent() == ""
}

test "radios that fell back after their watch are heard before their relays switch" {
  record_obeyed(["d", "e"])
  expect run() == "NNNNN" and orders_sent() is "edbca" | "edcba"
}

test "a radio that fell back keeps its route, even if it's silent by the end of the same survey" {
  record_obeyed(["d", "e"])
  Radios.radios[4] = switched_radio
  Radios.radios[3].quirk = :down(2000, for_good)
  expect run() == "ooo!?" and orders_sent() == ""
}

test "a radio that fell back keeps its route, even if it's only heard while it's waited for" {
  // d took its order and is missing beside c. Its old route, over b, is held until e is back.
  map = "gateway a\nlink a b\nlink b d\ngateway c\nlink c d\nlink b e"
  set_up(map, [("d", :only_up(30_000, 40_000)), ("e", :down(0, 60_000))])
  record_obeyed(["c", "d"])
  Radios.radios[2] = switched_radio
  Radios.radios[3].is_awaiting = false
  expect run(map) == "ooN!o" and orders_sent() == ""
}

test "--leave doesn't excuse a radio that has confirmed its order" {
  set_up(town, [("d", :bricks)])
  expect run() == "NNN!?"
  seen = upgrade(job_for(town, leave: ["d"]), "state").seen
  expect not seen.any(radio => radio.is_left) and not facts.is_complete(seen)
}

test "a radio that's left behind gets no copy and no order, and isn't waited for" {
  set_up(town, [("b", each(Quirk.healthy, :down(0, for_good)))])
  expect run(leave: ["b"]) == "N?NNN"
  expect Radios.stage(name: "b") never called and orders_sent() == "edca"
  expect Sim.now() < 4 * 120_000
}

// In this ring d switches first, which leaves c with just its route over b.
const ring = "gateway a\nlink a b\nlink b c\nlink c d\nlink d e\nlink e f\nlink f a"

fn set_up_ring_after_first_wave() {
  set_up(ring, [])
  record_obeyed(["d"])
  Radios.radios[3] = switched_radio
}

test "a radio gets its order over one that's left behind, if its other routes have switched" {
  set_up_ring_after_first_wave()
  expect run(ring, leave: ["b"]) == "N?NNNN" and orders_sent() == "cefa"
}

test "a silent radio keeps its last route, even if that's over one that's left behind" {
  set_up_ring_after_first_wave()
  Radios.radios[2].quirk = :down(0, for_good)
  expect run(ring, leave: ["b"]) == "oo!?oo" and orders_sent() == ""

  Radios.radios[2].quirk = :healthy
  expect run(ring, leave: ["b"]) == "N?NNNN"
}

test "each order has its own copies, and a radio that has had all its orders gets no more" {
  set_up("gateway a", [("a", :falls_back(9))])
  Radios.stage.answer_next(:unconfirmed)
  expect run("gateway a") == "o"
  expect orders_sent() == "aaa" and Radios.stage.calls.size == 4
}

test "a radio that's late from its reboot is waited for, even if it was before its order too" {
  set_up("gateway a", [("a", each(Quirk.never_confirms, :down(0, 20_000)))])
  job = Job { ..job_for("gateway a"), pace: Pace { ..fake_mesh.pace, wait: 50s } }
  expect upgrade(job, "state").seen[0].reply is :on_new
}

test "a radio that's about to go down for an earlier run's order isn't taken to have fallen back" {
  (order, letters, sent) = each((Order.in_doubt, "oooo?", 0), (:obeyed, "NNNNN", 4))
  io.make_folders("state")
  Journal { version: "2.0", orders: Map.of_pairs([("e", order)]), is_settled: false }.save("state")
  Radios.radios[4] = FakeRadio { quirk: :healthy, staged: "feed", obeyed_at: 0, is_awaiting: false }
  expect run() == letters and Radios.switch.calls.size == sent
  expect Radios.switch(name: "e") never called
}

test "a copy counts if the radio has it, whatever the driver said" {
  Radios.stage.answer_next(each(:confirmed, :unconfirmed))  // The fake doesn't get this one.
  expect run() == "NNNNN" and Radios.stage.calls.size == 6
}

test "a broken driver ends the run, and no radio is blamed" {
  error = DriverError { message: "gone" }
  match each(0..3) {
    0 => Radios.status.answer_next(:broken(error))
    1 => Radios.stage.answer_next(:broken(error))
    else => Radios.switch.answer_next(:broken(error))
  }

  expect run() fails DriverError { .. }
  expect run() == "NNNNN"
}

test "a radio that fell back keeps its route, even if the wait that heard it was stopped" {
  map = "gateway a\nlink a b\nlink b d\ngateway c\nlink c d\nlink b e"
  set_up(map, [("d", :only_up(30_000, 40_000)), ("e", :down(0, 100_000))])
  record_obeyed(["c", "d"])
  Radios.radios[2] = switched_radio
  Radios.radios[3].is_awaiting = false
  run_for(60s, map)
  expect run(map) == "ooN!o" and orders_sent() == ""
}

test "a radio that fell back keeps its route, even if it's silent by the end of its wave's watch" {
  set_up(town, [("e", :falls_back_and_dies(30_000))])
  expect run() == "oooo?" and orders_sent() == "e"

  Radios.radios[4].quirk = :healthy
  expect run() == "NNNNN"
}

test "a radio that fell back unheard is missing, since it should be back beside an upgraded one" {
  map = "gateway a\nlink a b\nlink b c\nlink b d\nlink c d\ngateway d"
  set_up(map, [("c", :falls_back(1)), ("d", :down(3000, for_good))])
  expect run(map) == "NN!!"

  Radios.radios[3].quirk = :healthy
  expect run(map) == "NNNN"
}

fn expect_truthful(letters: Str) {
  for radio, kind in letters.bytes {
    actual = Radios.radios[radio]
    if kind == 'N' { expect actual.is_new }
    if kind == 'o' { expect not actual.is_new }

    // Until it's heard on the old firmware, one that fell back can't be told from one that bricked.
    fell_back_unheard = actual.reboots > 0 and not actual.is_new and not actual.is_awaiting
    if kind == '!' {
      expect actual.quirk is :bricks | :down(_, _) or fell_back_unheard
    }
  }
}

// The fake checks each order as it arrives.
test "on any mesh the report is true, and the upgrade ends once the roofs are mended" (
  roofs: Roofs,
) {
  set_time_limit(120s)
  map = set_up_generated(roofs)
  expect_truthful(run(map))

  mend_all()

  to_leave = unconfirmed()
  expect run(map, to_leave.map(name => name[..])) == "N".repeat(roofs.size)
}
