// An upgrade's copies, waves and waits. The other tests of whole runs are in upgrade_tests/.
import io
import system { FakeDisk }
import ./fake_mesh { FakeMesh, Quirk, job_for }
import ./job { Pace }
import ./radios { DriverError }
import ./upgrade_tests/drawn_meshes { Roofs, set_up_generated }
import ./upgrade_tests/helpers {
  for_good, mend_all, orders_sent, run, set_up, town, two_gateways, unconfirmed,
}

with Fs, Disk, FileInfo, FileControl = FakeDisk.new(), Radios = FakeMesh.new(town)

fn expect_truthful(letters: Str) {
  for radio, kind in letters.bytes {
    actual = Radios.radios[radio]
    if kind == 'N' { expect actual.is_new }
    if kind == 'o' { expect not actual.is_new }

    // Until it's heard on the old firmware, one that fell back can't be told from one that bricked.
    fell_back_unheard = actual.reboots > 0 and not actual.is_new and not actual.is_awaiting
    if kind == '!' {
      expect actual.quirk is :bricks | :down(_, _) or fell_back_unheard
    }
  }
}

test "a healthy mesh is switched from the edge inward, and a second run does nothing" {
  expect run() == "NNNNN"
  expect orders_sent() is "edbca" | "edcba"
  expect run() == "NNNNN"
  expect Radios.switch.calls.size == 5 and Radios.stage.calls.size == 5
}

test "a radio behind a relay that doesn't come back is unknown" {
  set_up(town, [("d", :bricks)])
  expect run() == "NNN!?"
}

test "a radio with another route comes back without its missing relay" {
  set_up(town, [("b", :bricks)])
  expect run() == "N!NNN"
}

test "a damaged copy is made again, and a radio that falls back is switched again" {
  set_up(town, [("b", :garbles(2)), ("d", :falls_back(2))])
  expect run() == "NNNNN"
}

test "nothing is switched until the firmware is everywhere" {
  set_up(two_gateways, [("a", :garbles(3))])
  expect run(two_gateways) == "ooooo" and orders_sent() == ""
  expect run(two_gateways) == "NNNNN"
}

test "a mesh isn't split while a radio is down, even if it's at another gateway" {
  map = "gateway a\nlink a b\ngateway c"
  set_up(map, [("c", :down(0, for_good))])
  io.make_folders("state")
  Journal { version: "2.0", orders: Map.of_pairs([("c", each(Order.unsent, :in_doubt))]) }.save(
    "state"
  )
  expect run(map) == "oo!" and orders_sent() == ""
}

test "a relay that's briefly down is waited for" {
  set_up(town, [("d", :down(each(0, 60_000), 110_000)), ("c", :down(200_000, 330_000))])
  expect run() == "NNNNN"
}

test "the radios that can come back by another gateway do" {
  set_up(two_gateways, [("b", :ignores_orders)])
  expect run(two_gateways) == "ooNNN"
}

test "a gateway whose confirmation is lost is simply seen to return" {
  set_up(town, [("a", :never_confirms)])
  expect run() == "NNNNN"
}

test "each order has its own copies, and a radio that has had all its orders gets no more" {
  set_up("gateway a", [("a", :falls_back(9))])
  Radios.stage.answer_next(:unconfirmed)
  expect run("gateway a") == "o"
  expect orders_sent() == "aaa" and Radios.stage.calls.size == 4
}

test "a radio that's late from its reboot is waited for, even if it was before its order too" {
  set_up("gateway a", [("a", each(Quirk.never_confirms, :down(0, 20_000)))])
  job = Job { ..job_for("gateway a"), pace: Pace { ..fake_mesh.pace, wait: 50s } }
  expect upgrade(job, "state").seen[0].reply is :on_new
}

test "a copy counts if the radio has it, whatever the driver said" {
  Radios.stage.answer_next(each(:confirmed, :unconfirmed))  // The fake doesn't get this one.
  expect run() == "NNNNN" and Radios.stage.calls.size == 6
}

test "a broken driver ends the run, and no radio is blamed" {
  error = DriverError { message: "gone" }
  match each(0..3) {
    0 => Radios.status.answer_next(:broken(error))
    1 => Radios.stage.answer_next(:broken(error))
    else => Radios.switch.answer_next(:broken(error))
  }

  expect run() fails DriverError { .. }
  expect run() == "NNNNN"
}

// The fake checks each order as it arrives.
test "on any mesh the report is true, and the upgrade ends once the roofs are mended" (
  roofs: Roofs,
) {
  set_time_limit(120s)
  map = set_up_generated(roofs)
  expect_truthful(run(map))

  mend_all()

  to_leave = unconfirmed()
  expect run(map, to_leave.map(name => name[..])) == "N".repeat(roofs.size)
}
