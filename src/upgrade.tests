// An upgrade's copies, waves and waits. The other tests of whole runs are in upgrade_tests/.
import io
import sim
import system { FakeDisk }
import ./fake_mesh { FakeMesh, FakeRadio, Quirk, job_for, switched_radio }
import ./job { Pace }
import ./radios { DriverError, Status }
import ./upgrade_tests/drawn_meshes { Roofs, set_up_generated }
import ./upgrade_tests/helpers {
  for_good, mend_all, orders_sent, record_obeyed, run, run_for, set_up, town, two_gateways,
  unconfirmed,
}

with Fs, Disk, FileInfo, FileControl = FakeDisk.new(), Radios = FakeMesh.new(town)

test "a healthy mesh is switched from the edge inward, and a second run does nothing" {
  expect run() == "NNNNN"
  expect orders_sent() is "edbca" | "edcba"
  expect run() == "NNNNN"
  expect Radios.switch.calls.size == 5 and Radios.stage.calls.size == 5
}

test "a radio behind a relay that doesn't come back is unknown" {
  set_up(town, [("d", :bricks)])
  expect run() == "NNN!?"
}

test "a radio with another route comes back without its missing relay" {
  set_up(town, [("b", :bricks)])
  expect run() == "N!NNN"
}

test "a damaged copy is made again, and a radio that falls back is switched again" {
  set_up(town, [("b", :garbles(2)), ("d", :falls_back(2))])
  expect run() == "NNNNN"
}

test "nothing is switched until the firmware is everywhere" {
  set_up(two_gateways, [("a", :garbles(3))])
  expect run(two_gateways) == "ooooo" and orders_sent() == ""
  expect run(two_gateways) == "NNNNN"
}

test "nothing is switched while a radio is down, unless it's left behind" {
  set_up(town, [("d", :down(0, for_good))])
  expect run() == "ooo!?" and orders_sent() == ""
  expect run(leave: ["d"]) == "NNN??"
}

test "a mesh isn't split while a radio is down, even if it's at another gateway" {
  map = "gateway a\nlink a b\ngateway c"
  set_up(map, [("c", :down(0, for_good))])
  io.make_folders("state")
  Journal { version: "2.0", orders: Map.of_pairs([("c", each(Order.unsent, :in_doubt))]) }.save(
    "state"
  )
  expect run(map) == "oo!" and orders_sent() == ""
}

test "a relay that's briefly down is waited for" {
  set_up(town, [("d", :down(each(0, 60_000), 110_000)), ("c", :down(200_000, 330_000))])
  expect run() == "NNNNN"
}

test "a radio that won't switch keeps its route, until it's left behind" {
  set_up(town, [("b", each(Quirk.ignores_orders, :falls_back(9)))])
  expect run() == "oo???"
  expect run(leave: ["b"]) == "N?NNN"
}

test "the radios that can come back by another gateway do" {
  set_up(two_gateways, [("b", :ignores_orders)])
  expect run(two_gateways) == "ooNNN"
}

test "an order that isn't confirmed keeps its route, until the operator gives it up" {
  set_up(town, [("d", :never_confirms)])
  expect run() == "ooo??"
  expect run() == "ooo??"
  expect run(leave: ["d"]) == "NNNNN"
}

test "a gateway whose confirmation is lost is simply seen to return" {
  set_up(town, [("a", :never_confirms)])
  expect run() == "NNNNN"
}

test "a radio that fell back keeps its route in the next run, even if it's silent by then" {
  record_obeyed(["d", "e"])
  Radios.radios[4] = switched_radio

  // d is back on the old firmware. No wave follows, so nothing else saves the journal.
  Radios.radios[3].quirk = :garbles(3)
  expect run() == "oooo?"

  Radios.radios[3].quirk = :down(0, for_good)
  expect run() == "ooo!?" and orders_sent() == ""
}

test "radios that fell back after their watch are heard before their relays switch" {
  record_obeyed(["d", "e"])
  expect run() == "NNNNN" and orders_sent() is "edbca" | "edcba"
}

test "a radio that fell back keeps its route, even if it's silent by the end of the same survey" {
  record_obeyed(["d", "e"])
  Radios.radios[4] = switched_radio
  Radios.radios[3].quirk = :down(2000, for_good)
  expect run() == "ooo!?" and orders_sent() == ""
}

test "a radio that fell back keeps its route, even if it's only heard while it's waited for" {
  // d took its order and is missing beside c. Its old route, over b, is held until e is back.
  map = "gateway a\nlink a b\nlink b d\ngateway c\nlink c d\nlink b e"
  set_up(map, [("d", :only_up(30_000, 40_000)), ("e", :down(0, 60_000))])
  record_obeyed(["c", "d"])
  Radios.radios[2] = switched_radio
  Radios.radios[3].is_awaiting = false
  expect run(map) == "ooN!o" and orders_sent() == ""
}

test "a radio that was seen on the new firmware isn't waited for as if it had no order" {
  set_up(two_gateways, [("a", :garbles(3))])
  Radios.radios[4] = switched_radio
  expect run(two_gateways) == "ooooN"

  Radios.radios[4].quirk = :down(0, for_good)
  expect run(two_gateways) == "NNNN!"
}

test "--leave doesn't excuse a radio that has confirmed its order" {
  set_up(town, [("d", :bricks)])
  expect run() == "NNN!?"
  seen = upgrade(job_for(town, leave: ["d"]), "state").seen
  expect not seen.any(radio => radio.is_left) and not facts.is_complete(seen)
}

test "a radio that's left behind gets no copy and no order, and isn't waited for" {
  set_up(town, [("b", each(Quirk.healthy, :down(0, for_good)))])
  expect run(leave: ["b"]) == "N?NNN"
  expect Radios.stage(name: "b") never called and orders_sent() == "edca"
  expect Sim.now() < 4 * 120_000
}

// In this ring d switches first, which leaves c with just its route over b.
const ring = "gateway a\nlink a b\nlink b c\nlink c d\nlink d e\nlink e f\nlink f a"

fn set_up_ring_after_first_wave() {
  set_up(ring, [])
  record_obeyed(["d"])
  Radios.radios[3] = switched_radio
}

test "a radio gets its order over one that's left behind, if its other routes have switched" {
  set_up_ring_after_first_wave()
  expect run(ring, leave: ["b"]) == "N?NNNN" and orders_sent() == "cefa"
}

test "a silent radio keeps its last route, even if that's over one that's left behind" {
  set_up_ring_after_first_wave()
  Radios.radios[2].quirk = :down(0, for_good)
  expect run(ring, leave: ["b"]) == "oo!?oo" and orders_sent() == ""

  Radios.radios[2].quirk = :healthy
  expect run(ring, leave: ["b"]) == "N?NNNN"
}

test "each order has its own copies, and a radio that has had all its orders gets no more" {
  set_up("gateway a", [("a", :falls_back(9))])
  Radios.stage.answer_next(:unconfirmed)
  expect run("gateway a") == "o"
  expect orders_sent() == "aaa" and Radios.stage.calls.size == 4
}

test "a radio that's late from its reboot is waited for, even if it was before its order too" {
  set_up("gateway a", [("a", each(Quirk.never_confirms, :down(0, 20_000)))])
  job = Job { ..job_for("gateway a"), pace: Pace { ..fake_mesh.pace, wait: 50s } }
  expect upgrade(job, "state").seen[0].reply is :on_new
}

test "a radio that's about to go down for an earlier run's order isn't taken to have fallen back" {
  (order, letters, sent) = each((Order.in_doubt, "oooo?", 0), (:obeyed, "NNNNN", 4))
  io.make_folders("state")
  Journal { version: "2.0", orders: Map.of_pairs([("e", order)]), is_settled: false }.save("state")
  Radios.radios[4] = FakeRadio { quirk: :healthy, staged: "feed", obeyed_at: 0, is_awaiting: false }
  expect run() == letters and Radios.switch.calls.size == sent
  expect Radios.switch(name: "e") never called
}

test "of the workers that share a state folder, only one goes to work" {
  outcomes = tasks.map([0s, 0s, 200s], delay => {
    _ = tasks.sleep(delay)
    run() catch journal.JournalError(_) { "refused" }
  })

  expect outcomes.sorted() == ["NNNNN", "refused", "refused"] and Radios.switch.calls.size == 5
}

test "a copy counts if the radio has it, whatever the driver said" {
  Radios.stage.answer_next(each(:confirmed, :unconfirmed))  // The fake doesn't get this one.
  expect run() == "NNNNN" and Radios.stage.calls.size == 6
}

test "a broken driver ends the run, and no radio is blamed" {
  error = DriverError { message: "gone" }
  match each(0..3) {
    0 => Radios.status.answer_next(:broken(error))
    1 => Radios.stage.answer_next(:broken(error))
    else => Radios.switch.answer_next(:broken(error))
  }

  expect run() fails DriverError { .. }
  expect run() == "NNNNN"
}

test "a run that's stopped at any time can be finished by the next" {
  run_for(1s * each(0, 5, 100, 125, 245, 365, 400))
  expect run() == "NNNNN"
  expect Radios.switch.calls.size == 5
}

test "a radio that fell back keeps its route, even if the wait that heard it was stopped" {
  map = "gateway a\nlink a b\nlink b d\ngateway c\nlink c d\nlink b e"
  set_up(map, [("d", :only_up(30_000, 40_000)), ("e", :down(0, 100_000))])
  record_obeyed(["c", "d"])
  Radios.radios[2] = switched_radio
  Radios.radios[3].is_awaiting = false
  run_for(60s, map)
  expect run(map) == "ooN!o" and orders_sent() == ""
}

test "a radio that fell back keeps its route, even if it's silent by the end of its wave's watch" {
  set_up(town, [("e", :falls_back_and_dies(30_000))])
  expect run() == "oooo?" and orders_sent() == "e"

  Radios.radios[4].quirk = :healthy
  expect run() == "NNNNN"
}

test "a radio that fell back unheard is missing, since it should be back beside an upgraded one" {
  map = "gateway a\nlink a b\nlink b c\nlink b d\nlink c d\ngateway d"
  set_up(map, [("c", :falls_back(1)), ("d", :down(3000, for_good))])
  expect run(map) == "NN!!"

  Radios.radios[3].quirk = :healthy
  expect run(map) == "NNNN"
}

fn expect_truthful(letters: Str) {
  for radio, kind in letters.bytes {
    actual = Radios.radios[radio]
    if kind == 'N' { expect actual.is_new }
    if kind == 'o' { expect not actual.is_new }

    // Until it's heard on the old firmware, one that fell back can't be told from one that bricked.
    fell_back_unheard = actual.reboots > 0 and not actual.is_new and not actual.is_awaiting
    if kind == '!' {
      expect actual.quirk is :bricks | :down(_, _) or fell_back_unheard
    }
  }
}

// The fake checks each order as it arrives.
test "on any mesh the report is true, and the upgrade ends once the roofs are mended" (
  roofs: Roofs,
) {
  set_time_limit(120s)
  map = set_up_generated(roofs)
  expect_truthful(run(map))

  mend_all()

  to_leave = unconfirmed()
  expect run(map, to_leave.map(name => name[..])) == "N".repeat(roofs.size)
}

// Whether the journal on the disk has no radio as switched that's been heard on the old firmware
// since its order.
fn knows_each_fall_back() -> Bool {
  record = journal.load("state", "2.0")
  Radios.mesh
    .select(radio => Radios.radios[radio].is_awaiting)
    .all(radio => record.order_of(Radios.mesh.names[radio]) is not :obeyed)
}

test "whenever a run is stopped, each fall-back that was heard is on the disk" (
  roofs: Roofs,
  stop_at: u8,
) {
  set_time_limit(120s)
  map = set_up_generated(roofs)
  record_obeyed(Radios.mesh.names.map(name => name[..]))
  for at, roof in roofs {
    from_ms = Int(roof.outage_at) * 500
    quirk: Quirk = match roof.quirk % 6 {
      1 => :hangs
      2 => :only_up(from_ms, from_ms + 10_000)
      3 => :down(0, from_ms)
      4 => :falls_back_and_dies(from_ms)
      else => :healthy
    }

    Radios.radios[at] = FakeRadio { quirk, is_awaiting: false }
  }

  run_for(1s * stop_at, map)
  expect knows_each_fall_back()
}

// The last that the worker has been told of a radio, and when.
data Word { has_switched: Bool, at_ms: Int }
type LastWords { by_name: Map<Text, Word> = Map() }

fn LastWords.add(edit self, name: Str, has_switched: Bool) {
  if @by_name.get(name)?.has_switched == has_switched { return }
  @by_name[name] = Word { has_switched, at_ms: Sim.now() }
  told.wake_all()
}

fn LastWords.all(self) -> Map<Text, Word> { @by_name }

shared port Words = LastWords { add, all }

const told = tasks.Notify.new()

// Passes each call on, holds it up for that radio's lag, and notes what the worker gets.
data Witness { lags: Map<Text, Duration> }

Witness is Radios {
  forward stage

  fn status(self, name: Str) -> Radios.status {
    // The lag comes first, since the fake takes any status that it gives to have been heard.
    if tasks.sleep(@lags[name]) is not :woke { return :silent }
    answer = Radios.status(name)
    if answer is :answered(status) { Words.add(name, status.version == "2.0") }
    answer
  }

  fn switch(self, name: Str) -> Radios.switch {
    answer = Radios.switch(name)
    if tasks.sleep(@lags[name]) is not :woke { return :unconfirmed }
    if answer is :confirmed { Words.add(name, true) }
    answer
  }
}

// Until it's canceled, looks at the disk a second after each word.
fn expect_words_on_disk() {
  var checked_until = -1
  loop {
    _ = told.wait_until(() => Words.all().any((_, word) => word.at_ms > checked_until))
    next = Words.all().values().map(word => word.at_ms).filter(at => at > checked_until).min()
    checked_until = next else return
    if tasks.sleep(1ms * (checked_until + 1000 - Sim.now())) is not :woke { return }
    record = tasks.uncanceled(forever, () => journal.load("state", "2.0"))
    for name, word in Words.all() {
      if word.at_ms <= checked_until {
        expect (record.order_of(name) is :obeyed) == word.has_switched
      }
    }
  }
}

test "each answer is on the disk within a second, however long the other calls take" (
  roofs: Roofs,
  is_resumed: Bool,
) with Words = LastWords {} {
  set_time_limit(120s)
  sim.set_max_delay(0ms)
  map = set_up_generated(roofs)
  names = copy Radios.mesh.names
  if is_resumed {
    record_obeyed(names.map(name => name[..]))
    for edit radio in Radios.radios { radio.is_awaiting = false }
  }

  lags = [0ms, 0ms, 150ms, 300ms, 700ms, 3s, 8s, 1h]
  witness = Witness {
    lags: Map.of_pairs(List.filled_by(names.size, at => {
      (copy names[at], lags[Int(roofs[at].outage_at) % lags.size])
    })),
  }

  _ = tasks.cancel_when(
    () => with Radios = witness { upgrade(job_for(map), "state") },
    () => expect_words_on_disk() catch e { panic("{e}") },
  )
}

test "a fall-back is on the disk even if the driver breaks for another radio" {
  record_obeyed(["a"])
  Radios.status.answer_next(:answered(Status { version: "1.0", staged: none }))
  Radios.status.answer_next(:broken(DriverError { message: "gone" }))
  expect run() fails DriverError { .. }
  expect journal.load("state", "2.0").order_of("a") is :unsent
}

test "lost calls, a failing disk and crashes strand nobody, and lose no order" {
  set_time_limit(120s)
  simulate(() => sim.with_crashes(() => {
    _ = run() catch _ { "" }  // It may fail, but the rules still have to hold.
  }))

  Disk.restart(Sim.below(9))
  record = journal.load("state", "2.0")
  for radio, name in Radios.mesh.names {
    if not Radios.radios[radio].is_awaiting { expect record.order_of(name) is not :unsent }
  }

  to_leave = unconfirmed()
  expect run(town, to_leave.map(name => name[..])) == "NNNNN"
}
