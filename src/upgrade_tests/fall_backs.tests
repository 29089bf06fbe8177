// Radios that come back on the old firmware, and need their routes again.
import io
import system { FakeDisk }
import ../fake_mesh { FakeMesh, FakeRadio, switched_radio }
import ../journal { Journal, Order }
import ../radios { Radios }
import ./helpers { for_good, orders_sent, record_obeyed, run, run_for, set_up, town }

with Fs, Disk, FileInfo, FileControl = FakeDisk.new(), Radios = FakeMesh.new(town)

test "radios that fell back after their watch are heard before their relays switch" {
  record_obeyed(["d", "e"])
  expect run() == "NNNNN" and orders_sent() is "edbca" | "edcba"
}

test "a radio that fell back keeps its route in the next run, even if it's silent by then" {
  record_obeyed(["d", "e"])
  Radios.radios[4] = switched_radio

  // d is back on the old firmware. No wave follows, so nothing else saves the journal.
  Radios.radios[3].quirk = :garbles(3)
  expect run() == "oooo?"

  Radios.radios[3].quirk = :down(0, for_good)
  expect run() == "ooo!?" and orders_sent() == ""
}

test "a radio that fell back keeps its route, even if it's silent by the end of the same survey" {
  record_obeyed(["d", "e"])
  Radios.radios[4] = switched_radio
  Radios.radios[3].quirk = :down(2000, for_good)
  expect run() == "ooo!?" and orders_sent() == ""
}

test "a radio that fell back keeps its route, even if it's only heard while it's waited for" {
  // d took its order and is missing beside c. Its old route, over b, is held until e is back.
  map = "gateway a\nlink a b\nlink b d\ngateway c\nlink c d\nlink b e"
  set_up(map, [("d", :only_up(30_000, 40_000)), ("e", :down(0, 60_000))])
  record_obeyed(["c", "d"])
  Radios.radios[2] = switched_radio
  Radios.radios[3].is_awaiting = false
  expect run(map) == "ooN!o" and orders_sent() == ""
}

test "a radio that fell back keeps its route, even if the wait that heard it was stopped" {
  map = "gateway a\nlink a b\nlink b d\ngateway c\nlink c d\nlink b e"
  set_up(map, [("d", :only_up(30_000, 40_000)), ("e", :down(0, 100_000))])
  record_obeyed(["c", "d"])
  Radios.radios[2] = switched_radio
  Radios.radios[3].is_awaiting = false
  run_for(60s, map)
  expect run(map) == "ooN!o" and orders_sent() == ""
}

test "a radio that fell back keeps its route, even if it's silent by the end of its wave's watch" {
  set_up(town, [("e", :falls_back_and_dies(30_000))])
  expect run() == "oooo?" and orders_sent() == "e"

  Radios.radios[4].quirk = :healthy
  expect run() == "NNNNN"
}

test "a radio that fell back unheard is missing, since it should be back beside an upgraded one" {
  map = "gateway a\nlink a b\nlink b c\nlink b d\nlink c d\ngateway d"
  set_up(map, [("c", :falls_back(1)), ("d", :down(3000, for_good))])
  expect run(map) == "NN!!"

  Radios.radios[3].quirk = :healthy
  expect run(map) == "NNNN"
}

test "a radio that's about to go down for an earlier run's order isn't taken to have fallen back" {
  (order, letters, sent) = each((Order.in_doubt, "oooo?", 0), (:obeyed, "NNNNN", 4))
  io.make_folders("state")
  Journal { version: "2.0", orders: Map.of_pairs([("e", order)]), is_settled: false }.save("state")
  Radios.radios[4] = FakeRadio { quirk: :healthy, staged: "feed", obeyed_at: 0, is_awaiting: false }
  expect run() == letters and Radios.switch.calls.size == sent
  expect Radios.switch(name: "e") never called
}
