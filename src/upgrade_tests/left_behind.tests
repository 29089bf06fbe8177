// Radios that hold things up, and going on without them by --leave.
import sim
import system { FakeDisk }
import ../facts
import ../fake_mesh { FakeMesh, Quirk, job_for, switched_radio }
import ../radios { Radios }
import ../upgrade { upgrade }
import ./helpers { for_good, orders_sent, record_obeyed, run, set_up, town }

with Fs, Disk, FileInfo, FileControl = FakeDisk.new(), Radios = FakeMesh.new(town)

// In this ring d switches first, which leaves c with just its route over b.
const ring = "gateway a\nlink a b\nlink b c\nlink c d\nlink d e\nlink e f\nlink f a"

fn set_up_ring_after_first_wave() {
  set_up(ring, [])
  record_obeyed(["d"])
  Radios.radios[3] = switched_radio
}

test "nothing is switched while a radio is down, unless it's left behind" {
  set_up(town, [("d", :down(0, for_good))])
  expect run() == "ooo!?" and orders_sent() == ""
  expect run(leave: ["d"]) == "NNN??"
}

test "a radio that won't switch keeps its route, until it's left behind" {
  set_up(town, [("b", each(Quirk.ignores_orders, :falls_back(9)))])
  expect run() == "oo???"
  expect run(leave: ["b"]) == "N?NNN"
}

test "an order that isn't confirmed keeps its route, until the operator gives it up" {
  set_up(town, [("d", :never_confirms)])
  expect run() == "ooo??"
  expect run() == "ooo??"
  expect run(leave: ["d"]) == "NNNNN"
}

test "--leave doesn't excuse a radio that has confirmed its order" {
  set_up(town, [("d", :bricks)])
  expect run() == "NNN!?"
  seen = upgrade(job_for(town, leave: ["d"]), "state").seen
  expect not seen.any(radio => radio.is_left) and not facts.is_complete(seen)
}

test "a radio that's left behind gets no copy and no order, and isn't waited for" {
  set_up(town, [("b", each(Quirk.healthy, :down(0, for_good)))])
  expect run(leave: ["b"]) == "N?NNN"
  expect Radios.stage(name: "b") never called and orders_sent() == "edca"
  expect Sim.now() < 4 * 120_000
}

test "a radio gets its order over one that's left behind, if its other routes have switched" {
  set_up_ring_after_first_wave()
  expect run(ring, leave: ["b"]) == "N?NNNN" and orders_sent() == "cefa"
}

test "a silent radio keeps its last route, even if that's over one that's left behind" {
  set_up_ring_after_first_wave()
  Radios.radios[2].quirk = :down(0, for_good)
  expect run(ring, leave: ["b"]) == "oo!?oo" and orders_sent() == ""

  Radios.radios[2].quirk = :healthy
  expect run(ring, leave: ["b"]) == "N?NNNN"
}
