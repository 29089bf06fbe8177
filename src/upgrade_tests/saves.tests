// What's in the state folder when a run is stopped, crashes or meets another.
import sim
import system { FakeDisk }
import tasks
import ../fake_mesh { FakeMesh, FakeRadio, Quirk, job_for, switched_radio }
import ../journal
import ../radios { DriverError, Radios, Status }
import ../upgrade { upgrade }
import ./drawn_meshes { Roofs, set_up_generated }
import ./helpers {
  for_good, record_obeyed, run, run_for, set_up, spoil_next_call, town, two_gateways, unconfirmed,
}

with Fs, Disk, FileInfo, FileControl = FakeDisk.new(), Radios = FakeMesh.new(town)

// Whether the journal on the disk has no radio as switched that's been heard on the old firmware
// since its order.
fn knows_each_fall_back() -> Bool {
  record = journal.load("state", "2.0")
  Radios.mesh
    .select(radio => Radios.radios[radio].is_awaiting)
    .all(radio => record.order_of(Radios.mesh.names[radio]) is not :obeyed)
}

// The last that the worker has been told of a radio, and when.
data Word { has_switched: Bool, at_ms: Int }
type LastWords { by_name: Map<Text, Word> = Map() }

fn LastWords.add(edit self, name: Str, has_switched: Bool) {
  if @by_name.get(name)?.has_switched == has_switched { return }
  @by_name[name] = Word { has_switched, at_ms: Sim.now() }
  told.wake_all()
}

fn LastWords.all(self) -> Map<Text, Word> { @by_name }

shared port Words = LastWords { add, all }

const told = tasks.Notify.new()

// Passes each call on, holds it up for that radio's lag, and notes what the worker gets.
data Witness { lags: Map<Text, Duration> }

Witness is Radios {
  forward stage

  fn status(self, name: Str) -> Radios.status {
    // The lag comes first, since the fake takes any status that it gives to have been heard.
    if tasks.sleep(@lags[name]) is not :woke { return :silent }
    answer = Radios.status(name)
    if answer is :answered(status) { Words.add(name, status.version == "2.0") }
    answer
  }

  fn switch(self, name: Str) -> Radios.switch {
    answer = Radios.switch(name)
    if tasks.sleep(@lags[name]) is not :woke { return :unconfirmed }
    if answer is :confirmed { Words.add(name, true) }
    answer
  }
}

// Until it's canceled, looks at the disk a second after each word.
fn expect_words_on_disk() {
  var checked_until = -1
  loop {
    _ = told.wait_until(() => Words.all().any((_, word) => word.at_ms > checked_until))
    next = Words.all().values().map(word => word.at_ms).filter(at => at > checked_until).min()
    checked_until = next else return
    if tasks.sleep(1ms * (checked_until + 1000 - Sim.now())) is not :woke { return }
    record = tasks.uncanceled(forever, () => journal.load("state", "2.0"))
    for name, word in Words.all() {
      if word.at_ms <= checked_until {
        expect (record.order_of(name) is :obeyed) == word.has_switched
      }
    }
  }
}

test "of the workers that share a state folder, only one goes to work" {
  outcomes = tasks.map([0s, 0s, 200s], delay => {
    _ = tasks.sleep(delay)
    run() catch journal.JournalError(_) { "refused" }
  })

  expect outcomes.sorted() == ["NNNNN", "refused", "refused"] and Radios.switch.calls.size == 5
}

test "a run that's stopped at any time can be finished by the next" {
  run_for(1s * each(0, 5, 100, 125, 245, 365, 400))
  expect run() == "NNNNN"
  expect Radios.switch.calls.size == 5
}

test "a radio that was seen on the new firmware isn't waited for as if it had no order" {
  set_up(two_gateways, [("a", :garbles(3))])
  Radios.radios[4] = switched_radio
  expect run(two_gateways) == "ooooN"

  Radios.radios[4].quirk = :down(0, for_good)
  expect run(two_gateways) == "NNNN!"
}

test "a call that goes wrong leaves each order that was sent on the disk" {
  spoil_next_call()
  _ = run() catch DriverError(_) { "" }
  record = journal.load("state", "2.0")
  for call in Radios.switch.calls { expect record.order_of(call.args.name) is not :unsent }
}

test "a fall-back is on the disk even if the driver breaks for another radio" {
  record_obeyed(["a"])
  Radios.status.answer_next(:answered(Status { version: "1.0", staged: none }))
  Radios.status.answer_next(:broken(DriverError { message: "gone" }))
  expect run() fails DriverError { .. }
  expect journal.load("state", "2.0").order_of("a") is :unsent
}

test "whenever a run is stopped, each fall-back that was heard is on the disk" (
  roofs: Roofs,
  stop_at: u8,
) {
  set_time_limit(120s)
  map = set_up_generated(roofs)
  record_obeyed(Radios.mesh.names.map(name => name[..]))
  for at, roof in roofs {
    from_ms = Int(roof.outage_at) * 500
    quirk: Quirk = match roof.quirk % 6 {
      1 => :hangs
      2 => :only_up(from_ms, from_ms + 10_000)
      3 => :down(0, from_ms)
      4 => :falls_back_and_dies(from_ms)
      else => :healthy
    }

    Radios.radios[at] = FakeRadio { quirk, is_awaiting: false }
  }

  run_for(1s * stop_at, map)
  expect knows_each_fall_back()
}

test "each answer is on the disk within a second, however long the other calls take" (
  roofs: Roofs,
  is_resumed: Bool,
) with Words = LastWords {} {
  set_time_limit(120s)
  sim.set_max_delay(0ms)
  map = set_up_generated(roofs)
  names = copy Radios.mesh.names
  if is_resumed {
    record_obeyed(names.map(name => name[..]))
    for edit radio in Radios.radios { radio.is_awaiting = false }
  }

  lags = [0ms, 0ms, 150ms, 300ms, 700ms, 3s, 8s, 1h]
  witness = Witness {
    lags: Map.of_pairs(List.filled_by(names.size, at => {
      (copy names[at], lags[Int(roofs[at].outage_at) % lags.size])
    })),
  }

  _ = tasks.cancel_when(
    () => with Radios = witness { upgrade(job_for(map), "state") },
    () => expect_words_on_disk() catch e { panic("{e}") },
  )
}

test "lost calls, a failing disk and crashes strand nobody, and lose no order" {
  set_time_limit(120s)
  simulate(() => sim.with_crashes(() => {
    _ = run() catch _ { "" }  // It may fail, but the rules still have to hold.
  }))

  Disk.restart(Sim.below(9))
  record = journal.load("state", "2.0")
  for radio, name in Radios.mesh.names {
    if not Radios.radios[radio].is_awaiting { expect record.order_of(name) is not :unsent }
  }

  to_leave = unconfirmed()
  expect run(town, to_leave.map(name => name[..])) == "NNNNN"
}
