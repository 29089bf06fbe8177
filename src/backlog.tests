import io
import sim
import system { FakeDisk, FakeLog }

with Fs, Disk, FileInfo, FileControl = FakeDisk.new(), Log = FakeLog.new()

const start = Journal {
  version: "2.0",
  orders: Map.of_pairs([("barn", Order.in_doubt), ("mill", :in_doubt), ("silo", :obeyed)]),
  is_settled: false,
}

fn wait(time: Duration) { _ = tasks.uncanceled(forever, () => tasks.sleep(time)) }

fn on_disk() -> Journal { tasks.uncanceled(forever, () => journal.load(".", "2.0")) }

fn start_with(name: Str, order: Order) -> Journal {
  var changed_journal = copy start
  changed_journal.set(name, order)
  changed_journal
}

test "a power cut a second after an entry keeps it, and the rest of the journal" {
  (name, order) = each(("barn", Order.obeyed), ("barn", :unsent), ("silo", :in_doubt))
  expect save_during(start, ".", add => {
    wait(5s)
    add(Entry { name, order })
    wait(1s)
    Disk.restart(0)
    expect on_disk() == start_with(name, order)
  })
}

test "an entry is saved even if its round is canceled, and is slow to end" {
  _ = tasks.limit_waits(each(10ms, 150ms), () => save_during(start, ".", add => {
    wait(100ms)
    add(Entry { name: "barn", order: :obeyed })
    wait(1s)
    expect on_disk() == start_with("barn", :obeyed)
  }))
}

test "a quick round isn't held up, and an entry that changes nothing isn't saved" {
  sim.set_max_delay(0ms)
  expect not save_during(start, ".", add => add(Entry { name: "barn", order: :obeyed }))
  expect Sim.now() == 0

  expect not save_during(start, ".", add => {
    add(Entry { name: "silo", order: :obeyed })
    wait(5s)
  })

  expect not io.exists("orders.json")
}

fn changes_by(work: fn() fails io.Error | journal.JournalError) -> Int {
  earlier = Disk.changes_tried
  work()
  Disk.changes_tried - earlier
}

test "a stream of entries from many tasks shares its saves, and none is put off by the next" {
  sim.set_max_delay(0ms)
  start.save(".")
  changes_to_replace = changes_by(() => start.save("."))
  changes = changes_by(() => _ = save_during(start, ".", add => tasks.each_index(200, at => {
    wait(10ms * at)
    add(Entry { name: "r{at}", order: :obeyed })
    wait(1s)
    expect on_disk().order_of("r{at}") is :obeyed
  })))

  expect changes == 10 * changes_to_replace
}

test "a save that fails is logged once and tried again, and doesn't stop the round" {
  Disk.failing_syncs = 3
  _ = save_during(start, ".", add => {
    add(Entry { name: "barn", order: :obeyed })
    expect tasks.sleep(2s) is :woke
    expect on_disk() == start_with("barn", :obeyed)
  })

  expect Log.lines.size == 1
}
