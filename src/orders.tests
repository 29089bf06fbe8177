import io
import sim
import system { FakeDisk }
import ./fake_mesh { FakeMesh, FakeRadio, job_for }
import ./journal
import ./questions
import ./radios { DriverError }

const star = "gateway a\nlink a b\nlink a c"

with Fs, Disk, FileInfo, FileControl = FakeDisk.new(), Radios = FakeMesh.new(star)

// Every radio is taken to be ready.
fn switch_first_wave(job: Job, wave: [Radio]) {
  var orders = Journal { version: "2.0" }, fall_backs = FallBacks(job.mesh, orders)
  switch_wave(job, List.filled(job.mesh.size(), :ready), wave, edit orders, ".", edit fall_backs)
}

fn switch_the_edges() {
  for edit radio in Radios.radios { radio.staged = "feed" }
  switch_first_wave(job_for(star), [1, 2])
}

fn saved(name: Str) -> journal.Order { journal.load(".", "2.0").order_of(name) }

test "only a confirmed order counts as obeyed" {
  Radios.radios[2].quirk = :never_confirms
  switch_the_edges()
  expect [saved("a"), saved("b"), saved("c")] == [:unsent, :obeyed, :in_doubt]
  expect journal.load(".", "2.0").is_settled and Sim.now() >= 120_000
}

test "a radio that's still on the old firmware after its notice has its order in doubt" {
  Radios.radios[2].quirk = :falls_back(1)
  switch_the_edges()
  expect saved("b") is :obeyed and saved("c") is :in_doubt
}

test "an order that isn't confirmed is sent again" {
  Radios.switch.answer_next(:unconfirmed)
  switch_the_edges()
  expect saved("b") is :obeyed and saved("c") is :obeyed
}

test "an order gets through after a short outage" {
  Radios.radios[1].quirk = :down(0, 3000)
  switch_the_edges()
  expect saved("b") is :obeyed
}

test "confirmations are kept even if the driver breaks" {
  Radios.switch.answer_next(:broken(DriverError { message: "gone" }))
  expect switch_the_edges() fails DriverError { .. }
  expect [saved("b"), saved("c")].count(order => order is :obeyed) == 1
  expect not journal.load(".", "2.0").is_settled
}

test "a disk that breaks during a wave ends the run, but only once all of the wave is sent" {
  Radios.radios[2].quirk = :down(0, 3000)
  Disk.syncs_before_failure = 2
  expect switch_the_edges() fails io.Error { .. }
  expect Radios.switch(name: "c") returned :confirmed
}

test "a cancel lets the wave's orders finish" {
  Radios.radios[1].quirk = :slow
  expect tasks.limit_waits(1s, switch_the_edges) fails questions.Interrupted {}
  expect saved("b") is :obeyed and saved("c") is :obeyed
  expect not journal.load(".", "2.0").is_settled
}

test "a wave's orders go out at the same time, up to the limit" {
  sim.set_max_delay(0ms)
  names = List.filled_by(16, n => "r{n}")
  map = names.map(name => "gateway {name}").join("\n")
  fake = FakeMesh.new(map, names.map(name => (name[..], :slow)))
  Radios.mesh = fake.mesh
  Radios.radios = fake.radios.map(radio => FakeRadio { ..radio, staged: "feed" })

  // The cancel skips the watch, which leaves just the time that the orders take.
  expect tasks.limit_waits(1s, () => {
    switch_first_wave(job_for(map), fake.mesh.select(_ => true))
  }) fails questions.Interrupted {}

  expect Radios.switch.calls.size == 16 and 20_000 <= Sim.now() < 21_000
}
