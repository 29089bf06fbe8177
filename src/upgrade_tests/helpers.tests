// What the tests of whole upgrades share. Each runs on a fake mesh, with a fake disk.
import io
import system { FakeDisk }
import tasks
import ../facts { Verdict, verdict }
import ../fake_mesh { FakeMesh, Quirk, job_for }
import ../job { Job }
import ../journal { Journal }
import ../questions
import ../radios { DriverError, Radios }
import ../upgrade { upgrade }

//   a - b - d - e
//   |       |
//   c ------+
pub const town = "gateway a\nlink a b\nlink a c\nlink b d\nlink c d\nlink d e"
pub const two_gateways = "gateway a\ngateway e\nlink a b\nlink b c\nlink c d\nlink d e"

pub const for_good = 1 << 50

with Fs, Disk, FileInfo, FileControl = FakeDisk.new(), Radios = FakeMesh.new(town)

table letter(kind: Verdict) -> Str {
  :upgraded     => "N"
  :not_switched => "o"
  :missing      => "!"
  :unknown      => "?"
}

// Runs an upgrade, and returns a letter for each radio's verdict.
pub fn run(map: Str = town, leave: [Str] = []) -> Text { run_job(job_for(map, leave)) }

// The letters are followed by the names of any radios that keep a trial from passing.
pub fn run_job(job: Job) -> Text {
  Radios.note_given_up(job)
  outcome = upgrade(job, "state")
  letters = List.filled_by(job.mesh.size(), radio => letter(verdict(job.mesh, outcome.seen, radio)))
  ([letters.join("")] + outcome.holdouts).join(" ")
}

pub fn run_for(limit: Duration, map: Str = town) {
  _ = tasks.limit_waits(limit, () => run(map)) catch e {
    expect e is questions.Interrupted(_) | io.Error { reason: :canceled, .. }
    ""
  }
}

pub fn set_up(map: Str, quirks: [(Str, Quirk)]) {
  fake = FakeMesh.new(map, quirks)
  Radios.mesh = fake.mesh
  Radios.radios = fake.radios
}

// Starts from a run that had these radios confirm their orders.
pub fn record_obeyed(names: [Str]) {
  io.make_folders("state")
  Journal { version: "2.0", orders: Map.of(names, name => (copy name, journal.Order.obeyed)) }.save(
    "state"
  )
}

// Tries each way for one call to go wrong.
pub fn spoil_next_call() {
  error = DriverError { message: "gone" }
  match each(0..4) {
    0 => Radios.status.answer_next(:broken(error))
    1 => Radios.stage.answer_next(:broken(error))
    2 => Radios.stage.answer_next(:unconfirmed)
    else => Radios.switch.answer_next(:broken(error))
  }
}

pub fn mend_all() {
  for edit radio in Radios.radios {
    radio.quirk = :healthy
    radio.is_bricked = false
  }
}

pub fn orders_sent() -> Text { Radios.switch.calls.map(call => call.args.name).join("") }

pub fn questions_to(name: Str) -> Int { Radios.status.calls.count(call => call.args.name == name) }

// The radios whose orders are in doubt although they did switch, which only a person can tell.
pub fn unconfirmed() -> List<Text> {
  record = journal.load("state", "2.0")
  Radios.mesh
    .select(radio => {
      record.order_of(Radios.mesh.names[radio]) is :in_doubt
        and not Radios.radios[radio].is_awaiting
    })
    .map(radio => Radios.mesh.names[radio])
}
