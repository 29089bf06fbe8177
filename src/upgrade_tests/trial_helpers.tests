// The town that most trials are tried on.
import io
import system { FakeDisk }
import ../fake_mesh { FakeMesh, FakeRadio, Quirk, job_for, switched_radio }
import ../job { Job }
import ../journal { Journal, Order }
import ../radios { Radios }
import ./helpers { run_job, set_up, town }

with Fs, Disk, FileInfo, FileControl = FakeDisk.new(), Radios = FakeMesh.new(town)

// The trial is d and e. The shortest route to c is over d, and so is the only one to e.
//   a - b - c
//           |
//       e - d
pub const spare_town = "gateway a\nlink a b\nlink b c\nlink c d\ngateway d\nlink d e"

pub fn trial_job(leave: [Str] = []) -> Job {
  Job { ..job_for(spare_town, leave), trial: ["d", "e"] }
}

pub fn run_trial(leave: [Str] = []) -> Text { run_job(trial_job(leave)) }

// Starts from a run that switched the trial. Its soak takes the first 600 seconds of the next.
pub fn set_up_switched_trial(quirks: [(Str, Quirk)] = []) {
  set_up(spare_town, quirks)
  for edit radio in Radios.radios[3..] {
    radio = FakeRadio { ..switched_radio, quirk: radio.quirk }
  }

  io.make_folders("state")
  Journal {
    version: "2.0",
    orders: Map.of_pairs([("d", Order.obeyed), ("e", :obeyed)]),
    trial: journal.Trial { radios: ["d", "e"], sha256: "feed" },
  }.save("state")
}

pub fn has_pending_trial() -> Bool { journal.load("state", "2.0").has_pending_trial() }
