// What the operator asked for.
import ./mesh { Mesh }

pub type Count = Int where it >= 1

pub data Firmware { version: Text, sha256: Text }

pub data Pace {
  parallel: Count,    // how many radios are contacted at once
  tries: Count,       // how often a question, a copy or an order is tried
  timeout: Duration,  // for a question or an order
  copy_timeout: Duration,
  wait: Duration,  // the longest that a radio takes to come back after its order
}

// The pause before something is tried again.
pub fn Pace.pause(self) -> Duration { @wait / 60 }

pub data Job { mesh: Mesh, firmware: Firmware, pace: Pace }
