// What the operator asked for.
import ./mesh { Mesh, Radio }
import ./routes

pub type Count = Int where it >= 1

pub data Firmware { version: Text, sha256: Text }

pub data Pace {
  parallel: Count,    // how many radios are contacted at once
  tries: Count,       // how often a question, a copy or an order is tried
  timeout: Duration,  // for a question or an order
  copy_timeout: Duration,
  notice: Duration,  // the longest that a radio stays up after its order
  wait: Duration,    // the longest that a radio takes to come back after its order
  soak: Duration,    // how long a trial's radios have to keep answering
}

// The pause before something is tried again.
pub fn Pace.pause(self) -> Duration { @wait / 60 }

pub data Job {
  mesh: Mesh,
  firmware: Firmware,
  pace: Pace,

  // The radios that --leave names, and those that have no route without them. Each is left behind
  // unless it has confirmed its order.
  is_given_up: List<Bool>,
  trial: List<Text> = [],  // If it's empty, the run keeps to any trial that's recorded.
  is_trial_only: Bool = false,
}

pub fn Job.given_up_names(self) -> Set<Text> {
  Set.of(@mesh.select(radio => @is_given_up[radio]).map(radio => @mesh.names[radio]))
}

// Whether each radio is given up if --leave names these. Those that have no route without them
// are too, since they could never be reached on the new firmware.
pub fn given_up_by(mesh: Mesh, named: [Radio]) -> List<Bool> {
  claim result.size == mesh.size() and every radio in 0..mesh.size() {
    result[radio]
      == (named.has(radio) or not routes.has_route(mesh, routes.all_but(mesh, named), radio))
  }

  var is_kept = List.filled(mesh.size(), true)
  for at, radio in named {
    invariant is_kept == routes.all_but(mesh, named[..at])

    is_kept[radio] = false
  }

  tree = routes.shortest(mesh, is_kept)
  List.filled_by(mesh.size(), radio => not is_kept[radio] or tree[radio] is none)
}
