// What the operator asked for.
import ./mesh { Mesh, Radio }
import ./routes

pub type Count = Int where it >= 1

pub data Firmware { version: Text, sha256: Text }

pub data Pace {
  parallel: Count,    // how many radios are contacted at once
  tries: Count,       // how often a question, a copy or an order is tried
  timeout: Duration,  // for a question or an order
  copy_timeout: Duration,
  notice: Duration,  // the longest that a radio stays up after its order
  wait: Duration,    // the longest that a radio takes to come back after its order
  soak: Duration,    // how long a trial's radios have to keep answering
}

// The pause before something is tried again.
pub fn Pace.pause(self) -> Duration { @wait / 60 }

pub data Job {
  mesh: Mesh,
  firmware: Firmware,
  pace: Pace,
  is_left: List<Bool>,
  trial: List<Text> = [],  // If it's empty, the run keeps to any trial that's recorded.
  is_trial_only: Bool = false,
}

pub fn Job.left_names(self) -> Set<Text> {
  Set.of(@mesh.select(radio => @is_left[radio]).map(radio => @mesh.names[radio]))
}

// To leave a radio on the old firmware is also to leave those that have no route without it, since
// they could never be reached on the new one.
pub fn left_behind(mesh: Mesh, given_up: [Radio]) -> List<Bool> {
  claim result.size == mesh.size() and every radio in 0..mesh.size() {
    result[radio]
      == (given_up.has(radio) or not routes.has_route(mesh, routes.all_but(mesh, given_up), radio))
  }

  var is_kept = List.filled(mesh.size(), true)
  for at, radio in given_up {
    invariant is_kept == routes.all_but(mesh, given_up[..at])

    is_kept[radio] = false
  }

  tree = routes.shortest(mesh, is_kept)
  List.filled_by(mesh.size(), radio => not is_kept[radio] or tree[radio] is none)
}
