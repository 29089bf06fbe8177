// Chooses the roofs that are worth a visit, and their order.
import graph { Graph }
import ./facts { Facts, verdict }
import ./mesh { Mesh, Radio }

pub data Visit {
  radio: Radio,
  is_holding_up: Bool,  // The upgrade can't go on until it's mended or given up.
  uncovers: Int,        // The unknown radios behind it that aren't behind an earlier roof.
}

// Lists the radios that hold up the upgrade first. Among those, and then among the rest, each roof
// is the one that could bring the most unknown radios back in touch.
//
// `is_behind` says which radios answer from behind a silent relay.
pub fn visits(mesh: Mesh, facts: [Facts], is_behind: [Bool]) -> List<Visit> {
  is_unfinished = any radio in 0..mesh.size() { facts[radio].standing(is_behind[radio]).is_relay }
  holds_up = List.filled_by(
    mesh.size(),
    radio => is_unfinished and is_in_the_way(mesh, facts, is_behind, radio),
  )

  // A radio that's behind a silent relay is only listed if it holds things up.
  is_roof = List.filled_by(mesh.size(), radio => {
    holds_up[radio] or (not is_behind[radio] and needs_visit(mesh, facts, radio))
  })

  is_hidden =
    List.filled_by(mesh.size(), radio => facts[radio].reply is :silent and not is_roof[radio])
  var pockets = Pockets.new(mesh, is_hidden), listed = List<Visit>()
  for is_holding_up in [true, false] {
    var roofs = mesh.select(radio => is_roof[radio] and holds_up[radio] == is_holding_up)
    while roofs.find_max_by(radio => (pockets.size_behind(mesh, radio), -radio)) is some(best) {
      uncovers = pockets.size_behind(mesh, roofs[best])
      if uncovers == 0 { break }
      radio = roofs.remove(best)
      pockets.cover(mesh, radio)
      listed.push(Visit { radio, is_holding_up, uncovers })
    }

    for radio in roofs { listed.push(Visit { radio, is_holding_up, uncovers: 0 }) }
  }

  listed
}

// Whether an unfinished upgrade has to wait for someone to mend this radio or give it up.
fn is_in_the_way(mesh: Mesh, facts: [Facts], is_behind: [Bool], radio: Radio) -> Bool {
  require facts.size == mesh.size(), is_behind.size == mesh.size(), radio < mesh.size()

  // That's never said of a radio that's only hidden, that's upgraded, or that awaits its copy.
  claim if result and (facts[radio].reply is :silent or is_behind[radio]) {
    mesh.is_gateway[radio] or any relay in mesh.neighbors[radio] {
      facts[relay].reply is not :silent and not is_behind[relay]
    }
  }

  claim if facts[radio].reply is :on_new or facts[radio].awaits_copy() { not result }

  // The next run sends it a copy, whether it stands as stuck or, behind a silent relay, as silent.
  if facts[radio].awaits_copy() { return false }
  match facts[radio].standing(is_behind[radio]) {
    :stuck => true
    :silent => mesh.is_gateway[radio]
      or mesh.neighbors[radio].any(next => facts[next].reply is not :silent and not is_behind[next])
    :ready | :upgraded | :left | :excused => false
  }
}

// Whether a radio is worth a visit even if it holds nothing up.
fn needs_visit(mesh: Mesh, facts: [Facts], radio: Radio) -> Bool {
  require facts.size == mesh.size(), radio < mesh.size()

  // Nobody is sent up to a radio that's only hidden, that's upgraded, or that awaits its copy.
  claim if result and facts[radio].reply is :silent {
    mesh.is_gateway[radio]
      or any relay in mesh.neighbors[radio] { facts[relay].reply is not :silent }
  }

  claim if facts[radio].reply is :on_new or facts[radio].awaits_copy() { not result }

  linked = mesh.neighbors[radio]
  match verdict(mesh, facts, radio) {
    :upgraded => false
    :missing => true
    :not_switched => facts[radio].is_left and linked.any(next => facts[next].reply is :silent)
    // One that took its order only needs its relays to follow.
    :unknown =>
      facts[radio].order is not :obeyed and linked.any(next => facts[next].reply is not :silent)
  }
}

// Groups of hidden radios that are linked to each other. A group's size drops to 0 once a roof next
// to it is on the list.
type Pockets { labels: List<u32>, sizes: List<Int> }

fn Pockets.new(mesh: Mesh, is_hidden: [Bool]) -> Pockets {
  links = Graph.filled_by(mesh.size(), (edit graph, radio) => {
    for next in mesh.neighbors[radio] {
      if is_hidden[radio] and is_hidden[next] { graph.add(next) }
    }
  })

  labels = links.connected_components().labels
  var sizes = List.filled(mesh.size(), 0)
  for radio, label in labels {
    if is_hidden[radio] { sizes[label] += 1 }
  }

  Pockets { labels, sizes }
}

fn Pockets.size_behind(self, mesh: Mesh, radio: Radio) -> Int {
  Set.of(mesh.neighbors[radio].map(next => @labels[next])).keys().sum(label => @sizes[label])
}

fn Pockets.cover(edit self, mesh: Mesh, radio: Radio) {
  for next in mesh.neighbors[radio] { @sizes[@labels[next]] = 0 }
}
