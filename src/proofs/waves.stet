// Why a wave strands nobody, and why it's the far edge.
part of waves

// What `next_wave` knows of its wave: it has no relay that the tree or a silent radio needs.
spec fn spares(mesh: Mesh, standings: [Standing], tree: [Route?], wave: [Radio]) -> Bool {
  standings.size == mesh.size()
    and is_tree(mesh, relays(standings, [], :answering), tree)
    and every radio in 0..tree.size {
      if standings[radio].is_relay { tree[radio] is not none }
    }
    and every relay in wave { is_spare(mesh, standings, tree, relay) }
}

spec fn is_spare(mesh: Mesh, standings: [Standing], tree: [Route?], relay: Int) -> Bool {
  standings.size == mesh.size()
    and tree.size == mesh.size()
    and 0 <= relay < tree.size
    and every radio in mesh.neighbors[relay] {
      standings[radio] is not :silent
        and not (standings[radio].is_relay and tree[radio]?.via == relay)
    }
}

spec fn are_farthest(tree: [Route?], radios: [Radio], chosen: [Radio]) -> Bool {
  chosen.is_empty() == radios.is_empty()
    and every radio in chosen { radios.has(radio) }
    and every last in chosen {
      every radio in radios {
        length_of(tree, radio) <= length_of(tree, last)
          and (length_of(tree, radio) < length_of(tree, last) or chosen.has(radio))
      }
    }
}

proof fn sparing_is_safe(mesh: Mesh, standings: [Standing], tree: [Route?], wave: [Radio]) {
  require spares(mesh, standings, tree, wave)
  claim strands_nobody(mesh, standings, wave)
  claim every radio in wave {
    if standings[radio].is_relay { has_route(mesh, relays(standings, wave, :answering), radio) }
  } by {
    if tree[radio] is some(route) {
      keeps_tree_route(mesh, standings, tree, wave, :answering, radio, route.hops)
    }
  }

  prove every evidence: Evidence {
    every radio in 0..standings.size {
      every length: Length {
        if standings[radio].is_awaiting
            and routes.reaches(mesh, relays(standings, [], evidence), radio, length.hops) {
          has_route(mesh, relays(standings, wave, evidence), radio)
        }
      }
    }
  } by {
    keeps_a_route(mesh, standings, tree, wave, evidence, radio, length.hops)
  }
}

// A radio that answers keeps its route in the tree.
proof fn keeps_tree_route(
  mesh: Mesh,
  standings: [Standing],
  tree: [Route?],
  wave: [Radio],
  evidence: Evidence,
  radio: Int,
  hops: Int,
) {
  require spares(mesh, standings, tree, wave), 0 <= radio < tree.size
  require standings[radio].is_relay and tree[radio] is some(route) and route.hops == hops
  claim routes.reaches(mesh, relays(standings, wave, evidence), radio, hops)
  decreases hops

  if tree[radio]?.via is some(relay) {
    keeps_tree_route(mesh, standings, tree, wave, evidence, relay, hops - 1)
  }
}

// A silent radio keeps its last relay, which in turn keeps some route.
proof fn keeps_a_route(
  mesh: Mesh,
  standings: [Standing],
  tree: [Route?],
  wave: [Radio],
  evidence: Evidence,
  radio: Int,
  hops: Int,
) {
  require spares(mesh, standings, tree, wave), 0 <= radio < tree.size, standings[radio].is_awaiting
  require routes.reaches(mesh, relays(standings, [], evidence), radio, hops)
  claim has_route(mesh, relays(standings, wave, evidence), radio)
  decreases hops

  spec remaining = relays(standings, wave, evidence)
  if standings[radio].is_relay and tree[radio] is some(route) {
    keeps_tree_route(mesh, standings, tree, wave, evidence, radio, route.hops)
  } else if hops > 0 {
    prove every relay in 0..tree.size {
      if relays(standings, [], evidence)[relay]
          and mesh.neighbors[relay].has(radio)
          and routes.reaches(mesh, relays(standings, [], evidence), relay, hops - 1) {
        has_route(mesh, remaining, radio)
      }
    } by {
      keeps_a_route(mesh, standings, tree, wave, evidence, relay, hops - 1)
      routes.extends(mesh, remaining, relay, radio)
    }
  }
}

proof fn finds_far_edge(
  mesh: Mesh,
  standings: [Standing],
  tree: [Route?],
  free: [Radio],
  wave: [Radio],
) {
  require standings.size == mesh.size(), is_all_ready(mesh, standings)
  require is_tree(mesh, relays(standings, [], :answering), tree),
    are_shortest(mesh, relays(standings, [], :answering), tree)
  require every radio in free { radio < mesh.size() }, are_farthest(tree, free, wave)
  require every radio in 0..mesh.size() {
    free.has(radio) == (standings[radio] is :ready and is_spare(mesh, standings, tree, radio))
  }

  claim wave.is_empty() == not standings.has(:ready)
  claim every radio in 0..standings.size {
    wave.has(radio) == is_at_far_edge(mesh, standings, radio)
  }

  if wave.first() is some(last) {
    farthest_is_free(mesh, standings, tree, free, length_of(tree, last))
  } else {
    farthest_is_free(mesh, standings, tree, free, 0)
  }
}

// While every radio is ready, one is only needed as the relay to another that's farther out. So the
// farthest of those that are free is the farthest of all.
proof fn farthest_is_free(
  mesh: Mesh,
  standings: [Standing],
  tree: [Route?],
  free: [Radio],
  farthest: Int,
) {
  require is_tree(mesh, relays(standings, [], :answering), tree), standings.size == mesh.size()
  require every radio in free { length_of(tree, radio) <= farthest }
  require every radio in 0..standings.size {
    if standings[radio] is :ready and not free.has(radio) {
      any next in mesh.neighbors[radio] { standings[next] is :ready and tree[next]?.via == radio }
    }
  }

  claim every radio in 0..standings.size {
    if standings[radio] is :ready {
      not free.is_empty()
        and length_of(tree, radio) <= farthest
        and (length_of(tree, radio) < farthest or free.has(radio))
    }
  }

  prove every radio in 0..standings.size {
    if standings[radio] is :ready and not free.has(radio) {
      any next in 0..standings.size {
        standings[next] is :ready and length_of(tree, next) > length_of(tree, radio)
      }
    }
  }

  spec last = farthest_ready(standings, tree, standings.size)
  prove if last >= 0 { free.has(last) }
}

// The farthest ready radio among the first `count`, or -1 if there's none.
spec fn farthest_ready(standings: [Standing], tree: [Route?], count: Int) -> Int {
  require 0 <= count <= standings.size
  claim result == -1 or (0 <= result < count and standings[result] is :ready)
  claim every radio in 0..count {
    if standings[radio] is :ready {
      result >= 0 and length_of(tree, radio) <= length_of(tree, result)
    }
  }

  if count == 0 { return -1 }
  best = farthest_ready(standings, tree, count - 1)
  is_better = best < 0 or length_of(tree, count - 1) > length_of(tree, best)
  if standings[count - 1] is :ready and is_better { count - 1 } else { best }
}
