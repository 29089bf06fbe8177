// Why a wave strands nobody, and why it's the far edge.
part of waves

// The routes that some radios prefer, the shortest without and with the radios that are left
// behind, and each radio's choice.
spec data Trees { preferred: [Route?], trusted: [Route?], detours: [Route?], tree: [Route?] }

// What `next_wave` knows of its wave: it has no relay that a route or a silent radio needs.
spec fn spares(
  mesh: Mesh,
  standings: [Standing],
  trees: Trees,
  is_needed: [Bool],
  wave: [Radio],
) -> Bool {
  standings.size == mesh.size()
    and is_tree(mesh, relays(standings, [], :answering), trees.preferred)
    and is_tree(mesh, relays(standings, [], :answering), trees.trusted)
    and are_shortest(mesh, relays(standings, [], :answering), trees.trusted)
    and is_tree(mesh, relays(standings, [], :with_left), trees.detours)
    and are_shortest(mesh, relays(standings, [], :with_left), trees.detours)
    and covers_routes(mesh, standings, trees.tree, is_needed, [])
    and every radio in 0..mesh.size() {
      trees.tree[radio]
          == (if trees.preferred[radio] is not none {
            trees.preferred[radio]
          } else if trees.trusted[radio] is none {
            trees.detours[radio]
          } else {
            trees.trusted[radio]
          })
        and (not standings[radio].is_relay or trees.tree[radio] is not none)
    }
    and every radio in wave {
      radio < mesh.size() and standings[radio] is :ready and not is_needed[radio]
    }
}

// Whether each neighbor of a silent radio is needed, and so is the relay of each radio that needs
// its route, apart from those in `pending`.
spec fn covers_routes(
  mesh: Mesh,
  standings: [Standing],
  tree: [Route?],
  is_needed: [Bool],
  pending: [Radio],
) -> Bool {
  standings.size == mesh.size()
    and tree.size == mesh.size()
    and is_needed.size == mesh.size()
    and every relay in 0..mesh.size() {
      every radio in mesh.neighbors[relay] { standings[radio] is not :silent or is_needed[relay] }
    }
    and every radio in 0..mesh.size() {
      if (standings[radio] is :ready | :stuck or (standings[radio] is :left and is_needed[radio]))
          and tree[radio]?.via is some(relay) {
        is_needed.get(relay) == true or pending.has(radio)
      }
    }
}

// Whether nothing holds things up, and no ready radio is reached over one that's left behind.
spec fn is_plain(standings: [Standing], tree: [Route?]) -> Bool {
  tree.size == standings.size and every radio, standing in standings {
    standing is not :stuck | :silent
      and if standing is :ready and tree[radio]?.via is some(relay) {
        standings.get(relay) == :ready
      } else {
        true
      }
  }
}

// Whether each radio that's needed is the last relay to one that's ready.
spec fn are_last_relays(standings: [Standing], tree: [Route?], is_needed: [Bool]) -> Bool {
  tree.size == standings.size and every relay in 0..is_needed.size {
    if is_needed[relay] {
      any radio in 0..standings.size { standings[radio] is :ready and tree[radio]?.via == relay }
    }
  }
}

spec fn are_farthest(tree: [Route?], radios: [Radio], chosen: [Radio]) -> Bool {
  chosen.is_empty() == radios.is_empty()
    and every radio in chosen { radios.has(radio) }
    and every last in chosen {
      every radio in radios {
        length_of(tree, radio) <= length_of(tree, last)
          and (length_of(tree, radio) < length_of(tree, last) or chosen.has(radio))
      }
    }
}

proof fn sparing_is_safe(
  mesh: Mesh,
  standings: [Standing],
  trees: Trees,
  is_needed: [Bool],
  wave: [Radio],
) {
  require spares(mesh, standings, trees, is_needed, wave)
  claim strands_nobody(mesh, standings, wave)
  claim every radio in wave { has_route(mesh, relays(standings, wave, :with_left), radio) } by {
    keeps_its_route(mesh, standings, trees, is_needed, wave, :with_left, radio)
  }

  prove every evidence: Evidence {
    every radio in 0..standings.size {
      every length: Length {
        if standings[radio].is_awaiting
            and routes.reaches(mesh, relays(standings, [], evidence), radio, length.hops) {
          has_route(mesh, relays(standings, wave, evidence), radio)
        }
      }
    }
  } by {
    keeps_a_route(mesh, standings, trees, is_needed, wave, evidence, radio, length.hops)
  }
}

// It makes no difference to the routes whether a radio is ready or stuck.
proof fn stuck_is_as_safe(mesh: Mesh, assumed: [Standing], standings: [Standing], wave: [Radio]) {
  require assumed.size == standings.size, strands_nobody(mesh, assumed, wave)
  require every radio in 0..standings.size {
    assumed[radio] == standings[radio] or (assumed[radio] is :stuck and standings[radio] is :ready)
  }

  claim strands_nobody(mesh, standings, wave)
  claim relays(standings, wave, :with_left) == relays(assumed, wave, :with_left)

  prove every evidence: Evidence {
    relays(standings, [], evidence) == relays(assumed, [], evidence)
      and relays(standings, wave, evidence) == relays(assumed, wave, evidence)
  }
}

// A radio that needs its route, and has one that it prefers, keeps it.
proof fn keeps_preferred_route(
  mesh: Mesh,
  standings: [Standing],
  trees: Trees,
  is_needed: [Bool],
  wave: [Radio],
  evidence: Evidence,
  radio: Int,
  hops: Int,
) {
  require spares(mesh, standings, trees, is_needed, wave), 0 <= radio < mesh.size()
  require needs_route(standings[radio], is_needed[radio])
  require trees.preferred[radio] is some(route) and route.hops == hops
  claim routes.reaches(mesh, relays(standings, wave, evidence), radio, hops)
  decreases hops

  if trees.preferred[radio]?.via is some(relay) {
    keeps_preferred_route(mesh, standings, trees, is_needed, wave, evidence, relay, hops - 1)
  }
}

// So does one that has a route without the radios that are left behind.
proof fn keeps_trusted_route(
  mesh: Mesh,
  standings: [Standing],
  trees: Trees,
  is_needed: [Bool],
  wave: [Radio],
  evidence: Evidence,
  radio: Int,
) {
  require spares(mesh, standings, trees, is_needed, wave), 0 <= radio < mesh.size()
  require needs_route(standings[radio], is_needed[radio])
  require trees.preferred[radio] is not none or trees.trusted[radio] is not none
  claim has_route(mesh, relays(standings, wave, evidence), radio)
  decreases length_of(trees.trusted, radio) + 1

  if trees.preferred[radio] is some(route) {
    keeps_preferred_route(mesh, standings, trees, is_needed, wave, evidence, radio, route.hops)
  } else if trees.trusted[radio]?.via is some(relay) {
    keeps_trusted_route(mesh, standings, trees, is_needed, wave, evidence, relay)
    routes.extends(mesh, relays(standings, wave, evidence), relay, radio)
  }
}

// A detour leads back to a radio that has such a route, or to a gateway.
proof fn keeps_its_route(
  mesh: Mesh,
  standings: [Standing],
  trees: Trees,
  is_needed: [Bool],
  wave: [Radio],
  evidence: Evidence,
  radio: Int,
) {
  require spares(mesh, standings, trees, is_needed, wave), 0 <= radio < mesh.size()
  require needs_route(standings[radio], is_needed[radio]), trees.tree[radio] is not none
  require evidence is not :answering or trees.trusted[radio] is not none
  claim has_route(mesh, relays(standings, wave, evidence), radio)
  decreases length_of(trees.detours, radio) + 1

  spec remaining = relays(standings, wave, evidence)
  if trees.preferred[radio] is not none or trees.trusted[radio] is not none {
    keeps_trusted_route(mesh, standings, trees, is_needed, wave, evidence, radio)
  } else if trees.detours[radio]?.via is some(relay) {
    keeps_its_route(mesh, standings, trees, is_needed, wave, evidence, relay)
    routes.extends(mesh, remaining, relay, radio)
  }
}

// A silent radio keeps its last relay, which in turn keeps some route. So does a radio that's left
// behind and can only be reached over silent ones.
proof fn keeps_a_route(
  mesh: Mesh,
  standings: [Standing],
  trees: Trees,
  is_needed: [Bool],
  wave: [Radio],
  evidence: Evidence,
  radio: Int,
  hops: Int,
) {
  require spares(mesh, standings, trees, is_needed, wave), 0 <= radio < mesh.size()
  require standings[radio].is_awaiting
    or (standings[radio] is :left and (is_needed[radio] or trees.tree[radio] is none))
  require routes.reaches(mesh, relays(standings, [], evidence), radio, hops)
  claim has_route(mesh, relays(standings, wave, evidence), radio)
  decreases hops

  spec remaining = relays(standings, wave, evidence)
  if standings[radio] is not :silent and trees.tree[radio] is not none {
    keeps_its_route(mesh, standings, trees, is_needed, wave, evidence, radio)
  } else if hops > 0 {
    prove every relay in 0..mesh.size() {
      if relays(standings, [], evidence)[relay]
          and mesh.neighbors[relay].has(radio)
          and routes.reaches(mesh, relays(standings, [], evidence), relay, hops - 1) {
        has_route(mesh, remaining, radio)
      }
    } by {
      if standings[relay] is not :silent and trees.tree[relay] is not none {
        leads_on(mesh, standings, trees, is_needed, wave, relay, radio)
      }

      keeps_a_route(mesh, standings, trees, is_needed, wave, evidence, relay, hops - 1)
      routes.extends(mesh, remaining, relay, radio)
    }
  }
}

// Each neighbor of a radio that answers over a known route has one too.
proof fn leads_on(
  mesh: Mesh,
  standings: [Standing],
  trees: Trees,
  is_needed: [Bool],
  wave: [Radio],
  relay: Int,
  radio: Int,
) {
  require spares(mesh, standings, trees, is_needed, wave), 0 <= relay < mesh.size()
  require standings[relay] is :ready | :stuck | :left, trees.tree[relay] is not none
  require mesh.neighbors[relay].has(radio)
  claim trees.tree[radio] is not none

  spec with_left = relays(standings, [], :with_left)
  if trees.preferred[relay] is some(route) {
    routes.tree_route_is_real(
      mesh,
      relays(standings, [], :answering),
      trees.preferred,
      relay,
      route.hops,
    )
  }

  routes.more_relays_help(mesh, relays(standings, [], :answering), with_left)
  routes.extends(mesh, with_left, relay, radio)
}

// Whether each ready radio is free, unless it's the last relay to another.
spec fn are_relays_or_free(standings: [Standing], tree: [Route?], free: [Radio]) -> Bool {
  tree.size == standings.size and every radio in 0..standings.size {
    if standings[radio] is :ready and not free.has(radio) {
      any next in 0..standings.size { standings[next] is :ready and tree[next]?.via == radio }
    }
  }
}

proof fn finds_far_edge(
  mesh: Mesh,
  standings: [Standing],
  tree: [Route?],
  free: [Radio],
  wave: [Radio],
) {
  require standings.size == mesh.size(), is_all_ready(mesh, standings)
  require is_tree(mesh, relays(standings, [], :answering), tree),
    are_shortest(mesh, relays(standings, [], :answering), tree)
  require every radio in free { radio < mesh.size() }, are_farthest(tree, free, wave)
  require every radio in free { standings[radio] is :ready }
  require are_relays_or_free(standings, tree, free)

  claim wave.is_empty() == not standings.has(:ready)
  claim every radio in 0..standings.size {
    wave.has(radio) == is_at_far_edge(mesh, standings, radio)
  }

  if wave.first() is some(last) {
    farthest_is_free(mesh, standings, tree, free, length_of(tree, last))
  } else {
    farthest_is_free(mesh, standings, tree, free, 0)
  }
}

// While every radio is ready, one is only needed as the relay to another that's farther out. So the
// farthest of those that are free is the farthest of all.
proof fn farthest_is_free(
  mesh: Mesh,
  standings: [Standing],
  tree: [Route?],
  free: [Radio],
  farthest: Int,
) {
  require is_tree(mesh, relays(standings, [], :answering), tree), standings.size == mesh.size()
  require every radio in free { length_of(tree, radio) <= farthest }
  require are_relays_or_free(standings, tree, free)

  claim every radio in 0..standings.size {
    if standings[radio] is :ready {
      not free.is_empty()
        and length_of(tree, radio) <= farthest
        and (length_of(tree, radio) < farthest or free.has(radio))
    }
  }

  prove every radio in 0..standings.size {
    if standings[radio] is :ready and not free.has(radio) {
      any next in 0..standings.size {
        standings[next] is :ready and length_of(tree, next) > length_of(tree, radio)
      }
    }
  }

  spec last = farthest_ready(standings, tree, standings.size)
  prove if last >= 0 { free.has(last) }
}

// The farthest ready radio among the first `count`, or -1 if there's none.
spec fn farthest_ready(standings: [Standing], tree: [Route?], count: Int) -> Int {
  require 0 <= count <= standings.size
  claim result == -1 or (0 <= result < count and standings[result] is :ready)
  claim every radio in 0..count {
    if standings[radio] is :ready {
      result >= 0 and length_of(tree, radio) <= length_of(tree, result)
    }
  }

  if count == 0 { return -1 }
  best = farthest_ready(standings, tree, count - 1)
  is_better = best < 0 or length_of(tree, count - 1) > length_of(tree, best)
  if standings[count - 1] is :ready and is_better { count - 1 } else { best }
}
