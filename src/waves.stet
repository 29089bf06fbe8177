// Chooses the radios that switch next. A wave is a set of radios that get their orders together.
part proofs/waves

import ./mesh { Mesh, Radio }
import ./routes { Length, Route, are_shortest, has_route, is_farther, is_tree, length_of }

// `is_awaiting`: it may still need an order. `is_relay`: it's trusted to carry old-firmware
// traffic.
pub table Standing | is_awaiting: Bool | is_relay: Bool {
  ready            | true              | true  // It answers on the old firmware, and holds the new one.
  stuck            | true              | true  // It answers on the old firmware, but can't be told to switch.
  silent           | true              | false  // It doesn't answer, and isn't known to have had its order.
  upgraded         | false             | false  // It answers on the new firmware.
  left             | false             | false  // It answers on the old firmware, but the operator left it behind.
  excused          | false             | false  // It doesn't answer, and took its order or was left behind.
}

// Whose word is taken for a route. Each case adds to the one before it.
pub type Evidence =
  | answering  // the radios that answer and await their orders
  | with_left  // those that answer but are left behind
  | mapped     // silent ones that await their orders, since they may return

// The radios that can carry an order once `wave` has gone.
pub spec fn relays(standings: [Standing], wave: [Radio], evidence: Evidence) -> [Bool] {
  range_list(0, standings.size).map(radio => {
    (standings[radio] is :ready | :stuck
        or (evidence is :with_left | :mapped and standings[radio] is :left)
        or (evidence is :mapped and standings[radio] is :silent))
      and not wave.has(radio)
  })
}

// Each radio that awaits its order and has a route still has one without any of `wave`. That
// includes the wave's own radios, whose orders race with each other's reboots.
pub spec fn strands_nobody(mesh: Mesh, standings: [Standing], wave: [Radio]) -> Bool {
  every evidence: Evidence {
    every radio in 0..standings.size {
      if standings[radio] is :ready | :stuck | :silent
          and has_route(mesh, relays(standings, [], evidence), radio) {
        has_route(mesh, relays(standings, wave, evidence), radio)
      }
    }
  }
}

// Whether each radio that awaits its order is ready for it, and has a route.
pub spec fn is_all_ready(mesh: Mesh, standings: [Standing]) -> Bool {
  every radio, standing in standings {
    standing is not :stuck | :silent
      and (standing is not :ready or has_route(mesh, relays(standings, [], :answering), radio))
  }
}

// Whether a radio is ready, and no other that's ready is farther from the gateways.
pub spec fn is_at_far_edge(mesh: Mesh, standings: [Standing], radio: Int) -> Bool {
  standings.get(radio) == :ready and every other, standing in standings {
    if standing is :ready {
      not is_farther(mesh, relays(standings, [], :answering), other, radio)
    }
  }
}

// The farthest radios that no other radio needs. It's empty if nothing can be switched now.
pub fn next_wave(mesh: Mesh, standings: [Standing]) -> List<Radio> {
  require standings.size == mesh.size()
  claim strands_nobody(mesh, standings, result)
  claim every radio in result { radio < standings.size and standings[radio] is :ready }

  // Whatever the wave's other radios do, each one's order has relays that answer to carry it.
  claim every radio in result {
    has_route(mesh, relays(standings, result, :with_left), radio)
  }

  // Unless a radio holds things up, there is a wave, and it's the whole of the far edge.
  claim if is_all_ready(mesh, standings) {
    result.is_empty() == not standings.has(:ready) and every radio in 0..standings.size {
      result.has(radio) == is_at_far_edge(mesh, standings, radio)
    }
  }

  tree = old_routes(mesh, standings)
  if not off_map(standings, tree).is_empty() { return [] }

  is_needed = needed_relays(mesh, standings, tree)
  free = free_radios(mesh, standings, tree, is_needed)
  wave = farthest_of(tree, free)

  spec trusted = routes_over(mesh, standings, :answering)
  spec detours = routes_over(mesh, standings, :with_left)
  proof sparing_is_safe(
    mesh,
    standings,
    Trees { preferred: trusted, trusted, detours, tree },
    is_needed,
    wave,
  )
  proof if is_all_ready(mesh, standings) { finds_far_edge(mesh, standings, trusted, free, wave) }
  wave
}

// The next wave of a trial. Of its radios that no other needs, those are the farthest by their
// routes over each other, since that's how they'll come back.
pub fn next_trial_wave(mesh: Mesh, standings: [Standing], is_in_trial: [Bool]) -> List<Radio> {
  require standings.size == mesh.size(), is_in_trial.size == mesh.size()
  claim strands_nobody(mesh, standings, result)
  claim every radio in result {
    radio < standings.size and standings[radio] is :ready and is_in_trial[radio]
  }

  claim every radio in result {
    has_route(mesh, relays(standings, result, :with_left), radio)
  }

  // The others can't be told to switch yet. So they hold their routes, and are no way back.
  meanwhile = List.filled_by(mesh.size(), radio => {
    if standings[radio] is :ready and not is_in_trial[radio] { :stuck } else { standings[radio] }
  })

  if not meanwhile.has(:ready) { return [] }
  preferred = routes_by_side(mesh, meanwhile, is_in_trial)
  usual = old_routes(mesh, meanwhile)
  tree = List.filled_by(mesh.size(), radio => preferred[radio] else usual[radio])
  if not off_map(meanwhile, tree).is_empty() { return [] }

  is_needed = needed_relays(mesh, meanwhile, tree)
  returns = routes.shortest(mesh, is_in_trial)
  free = free_radios(mesh, meanwhile, tree, is_needed).filter(radio => returns[radio] is not none)
  wave = farthest_of(returns, free)

  spec trusted = routes_over(mesh, meanwhile, :answering)
  spec detours = routes_over(mesh, meanwhile, :with_left)
  proof sparing_is_safe(
    mesh,
    meanwhile,
    Trees { preferred, trusted, detours, tree },
    is_needed,
    wave,
  )
  proof stuck_is_as_safe(mesh, meanwhile, standings, wave)
  wave
}

// The routes whose relays are all in the trial or all out of it. Only the trial's own radios get
// the first kind, which they prefer.
fn routes_by_side(mesh: Mesh, standings: [Standing], is_in_trial: [Bool]) -> List<Route?> {
  require standings.size == mesh.size(), is_in_trial.size == mesh.size()
  claim is_tree(mesh, relays(standings, [], :answering), result)

  inner_relays =
    List.filled_by(mesh.size(), radio => standings[radio].is_relay and is_in_trial[radio])
  outer_relays =
    List.filled_by(mesh.size(), radio => standings[radio].is_relay and not is_in_trial[radio])
  inside = routes.shortest(mesh, inner_relays)
  outside = routes.shortest(mesh, outer_relays)
  List.filled_by(mesh.size(), radio => {
    if is_in_trial[radio] { inside[radio] else outside[radio] } else { outside[radio] }
  })
}

// Each radio's route on the old firmware. A radio that's left behind may be about to fail, so it's
// only a relay to those that have no other.
pub fn old_routes(mesh: Mesh, standings: [Standing]) -> List<Route?> {
  require standings.size == mesh.size()

  trusted = routes_over(mesh, standings, :answering)
  detours = routes_over(mesh, standings, :with_left)
  List.filled_by(mesh.size(), radio => trusted[radio] else detours[radio])
}

fn routes_over(mesh: Mesh, standings: [Standing], evidence: Evidence) -> List<Route?> {
  require standings.size == mesh.size(), evidence is not :mapped
  claim is_tree(mesh, relays(standings, [], evidence), result)
  claim are_shortest(mesh, relays(standings, [], evidence), result)

  can_relay =
    standings.map(standing => standing.is_relay or (evidence is :with_left and standing is :left))
  routes.shortest(mesh, can_relay)
}

// The radios that answer although no known route leads to them. While there's one, any radio might
// be what it depends on.
pub fn off_map(standings: [Standing], tree: [Route?]) -> List<Radio> {
  require standings.size == tree.size
  claim result.is_empty() == every radio in 0..tree.size {
    if standings[radio].is_relay { tree[radio] is not none }
  }

  var radios = List<Radio>()
  for radio, standing in standings {
    if standing.is_relay and tree[radio] is none { radios.push(radio) }
  }

  radios
}

// The ready radios that no other needs. While one holds things up, they also have to have a route
// to come back by.
fn free_radios(
  mesh: Mesh,
  standings: [Standing],
  tree: [Route?],
  is_needed: [Bool],
) -> List<Radio> {
  require standings.size == mesh.size(), is_needed.size == mesh.size()
  claim every radio in result {
    radio < mesh.size() and standings[radio] is :ready and not is_needed[radio]
  }

  claim if every standing in standings { standing is not :stuck | :silent } {
    every radio in 0..mesh.size() {
      result.has(radio) == (standings[radio] is :ready and not is_needed[radio])
    }
  }

  spare = mesh.select(radio => standings[radio] is :ready and not is_needed[radio])
  if not standings.any(standing => standing is :stuck | :silent) { return spare }
  returns = routes_back(mesh, standings, holds(mesh, standings, tree))
  spare.filter(radio => returns[radio] is not none)
}

fn farthest_of(tree: [Route?], radios: [Radio]) -> List<Radio> {
  claim are_farthest(tree, radios, result)

  farthest = radios.map(radio => hops_to(tree, radio)).max() else 0
  radios.filter(radio => hops_to(tree, radio) == farthest)
}

fn hops_to(tree: [Route?], radio: Radio) -> Size {
  tree[radio]?.hops else panic("every radio that answers has a route")
}

// Whether each radio relays for one that awaits its order. Nobody can tell which of a silent
// radio's links will work, so all of its neighbors are needed.
fn needed_relays(mesh: Mesh, standings: [Standing], tree: [Route?]) -> List<Bool> {
  require standings.size == mesh.size(), tree.size == mesh.size()
  claim covers_routes(mesh, standings, tree, result, [])
  claim if is_plain(standings, tree) { are_last_relays(standings, tree, result) }

  var is_needed = mesh.neighbors.map(linked => linked.any(radio => standings[radio] is :silent))
  var pending = mesh.select(radio => needs_route(standings[radio], is_needed[radio]))
  while pending.pop() is some(radio) {
    invariant covers_routes(mesh, standings, tree, is_needed, pending)
    invariant if is_plain(standings, tree) {
      are_last_relays(standings, tree, is_needed)
        and every waiting in pending { standings.get(waiting) == :ready }
    }

    relay = tree[radio]?.via else continue
    if standings[relay] is :left and not is_needed[relay] { pending.push(relay) }
    is_needed[relay] = true
  }

  is_needed
}

// One that's left behind only needs its route while it's needed itself.
fn needs_route(standing: Standing, is_needed: Bool) -> Bool {
  standing.is_relay or (standing is :left and is_needed)
}

// For each radio that has to stay on the old firmware, one radio that it stays for. That one is
// stuck or silent, or is behind a radio that's left, and so can't come back the way it's reached.
pub fn holds(mesh: Mesh, standings: [Standing], tree: [Route?]) -> List<Radio?> {
  var held_for: List<Radio?> = List.filled(mesh.size(), none)
  for radio, standing in standings {
    match standing {
      :stuck => hold_route(edit held_for, tree, radio, radio)
      :silent => for relay in mesh.neighbors[radio] {
        if standings[relay] is :ready | :stuck | :left {
          hold_route(edit held_for, tree, relay, radio)
        }
      }
      :ready => if tree[radio]?.via is some(relay) and standings[relay] is :left {
        hold_route(edit held_for, tree, relay, radio)
      }
      :upgraded | :left | :excused => {}
    }
  }

  held_for
}

fn hold_route(edit held_for: [Radio?], tree: [Route?], last: Radio, waiting: Radio) {
  var next: Radio? = last
  while next is some(relay) and held_for[relay] is none {
    held_for[relay] = waiting
    next = tree[relay]?.via
  }
}

// The routes that the new firmware can be expected to have. To switch a radio that has none would
// only cut it off until the radios in its way are released.
fn routes_back(mesh: Mesh, standings: [Standing], held_for: [Radio?]) -> List<Route?> {
  will_relay = List.filled_by(mesh.size(), radio => {
    standings[radio] is :upgraded or (standings[radio] is :ready and held_for[radio] is none)
  })

  routes.shortest(mesh, will_relay)
}

// The waves of an upgrade in which nothing goes wrong, beginning with any trial's.
pub fn rehearse(mesh: Mesh, trial: [Radio] = []) -> List<List<Radio>> {
  claim if routes.is_connected(mesh) {
    every radio in 0..mesh.size() {
      any wave in result { wave.has(radio) }
    }
  }

  var is_in_trial = List.filled(mesh.size(), false)
  for radio in trial { is_in_trial[radio] = true }

  var standings = List.filled(mesh.size(), Standing.ready), waves = List<List<Radio>>()
  loop {
    invariant every radio in 0..mesh.size() {
      standings[radio] is :ready or any done in waves { done.has(radio) }
    }

    var wave = next_trial_wave(mesh, standings, is_in_trial)
    if wave.is_empty() { wave = next_wave(mesh, standings) }
    if wave.is_empty() { return waves }
    spec earlier = standings
    for at, radio in wave {
      invariant standings.size == earlier.size and every other in 0..standings.size {
        standings[other] == if wave[..at].has(other) { :excused } else { earlier[other] }
      }

      standings[radio] = :excused
    }

    prove relays(standings, [], :answering) == relays(earlier, wave, :answering)
    waves.push(wave)
  }
}
