// Lemmas about routes, and why the search finds the shortest.
part of routes

// A route to a relay leads on to its neighbors.
pub proof fn extends(mesh: Mesh, can_relay: [Bool], relay: Int, radio: Int) {
  require can_relay.size == mesh.size(), 0 <= relay < mesh.size(), can_relay[relay]
  require mesh.neighbors[relay].has(radio), has_route(mesh, can_relay, relay)
  claim has_route(mesh, can_relay, radio)

  prove every length: Length {
    if reaches(mesh, can_relay, relay, length.hops) { has_route(mesh, can_relay, radio) }
  } by {
    is_route(mesh, can_relay, radio, Length { hops: length.hops + 1 })
  }
}

// A route only depends on the relays that are nearer than its end.
pub proof fn carries_over(mesh: Mesh, first: [Bool], second: [Bool], radio: Int, hops: Int) {
  require reaches(mesh, first, radio, hops), second.size == mesh.size()
  require every relay in 0..mesh.size() {
    every length: Length {
      if first[relay] and length.hops < hops and reaches(mesh, first, relay, length.hops) {
        second[relay]
      }
    }
  }

  claim reaches(mesh, second, radio, hops)
  decreases hops

  if hops > 0 {
    spec shorter = Length { hops: hops - 1 }
    prove every relay in 0..mesh.size() {
      if first[relay] and reaches(mesh, first, relay, shorter.hops) {
        second[relay] and reaches(mesh, second, relay, hops - 1)
      }
    } by {
      carries_over(mesh, first, second, relay, hops - 1)
    }
  }
}

pub proof fn more_relays_help(mesh: Mesh, few: [Bool], more: [Bool]) {
  require few.size == mesh.size(), more.size == mesh.size()
  claim if every relay in 0..mesh.size() { not few[relay] or more[relay] } {
    every radio in 0..mesh.size() {
      if has_route(mesh, few, radio) { has_route(mesh, more, radio) }
    }
  }

  if every relay in 0..mesh.size() { not few[relay] or more[relay] } {
    prove every radio in 0..mesh.size() {
      every length: Length {
        if reaches(mesh, few, radio, length.hops) { has_route(mesh, more, radio) }
      }
    } by {
      carries_over(mesh, few, more, radio, length.hops)
    }
  }
}

proof fn is_route(mesh: Mesh, can_relay: [Bool], radio: Int, length: Length) {
  require reaches(mesh, can_relay, radio, length.hops)
  claim has_route(mesh, can_relay, radio)
}

pub spec fn length_of(routes: [Route?], radio: Int) -> Int {
  if routes.get(radio) is some(some(route)) { route.hops } else { -1 }
}

spec fn is_within(routes: [Route?], hops: Int) -> Bool {
  every radio in 0..routes.size { length_of(routes, radio) <= hops }
}

// Whether the queue has just the radios that have a route so far, nearest first.
spec fn is_queue(mesh: Mesh, routes: [Route?], queue: [Radio]) -> Bool {
  every radio in queue { length_of(routes, radio) >= 0 }
    and every radio in 0..mesh.size() {
      (length_of(routes, radio) < 0 or queue.has(radio))
        and (not mesh.is_gateway[radio] or length_of(routes, radio) == 0)
    }
    and every later in 0..queue.size {
      every at in 0..later {
        length_of(routes, queue[at]) <= length_of(routes, queue[later])
      }
    }
}

// Whether none of a relay's links would give a radio a first route, or a shorter one.
spec fn is_followed(mesh: Mesh, can_relay: [Bool], routes: [Route?], relay: Int) -> Bool {
  0 <= relay < mesh.size()
    and can_relay.size == mesh.size()
    and if can_relay[relay] {
      every radio in mesh.neighbors[relay] {
        0 <= length_of(routes, radio) <= length_of(routes, relay) + 1
      }
    } else {
      true
    }
}

// What's true when the search ends.
spec fn is_finished(mesh: Mesh, can_relay: [Bool], routes: [Route?]) -> Bool {
  is_tree(mesh, can_relay, routes) and every radio in 0..mesh.size() {
    (not mesh.is_gateway[radio] or length_of(routes, radio) == 0)
      and (length_of(routes, radio) < 0 or is_followed(mesh, can_relay, routes, radio))
  }
}

proof fn search_is_complete(mesh: Mesh, can_relay: [Bool], routes: [Route?]) {
  require is_finished(mesh, can_relay, routes)
  claim are_shortest(mesh, can_relay, routes)

  prove every radio in 0..routes.size {
    if routes[radio] is some(route) { reaches(mesh, can_relay, radio, route.hops) }
  } by {
    if routes[radio] is some(route) {
      tree_route_is_real(mesh, can_relay, routes, radio, route.hops)
    }
  }

  prove every radio in 0..routes.size {
    every length: Length {
      if reaches(mesh, can_relay, radio, length.hops) {
        0 <= length_of(routes, radio) <= length.hops
      }
    }
  } by {
    none_is_shorter(mesh, can_relay, routes, radio, length.hops)
  }
}

pub proof fn tree_route_is_real(
  mesh: Mesh,
  can_relay: [Bool],
  routes: [Route?],
  radio: Int,
  hops: Int,
) {
  require is_tree(mesh, can_relay, routes), 0 <= radio < routes.size
  require routes[radio] is some(route) and route.hops == hops
  claim reaches(mesh, can_relay, radio, hops)
  decreases hops

  if routes[radio]?.via is some(relay) {
    tree_route_is_real(mesh, can_relay, routes, relay, hops - 1)
  }
}

proof fn none_is_shorter(mesh: Mesh, can_relay: [Bool], routes: [Route?], radio: Int, hops: Int) {
  require is_finished(mesh, can_relay, routes), reaches(mesh, can_relay, radio, hops)
  claim 0 <= length_of(routes, radio) <= hops
  decreases hops

  if hops > 0 {
    prove every relay in 0..mesh.size() {
      if reaches(mesh, can_relay, relay, hops - 1) { 0 <= length_of(routes, relay) <= hops - 1 }
    } by {
      none_is_shorter(mesh, can_relay, routes, relay, hops - 1)
    }
  }
}
