// Routes from the gateways to each radio, when only some of the radios can relay.
import ./mesh { Mesh, Radio }

// Whether traffic gets from a gateway to `radio` over exactly this many links. Every radio on the
// way has to be able to relay, including the gateway, but `radio` itself needn't.
pub spec fn reaches(mesh: Mesh, can_relay: [Bool], radio: Int, hops: Int) -> Bool {
  if hops < 0 or radio < 0 or radio >= mesh.size() or can_relay.size != mesh.size() { return false }
  if hops == 0 { return mesh.is_gateway[radio] }
  any relay in 0..mesh.size() {
    can_relay[relay]
      and mesh.neighbors[relay].has(radio)
      and reaches(mesh, can_relay, relay, hops - 1)
  }
}

// A number of links. Unlike a bare Int in an `any`, it has no upper limit.
pub spec data Length { hops: Int }

pub spec fn has_route(mesh: Mesh, can_relay: [Bool], radio: Int) -> Bool {
  any length: Length { reaches(mesh, can_relay, radio, length.hops) }
}

// Whether each radio has a route while all of them relay.
pub spec fn is_connected(mesh: Mesh) -> Bool {
  every radio in 0..mesh.size() { has_route(mesh, all_but(mesh, []), radio) }
}

pub spec fn all_but(mesh: Mesh, radios: [Radio]) -> [Bool] {
  range_list(0, mesh.size()).map(radio => not radios.has(radio))
}

// The last link of a radio's route. A gateway has no `via`.
pub data Route { hops: Size, via: Radio? }

// Whether each route starts at a gateway or extends the route of a neighbor that can relay.
pub spec fn is_tree(mesh: Mesh, can_relay: [Bool], routes: [Route?]) -> Bool {
  routes.size == mesh.size() and can_relay.size == mesh.size() and every radio in 0..routes.size {
    if routes[radio] is some(route) {
      if route.via is some(relay) {
        relay < routes.size
          and can_relay[relay]
          and mesh.neighbors[relay].has(radio)
          and routes[relay] is some(earlier)
          and route.hops == earlier.hops + 1
      } else {
        mesh.is_gateway[radio] and route.hops == 0
      }
    }
  }
}

// Whether this is the length of the radio's shortest route.
pub spec fn is_distance(mesh: Mesh, can_relay: [Bool], radio: Int, hops: Int) -> Bool {
  reaches(mesh, can_relay, radio, hops) and every length: Length {
    if reaches(mesh, can_relay, radio, length.hops) { hops <= length.hops }
  }
}

// Whether `near` has a route that's shorter than any of `far`'s.
pub spec fn is_farther(mesh: Mesh, can_relay: [Bool], far: Int, near: Int) -> Bool {
  any short: Length {
    reaches(mesh, can_relay, near, short.hops) and every long: Length {
      if reaches(mesh, can_relay, far, long.hops) { short.hops < long.hops }
    }
  }
}

// Whether each radio that has any route has its shortest one here, and the others have none.
pub spec fn are_shortest(mesh: Mesh, can_relay: [Bool], routes: [Route?]) -> Bool {
  every radio in 0..routes.size {
    match routes[radio] {
      some(route) => is_distance(mesh, can_relay, radio, route.hops)
      none => not has_route(mesh, can_relay, radio)
    }
  }
}

// Finds a shortest route to each radio that has one.
pub fn shortest(mesh: Mesh, can_relay: [Bool]) -> List<Route?> {
  require can_relay.size == mesh.size()
  claim is_tree(mesh, can_relay, result)
  claim are_shortest(mesh, can_relay, result)

  var routes = mesh.is_gateway.map(is_gateway => start(is_gateway))
  var queue = mesh.select(radio => mesh.is_gateway[radio]), done = 0
  while done < queue.size {
    invariant is_tree(mesh, can_relay, routes)
    invariant is_queue(mesh, routes, queue)
    invariant every at in 0..done { is_followed(mesh, can_relay, routes, queue[at]) }
    invariant every at in done..queue.size { is_within(routes, length_of(routes, queue[at]) + 1) }

    relay = queue[done]
    done += 1
    if not can_relay[relay] { continue }
    hops = routes[relay]?.hops else panic("a radio is queued once it has a route")
    for link, radio in mesh.neighbors[relay] {
      invariant routes[relay] is some(route) and route.hops == hops
      invariant is_tree(mesh, can_relay, routes)
      invariant is_queue(mesh, routes, queue) and is_within(routes, hops + 1)
      invariant done <= queue.size and queue[done - 1] == relay
      invariant every at in 0..done - 1 { is_followed(mesh, can_relay, routes, queue[at]) }
      invariant every earlier in mesh.neighbors[relay][..link] { routes[earlier] is not none }

      if routes[radio] is none {
        routes[radio] = Route { hops: hops + 1, via: relay }
        queue.push(radio)
      }
    }
  }

  proof search_is_complete(mesh, can_relay, routes)
  routes
}

fn start(is_gateway: Bool) -> Route? {
  if is_gateway { Route { hops: 0, via: none } } else { none }
}

// A route to a relay leads on to its neighbors.
pub proof fn extends(mesh: Mesh, can_relay: [Bool], relay: Int, radio: Int) {
  require can_relay.size == mesh.size(), 0 <= relay < mesh.size(), can_relay[relay]
  require mesh.neighbors[relay].has(radio), has_route(mesh, can_relay, relay)
  claim has_route(mesh, can_relay, radio)

  prove every length: Length {
    if reaches(mesh, can_relay, relay, length.hops) { has_route(mesh, can_relay, radio) }
  } by {
    is_route(mesh, can_relay, radio, Length { hops: length.hops + 1 })
  }
}

// A route only depends on the relays that are nearer than its end.
pub proof fn carries_over(mesh: Mesh, first: [Bool], second: [Bool], radio: Int, hops: Int) {
  require reaches(mesh, first, radio, hops), second.size == mesh.size()
  require every relay in 0..mesh.size() {
    every length: Length {
      if first[relay] and length.hops < hops and reaches(mesh, first, relay, length.hops) {
        second[relay]
      }
    }
  }

  claim reaches(mesh, second, radio, hops)
  decreases hops

  if hops > 0 {
    spec shorter = Length { hops: hops - 1 }
    prove every relay in 0..mesh.size() {
      if first[relay] and reaches(mesh, first, relay, shorter.hops) {
        second[relay] and reaches(mesh, second, relay, hops - 1)
      }
    } by {
      carries_over(mesh, first, second, relay, hops - 1)
    }
  }
}

pub proof fn more_relays_help(mesh: Mesh, few: [Bool], more: [Bool]) {
  require few.size == mesh.size(), more.size == mesh.size()
  claim if every relay in 0..mesh.size() { not few[relay] or more[relay] } {
    every radio in 0..mesh.size() {
      if has_route(mesh, few, radio) { has_route(mesh, more, radio) }
    }
  }

  if every relay in 0..mesh.size() { not few[relay] or more[relay] } {
    prove every radio in 0..mesh.size() {
      every length: Length {
        if reaches(mesh, few, radio, length.hops) { has_route(mesh, more, radio) }
      }
    } by {
      carries_over(mesh, few, more, radio, length.hops)
    }
  }
}

proof fn is_route(mesh: Mesh, can_relay: [Bool], radio: Int, length: Length) {
  require reaches(mesh, can_relay, radio, length.hops)
  claim has_route(mesh, can_relay, radio)
}

pub spec fn length_of(routes: [Route?], radio: Int) -> Int {
  if routes.get(radio) is some(some(route)) { route.hops } else { -1 }
}

spec fn is_within(routes: [Route?], hops: Int) -> Bool {
  every radio in 0..routes.size { length_of(routes, radio) <= hops }
}

// Whether the queue has just the radios that have a route so far, nearest first.
spec fn is_queue(mesh: Mesh, routes: [Route?], queue: [Radio]) -> Bool {
  every radio in queue { length_of(routes, radio) >= 0 }
    and every radio in 0..mesh.size() {
      (length_of(routes, radio) < 0 or queue.has(radio))
        and (not mesh.is_gateway[radio] or length_of(routes, radio) == 0)
    }
    and every later in 0..queue.size {
      every at in 0..later {
        length_of(routes, queue[at]) <= length_of(routes, queue[later])
      }
    }
}

// Whether none of a relay's links would give a radio a first route, or a shorter one.
spec fn is_followed(mesh: Mesh, can_relay: [Bool], routes: [Route?], relay: Int) -> Bool {
  0 <= relay < mesh.size()
    and can_relay.size == mesh.size()
    and if can_relay[relay] {
      every radio in mesh.neighbors[relay] {
        0 <= length_of(routes, radio) <= length_of(routes, relay) + 1
      }
    } else {
      true
    }
}

// What's true when the search ends.
spec fn is_finished(mesh: Mesh, can_relay: [Bool], routes: [Route?]) -> Bool {
  is_tree(mesh, can_relay, routes) and every radio in 0..mesh.size() {
    (not mesh.is_gateway[radio] or length_of(routes, radio) == 0)
      and (length_of(routes, radio) < 0 or is_followed(mesh, can_relay, routes, radio))
  }
}

proof fn search_is_complete(mesh: Mesh, can_relay: [Bool], routes: [Route?]) {
  require is_finished(mesh, can_relay, routes)
  claim are_shortest(mesh, can_relay, routes)

  prove every radio in 0..routes.size {
    if routes[radio] is some(route) { reaches(mesh, can_relay, radio, route.hops) }
  } by {
    if routes[radio] is some(route) {
      tree_route_is_real(mesh, can_relay, routes, radio, route.hops)
    }
  }

  prove every radio in 0..routes.size {
    every length: Length {
      if reaches(mesh, can_relay, radio, length.hops) {
        0 <= length_of(routes, radio) <= length.hops
      }
    }
  } by {
    none_is_shorter(mesh, can_relay, routes, radio, length.hops)
  }
}

proof fn tree_route_is_real(
  mesh: Mesh,
  can_relay: [Bool],
  routes: [Route?],
  radio: Int,
  hops: Int,
) {
  require is_tree(mesh, can_relay, routes), 0 <= radio < routes.size
  require routes[radio] is some(route) and route.hops == hops
  claim reaches(mesh, can_relay, radio, hops)
  decreases hops

  if routes[radio]?.via is some(relay) {
    tree_route_is_real(mesh, can_relay, routes, relay, hops - 1)
  }
}

proof fn none_is_shorter(mesh: Mesh, can_relay: [Bool], routes: [Route?], radio: Int, hops: Int) {
  require is_finished(mesh, can_relay, routes), reaches(mesh, can_relay, radio, hops)
  claim 0 <= length_of(routes, radio) <= hops
  decreases hops

  if hops > 0 {
    prove every relay in 0..mesh.size() {
      if reaches(mesh, can_relay, relay, hops - 1) { 0 <= length_of(routes, relay) <= hops - 1 }
    } by {
      none_is_shorter(mesh, can_relay, routes, relay, hops - 1)
    }
  }
}
