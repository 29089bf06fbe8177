// Routes from the gateways to each radio, when only some of the radios can relay.
part proofs/routes

import ./mesh { Mesh, Radio }

// Whether traffic gets from a gateway to `radio` over exactly this many links. Every radio on the
// way has to be able to relay, including the gateway, but `radio` itself needn't.
pub spec fn reaches(mesh: Mesh, can_relay: [Bool], radio: Int, hops: Int) -> Bool {
  if hops < 0 or radio < 0 or radio >= mesh.size() or can_relay.size != mesh.size() { return false }
  if hops == 0 { return mesh.is_gateway[radio] }
  any relay in 0..mesh.size() {
    can_relay[relay]
      and mesh.neighbors[relay].has(radio)
      and reaches(mesh, can_relay, relay, hops - 1)
  }
}

// A number of links. Unlike a bare Int in an `any`, it has no upper limit.
pub spec data Length { hops: Int }

pub spec fn has_route(mesh: Mesh, can_relay: [Bool], radio: Int) -> Bool {
  any length: Length { reaches(mesh, can_relay, radio, length.hops) }
}

// Whether each radio has a route while all of them relay.
pub spec fn is_connected(mesh: Mesh) -> Bool {
  every radio in 0..mesh.size() { has_route(mesh, all_but(mesh, []), radio) }
}

pub spec fn all_but(mesh: Mesh, radios: [Radio]) -> [Bool] {
  range_list(0, mesh.size()).map(radio => not radios.has(radio))
}

// The last link of a radio's route. A gateway has no `via`.
pub data Route { hops: Size, via: Radio? }

// Whether each route starts at a gateway or extends the route of a neighbor that can relay.
pub spec fn is_tree(mesh: Mesh, can_relay: [Bool], routes: [Route?]) -> Bool {
  routes.size == mesh.size() and can_relay.size == mesh.size() and every radio in 0..routes.size {
    if routes[radio] is some(route) {
      if route.via is some(relay) {
        relay < routes.size
          and can_relay[relay]
          and mesh.neighbors[relay].has(radio)
          and routes[relay] is some(earlier)
          and route.hops == earlier.hops + 1
      } else {
        mesh.is_gateway[radio] and route.hops == 0
      }
    }
  }
}

// Whether this is the length of the radio's shortest route.
pub spec fn is_distance(mesh: Mesh, can_relay: [Bool], radio: Int, hops: Int) -> Bool {
  reaches(mesh, can_relay, radio, hops) and every length: Length {
    if reaches(mesh, can_relay, radio, length.hops) { hops <= length.hops }
  }
}

// Whether `near` has a route that's shorter than any of `far`'s.
pub spec fn is_farther(mesh: Mesh, can_relay: [Bool], far: Int, near: Int) -> Bool {
  any short: Length {
    reaches(mesh, can_relay, near, short.hops) and every long: Length {
      if reaches(mesh, can_relay, far, long.hops) { short.hops < long.hops }
    }
  }
}

// Whether each radio that has any route has its shortest one here, and the others have none.
pub spec fn are_shortest(mesh: Mesh, can_relay: [Bool], routes: [Route?]) -> Bool {
  every radio in 0..routes.size {
    match routes[radio] {
      some(route) => is_distance(mesh, can_relay, radio, route.hops)
      none => not has_route(mesh, can_relay, radio)
    }
  }
}

// Finds a shortest route to each radio that has one.
pub fn shortest(mesh: Mesh, can_relay: [Bool]) -> List<Route?> {
  require can_relay.size == mesh.size()
  claim is_tree(mesh, can_relay, result)
  claim are_shortest(mesh, can_relay, result)

  var routes = mesh.is_gateway.map(is_gateway => start(is_gateway))
  var queue = mesh.select(radio => mesh.is_gateway[radio]), done = 0
  while done < queue.size {
    invariant is_tree(mesh, can_relay, routes)
    invariant is_queue(mesh, routes, queue)
    invariant every at in 0..done { is_followed(mesh, can_relay, routes, queue[at]) }
    invariant every at in done..queue.size { is_within(routes, length_of(routes, queue[at]) + 1) }

    relay = queue[done]
    done += 1
    if not can_relay[relay] { continue }
    hops = routes[relay]?.hops else panic("a radio is queued once it has a route")
    for link, radio in mesh.neighbors[relay] {
      invariant routes[relay] is some(route) and route.hops == hops
      invariant is_tree(mesh, can_relay, routes)
      invariant is_queue(mesh, routes, queue) and is_within(routes, hops + 1)
      invariant done <= queue.size and queue[done - 1] == relay
      invariant every at in 0..done - 1 { is_followed(mesh, can_relay, routes, queue[at]) }
      invariant every earlier in mesh.neighbors[relay][..link] { routes[earlier] is not none }

      if routes[radio] is none {
        routes[radio] = Route { hops: hops + 1, via: relay }
        queue.push(radio)
      }
    }
  }

  proof search_is_complete(mesh, can_relay, routes)
  routes
}

fn start(is_gateway: Bool) -> Route? {
  if is_gateway { Route { hops: 0, via: none } } else { none }
}
