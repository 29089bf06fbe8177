// Routes from the gateways to each radio, when only some of the radios can relay.
import ./mesh { Mesh, Radio }

// Whether traffic gets from a gateway to `radio` over exactly this many links. Every radio on the
// way has to be able to relay, including the gateway, but `radio` itself needn't.
pub spec fn reaches(mesh: Mesh, can_relay: [Bool], radio: Int, hops: Int) -> Bool {
  if hops < 0 or radio < 0 or radio >= mesh.size() or can_relay.size != mesh.size() { return false }
  if hops == 0 { return mesh.is_gateway[radio] }
  any relay in 0..mesh.size() {
    can_relay[relay]
      and mesh.neighbors[relay].has(radio)
      and reaches(mesh, can_relay, relay, hops - 1)
  }
}

// A number of links. Unlike a bare Int in an `any`, it has no upper limit.
pub spec data Length { hops: Int }

pub spec fn has_route(mesh: Mesh, can_relay: [Bool], radio: Int) -> Bool {
  any length: Length { reaches(mesh, can_relay, radio, length.hops) }
}

// The last link of a radio's route. A gateway has no `via`.
pub data Route { hops: Size, via: Radio? }

// Whether each route starts at a gateway or extends the route of a neighbor that can relay.
pub spec fn is_tree(mesh: Mesh, can_relay: [Bool], routes: [Route?]) -> Bool {
  routes.size == mesh.size() and can_relay.size == mesh.size() and every radio in 0..routes.size {
    if routes[radio] is some(route) {
      if route.via is some(relay) {
        relay < routes.size
          and can_relay[relay]
          and mesh.neighbors[relay].has(radio)
          and routes[relay] is some(earlier)
          and route.hops == earlier.hops + 1
      } else {
        mesh.is_gateway[radio] and route.hops == 0
      }
    }
  }
}

// Finds a shortest route to each radio that has one.
pub fn shortest(mesh: Mesh, can_relay: [Bool]) -> List<Route?> {
  require can_relay.size == mesh.size()
  claim is_tree(mesh, can_relay, result)

  var routes = mesh.is_gateway.map(is_gateway => start(is_gateway))
  var queue = mesh.select(radio => mesh.is_gateway[radio]), done = 0
  while done < queue.size {
    invariant is_tree(mesh, can_relay, routes)

    relay = queue[done]
    done += 1
    if not can_relay[relay] { continue }
    hops = routes[relay]?.hops else panic("a radio is queued once it has a route")
    for radio in mesh.neighbors[relay] {
      invariant routes[relay] is some(route) and route.hops == hops

      if routes[radio] is none {
        routes[radio] = Route { hops: hops + 1, via: relay }
        queue.push(radio)
      }
    }
  }

  routes
}

fn start(is_gateway: Bool) -> Route? {
  if is_gateway { Route { hops: 0, via: none } } else { none }
}

// A route to a relay leads on to its neighbors.
pub proof fn extends(mesh: Mesh, can_relay: [Bool], relay: Int, radio: Int) {
  require can_relay.size == mesh.size(), 0 <= relay < mesh.size(), can_relay[relay]
  require mesh.neighbors[relay].has(radio), has_route(mesh, can_relay, relay)
  claim has_route(mesh, can_relay, radio)

  prove every length: Length {
    if reaches(mesh, can_relay, relay, length.hops) { has_route(mesh, can_relay, radio) }
  } by {
    is_route(mesh, can_relay, radio, Length { hops: length.hops + 1 })
  }
}

proof fn is_route(mesh: Mesh, can_relay: [Bool], radio: Int, length: Length) {
  require reaches(mesh, can_relay, radio, length.hops)
  claim has_route(mesh, can_relay, radio)
}
