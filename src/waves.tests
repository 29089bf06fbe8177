import ./job
import ./mesh

fn waves_of(map: Str) -> List<Text> {
  town = mesh.parse(map)
  rehearse(town).map(wave => town.name_list(wave))
}

test waves_of {
  "gateway a"                                         => ["a"]
  "gateway a\nlink a b\nlink b c"                     => ["c", "b", "a"]
  "gateway a\nlink a b\nlink a c\nlink b d\nlink c d" => ["d", "b c", "a"]
  "gateway a\nlink a b\nlink a c\nlink c d"           => ["d", "b c", "a"]
  "gateway a\ngateway e\nlink a b\nlink b c\nlink c d\nlink d e" => ["c", "b d", "a e"]
}

// The standings are those of the radios a, b, c and so on.
fn wave_of(map: Str, standings: [Standing]) -> Text {
  town = mesh.parse(map)
  town.name_list(next_wave(town, standings))
}

const diamond = "gateway a\nlink a b\nlink a c\nlink b d\nlink c d"
const two_gateways = "gateway a\ngateway e\nlink a b\nlink b c\nlink c d\nlink d e"

test "two relays that could each go alone don't go together" {
  expect wave_of("{diamond}\ngateway e\nlink e c", [:ready, :ready, :ready, :stuck, :ready]) == "c"
}

test "a radio that couldn't come back isn't switched" {
  expect wave_of(diamond, [:ready, :stuck, :ready, :ready]) == ""
}

test "the side of the mesh that a stuck radio doesn't need goes on" {
  expect wave_of(two_gateways, [:ready, :stuck, :excused, :ready, :ready]) == "d"
  expect wave_of(two_gateways, [:ready, :stuck, :excused, :excused, :ready]) == "e"
  expect wave_of(two_gateways, [:ready, :stuck, :upgraded, :upgraded, :upgraded]) == ""
}

test "a silent radio keeps all of its neighbors" {
  expect wave_of(two_gateways, [:ready, :ready, :silent, :ready, :ready]) == ""
}

test "a radio can count on coming back over an upgraded relay, but not over one that's away" {
  map = "gateway a\nlink a b\nlink b c\nlink c d\ngateway d"
  expect wave_of(map, [:ready, :stuck, :ready, :upgraded]) == "c"
  expect wave_of(map, [:ready, :stuck, :ready, :excused]) == ""
}

test "a silent radio holds the routes of its neighbors on the old firmware, and no others" {
  map = "gateway a\nlink a b\nlink b c\nlink a d"
  expect wave_of(map, [:ready, :ready, :silent, :ready]) == ""
  expect wave_of(map, [:ready, :upgraded, :silent, :ready]) == "d"
}

test "waves still go from the far edge inward while a radio holds things up" {
  map = "gateway a\nlink a b\nlink b c\nlink a d\ngateway e"
  expect wave_of(map, [:ready, :ready, :ready, :ready, :stuck]) == "c"
}

test "nothing is switched while a radio answers over a route that isn't on the map" {
  expect wave_of(two_gateways, [:ready, :excused, :ready, :excused, :ready]) == ""
}

test "a radio that's left behind is only a relay to those that have no other" {
  map = "gateway a\nlink a b\nlink b c\nlink c d\nlink d e\nlink e f\nlink f a"
  expect wave_of(map, [:ready, :left, :ready, :ready, :ready, :ready]) == "c"
  expect wave_of(map, [:ready, :left, :ready, :excused, :excused, :excused]) == "c"
}

test "no radio counts on coming back over the route to one that's left behind and still needed" {
  map = "gateway a\nlink a b\nlink b c\nlink a d\nlink c e\nlink e d\ngateway f"
  expect wave_of(map, [:ready, :left, each(Standing.ready, :silent), :ready, :excused, :stuck])
    == ""
}

test "a radio that's left behind doesn't keep its own route" {
  expect wave_of("gateway a\nlink a b\nlink b c", [:ready, :left, :left]) == "a"
}

// A plain model of routing: spreads out from the gateways until nothing changes.
fn reachable(town: Mesh, can_relay: fn(Radio) -> Bool) -> List<Bool> {
  var is_reached = copy town.is_gateway
  for _ in 0..town.size() {
    for relay in 0..town.size() {
      if is_reached[relay] and can_relay(relay) {
        for radio in town.neighbors[relay] { is_reached[radio] = true }
      }
    }
  }

  is_reached
}

// Each radio's distance from a gateway, by the same kind of model.
fn distances(town: Mesh, can_relay: fn(Radio) -> Bool) -> List<Int> {
  var hops = town.is_gateway.map(is_gateway => if is_gateway { 0 } else { Int(town.size()) })
  for _ in 0..town.size() {
    for relay, linked in town.neighbors {
      if not can_relay(relay) { continue }
      for radio in linked { hops[radio] = min(hops[radio], hops[relay] + 1) }
    }
  }

  hops
}

// The mesh whose links and gateways are the bits of these numbers, if each radio has a route.
fn small_mesh(size: Int, link_bits: Int, gateway_bits: Int) -> Mesh? {
  var map = "", bit = 0
  for a in 0..size {
    if (gateway_bits >> a) % 2 == 1 { map += "gateway r{a}\n" }
    for b in 0..a {
      if (link_bits >> bit) % 2 == 1 { map += "link r{a} r{b}\n" }
      bit += 1
    }
  }

  mesh.parse(map) catch mesh.MapError(_) { none }
}

test "every mesh of up to five radios is switched in full, each radio once and in safety" {
  for link_bits in 0..1024 {
    for gateway_bits in [1, 3, 20] {
      town = small_mesh(5, link_bits, gateway_bits) else continue
      var is_gone = List.filled(town.size(), false)
      for wave in rehearse(town) {
        is_reached = reachable(town, radio => not is_gone[radio] and not wave.has(radio))
        expect town.select(radio => not is_gone[radio] and not is_reached[radio]).is_empty()
        for radio in wave {
          expect not is_gone[radio]
          is_gone[radio] = true
        }
      }

      expect not is_gone.has(false)
    }
  }
}

// Switches waves until none is chosen or `limit` have gone, and checks each by the plain model.
fn switch_waves(town: Mesh, edit standings: [Standing], limit: Int) {
  for _ in 0..limit {
    wave = next_wave(town, standings)
    if wave.is_empty() { return }
    is_reached =
      reachable(town, radio => standings[radio] is :ready | :left and not wave.has(radio))
    expect town.select(radio => standings[radio] is :ready and not is_reached[radio]).is_empty()
    for radio in wave { standings[radio] = :excused }
  }
}

test "whichever radio is left behind after whichever wave, the rest are switched in safety" {
  run_as_written()
  (gateway_bits, waves_done) = (each(1, 3, 20), each(0..3))
  for link_bits in 0..1024 {
    town = small_mesh(5, link_bits, gateway_bits) else continue
    for named in 0..town.size() {
      var standings = List.filled(town.size(), Standing.ready)
      switch_waves(town, edit standings, waves_done)
      for radio, is_given_up in job.given_up_by(town, [named]) {
        if is_given_up and standings[radio] is :ready { standings[radio] = :left }
      }

      switch_waves(town, edit standings, town.size())
      expect not standings.has(:ready)
    }
  }
}

test "a plan has one wave for each distance from the gateways, the farthest first" {
  gateway_bits = each(1, 3, 20)
  for link_bits in 0..1024 {
    town = small_mesh(5, link_bits, gateway_bits) else continue
    hops = distances(town, _ => true)
    rings =
      List.filled_by((hops.max() else 0) + 1, ring => town.select(radio => hops[radio] == ring))
    expect rehearse(town) == rings.reversed()
  }
}

// The standings are those of the radios a, b, c and so on, and `trial` has a letter for each of
// its.
fn trial_wave_of(map: Str, trial: Str, standings: [Standing]) -> Text {
  town = mesh.parse(map)
  town.name_list(next_trial_wave(town, standings, town.names.map(name => trial.contains(name))))
}

// The trial is d, e and f. Each of c and f has a shorter route over the other side.
//   a - b - c
//   |       |
//   f - e - d
const two_sides = "gateway a\nlink a b\nlink b c\nlink c d\ngateway d\nlink d e\nlink e f\nlink f a"

fn wave_on_two_sides(standings: [Standing]) -> Text { trial_wave_of(two_sides, "def", standings) }

test "a trial goes by its routes over itself, and leaves the others their longer ones" {
  expect wave_on_two_sides([:ready, :ready, :ready, :ready, :ready, :ready]) == "f"
  expect wave_on_two_sides([:ready, :ready, :ready, :ready, :ready, :excused]) == "e"
  expect wave_on_two_sides([:ready, :ready, :ready, :ready, :excused, :excused]) == "d"
  expect wave_on_two_sides([:ready, :ready, :ready, :upgraded, :upgraded, :upgraded]) == ""
}

test "a trial keeps that order if its gateway is already upgraded" {
  map = "gateway a\nlink a d\nlink d c\ngateway b\nlink b c\nlink a e\nlink e d\nlink e c"
  expect trial_wave_of(map, "bcd", [:ready, :upgraded, :ready, :ready, :ready]) == "d"
}

test "a trial radio stays once it's the last route to another, and so do those behind it" {
  lost_relay = each(Standing.silent, :left, :excused, :upgraded)
  expect wave_on_two_sides([:ready, lost_relay, :ready, :ready, :excused, :excused]) == ""
  expect wave_on_two_sides([:ready, lost_relay, :ready, :ready, :ready, :ready]) == ""
}

test "a silent radio keeps its neighbors in a trial, whichever side it's on" {
  expect wave_on_two_sides([:ready, :ready, :silent, :ready, :excused, :excused]) == ""
  expect wave_on_two_sides([:ready, :ready, :ready, :ready, :ready, :silent]) == ""
}

test "a radio that holds things up away from a trial doesn't stop it" {
  expect wave_on_two_sides([:ready, :ready, :stuck, :ready, :ready, :excused]) == "e"
}

test "a trial radio that's the last route to another goes after it, although it's farther" {
  expect wave_on_two_sides([:ready, :ready, :ready, :upgraded, :ready, :ready]) == "e"
}

test "a trial radio with no route over the trial isn't switched" {
  expect trial_wave_of("gateway a\nlink a b", "b", [:upgraded, :ready]) == ""
  expect trial_wave_of("gateway a\nlink a b", "b", [:ready, :ready]) == ""
}

// One side's radios by their distances over each other, the farthest first, if each has a route.
fn rings_of(town: Mesh, is_on_side: fn(Radio) -> Bool) -> List<List<Radio>>? {
  hops = distances(town, is_on_side)
  if town.select(is_on_side).any(radio => hops[radio] == town.size()) { return none }
  List
    .filled_by(town.size(), ring => town.select(radio => is_on_side(radio) and hops[radio] == ring))
    .filter(ring => not ring.is_empty())
    .reversed()
}

test "a plan has a trial's rings first, and then the others' rings without it" {
  run_as_written()
  (gateway_bits, trial_bits) = (each(3, 7), each(1, 5, 9, 13, 25, 29, 31))
  for link_bits in 0..1024 {
    town = small_mesh(5, link_bits, gateway_bits) else continue
    trial = town.select(radio => (trial_bits >> radio) % 2 == 1)
    first = rings_of(town, radio => trial.has(radio)) else continue
    rest = rings_of(town, radio => not trial.has(radio)) else continue
    expect rehearse(town, trial) == first + rest
  }
}

test "whatever the radios' standings, a trial's wave is its own and takes nobody's last route" (
  link_bits: u16,
  gateway_bits: u8,
  is_in_trial: [Bool; 5],
  is_ready: [Bool; 5],
  others: [Standing; 5],
) {
  town = small_mesh(5, link_bits, gateway_bits) else return
  if town.size() < 5 { return }
  standings = List.filled_by(5, radio => if is_ready[radio] { :ready } else { others[radio] })
  wave = next_trial_wave(town, standings, is_in_trial)
  expect wave.all(radio => is_in_trial[radio] and standings[radio] is :ready)

  earlier = reachable(town, radio => standings[radio].is_relay)
  later = reachable(town, radio => standings[radio].is_relay and not wave.has(radio))
  expect town
    .select(radio => standings[radio].is_awaiting and earlier[radio] != later[radio])
    .is_empty()
}
