import ./mesh

// The radios are a, b, c, d and e, in that order.
const ring = "gateway a\nlink a b\nlink b c\nlink c d\nlink d e\nlink e a"

fn hops_in(map: Str, can_relay: [Bool]) -> List<Int> {
  shortest(mesh.parse(map), can_relay).map(route => Int(route?.hops else -1))
}

test "a route takes the short way round" {
  expect hops_in(ring, [true, true, true, true, true]) == [0, 1, 2, 2, 1]
}

test "a radio that can't relay is reached, and others go around it" {
  expect hops_in(ring, [true, false, true, true, true]) == [0, 1, 3, 2, 1]
  expect hops_in(ring, [true, false, true, true, false]) == [0, 1, -1, -1, 1]
  expect hops_in(ring, [false, true, true, true, true]) == [0, -1, -1, -1, -1]
}

test "a route starts at the nearest gateway" {
  expect hops_in("{ring}\ngateway c", [true, true, true, true, true]) == [0, 1, 0, 1, 1]
}
