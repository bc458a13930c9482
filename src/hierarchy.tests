import vectors { vec3 }

fn point(pull: F64, x: F64, speed: F64) -> Point {
  Point { pull, radius: 1e-9, position: vec3(x, 0.0, 0.0), velocity: vec3(0.0, speed, 0.0) }
}

test "a moon that has just lost its planet doesn't help the sun to hold it" {
  // The speed of escape from the sun and the planet together is 1.121.
  (speed, expected) = each((1.11, true), (1.13, false))
  points = [point(1.0, 0.0, 0.0), point(0.1, 1.0, 0.0), point(0.1, 2.0, speed)]
  parents = find_parents(points).parents
  expect (parents[2] == 0) == expected
}

test "a moon's moon doesn't help the sun to hold it either" {
  // The speed of escape from the other three together is 1.194.
  (speed, expected) = each((1.18, true), (1.2, false))
  others = [point(1.0, 0.0, 0.0), point(0.1, 1.0, 0.0), point(0.1, 1.1, 0.0)]
  parents = find_parents(others + [point(0.1, 2.0, speed)]).parents
  expect (parents[3] == 0) == expected
}

test "of two points that are equally far from the sun, the heavier counts as the nearer" {
  // The speed of escape is 1.483 from the sun alone, and 1.493 from the other two together.
  points = [point(1.0, 0.0, 0.0), point(0.2, 1.0, 0.0), point(0.1, -1.0, 1.49)]
  expect find_parents(points).parents == [none, 0, 0]
}
