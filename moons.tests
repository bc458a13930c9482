import vectors { vec3 }

test "a throw is refused once the ids have run out" {
  zero = vec3(0.0, 0.0, 0.0)
  sun = Launch { mass: 9, radius: 0.1, makeup: :solid, position: zero, velocity: zero }
  planet = Launch { ..sun, mass: 1, position: vec3(1.0, 0.0, 0.0) }
  var system = System { ..System(1.0, sun), last_id: Int.max_value() - 1 }
  expect system.add(planet) == Int.max_value()
  expect system.remove(Int.max_value()) == 1

  before = system.duplicate()
  expect system.add(planet) fails :out_of_ids
  expect system == before
}
