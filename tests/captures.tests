import math { tau }
import /src/body { Launch }
import ./scenes {
  branch, captor, find, heavy_sun_planet, heavy_sun_moon, parent, run, story, heavy_sun_mass,
  heavy_sun_with, tiny_world,
}

test "a capture is announced once, after one whole period" {
  speed = each(1.0, -1.0, 0.3, 1.35)
  period = tau / (2.0 - speed * speed).pow(1.5)
  var system = heavy_sun_with([tiny_world(1, 1.0, 0.0, 0.0, speed)])
  run(edit system, period * 0.9999)
  expect story(edit system).is_empty()
  expect parent(system, 1) == 0 and captor(system, 1) is none

  run(edit system, period * 0.01)
  expect story(edit system) == ["1 captured_by 0"] and captor(system, 1) == 0
  run(edit system, period * 3.0)
  expect story(edit system).is_empty()
}

test "the tree shows how far a circuit has got" {
  var system = heavy_sun_with([heavy_sun_planet()])
  run(edit system, tau / 4.0)
  expect branch(system, 1).circuit.is_near(0.25, 0.005) and branch(system, 0).circuit == 0.0
}

test "a settled system is quiet, until a visitor's moon has gone around" {
  var system = heavy_sun_with([heavy_sun_planet(), heavy_sun_moon(1, 0.02)])
  system.settle()
  expect system.add(heavy_sun_moon(1, 0.01)) == 3
  run(edit system, 7.0)
  expect story(edit system) == ["3 captured_by 1"]
}

test "a double planet that's settled is quiet, whichever twin was thrown first" {
  // The fast twin alone would leave the sun.
  slow = tiny_world(1_000_000, 0.9995, 0.0, 0.0, 0.293)
  fast = tiny_world(1_000_000, 1.0005, 0.0, 0.0, 1.707)
  var system = heavy_sun_with(if each(true, false) { [slow, fast] } else { [fast, slow] })
  expect parent(system, 1) == 0 and parent(system, 2) == 1
  system.settle()
  run(edit system, 7.0)
  expect story(edit system).is_empty()
}

test "a planet that's settled is quiet, even if its second sun was thrown after it" {
  var system = heavy_sun_with([
    tiny_world(1, 6.5, 0.0, 0.0, 1.284),
    tiny_world(heavy_sun_mass, 1.0, 0.0, 0.0, 1.414),
  ])
  expect parent(system, 1) == 0
  system.settle()
  run(edit system, 90.0)
  expect story(edit system).is_empty()
}

test "a world that's bound for less than a circuit isn't captured" {
  var system = heavy_sun_with([heavy_sun_planet(), heavy_sun_moon(1, 0.06)])
  expect parent(system, 2) == 1
  run(edit system, 3.0)
  expect parent(system, 2) == 0 and story(edit system).is_empty()
}

test "a circuit starts again when the parent changes" {
  var system = heavy_sun_with([heavy_sun_planet(), heavy_sun_moon(1, 0.01)])
  run(edit system, 0.18)
  expect branch(system, 2).circuit > 0.85

  // A slightly heavier body swallows the planet, and takes its place.
  planet = find(system, 1)
  _ = system.add(Launch {
    ..heavy_sun_planet(),
    mass: 1_000_001,
    position: planet.position,
    velocity: planet.velocity,
  })

  expect story(edit system) == ["1 merged_into 3"]
  expect parent(system, 2) == 3 and branch(system, 2).circuit == 0.0
  run(edit system, 0.07)
  expect story(edit system).is_empty()
  run(edit system, 0.03)
  expect story(edit system) == ["2 captured_by 3"]
}

test "a circuit goes on when other bodies come and go" {
  var system = heavy_sun_with([tiny_world(1, 1.0, 0.0, 0.0, 1.0)])
  run(edit system, 6.0)
  _ = system.add(tiny_world(50, 9.0, 0.0, 0.0, 0.3))
  _ = system.add(tiny_world(50, 0.0, 0.0, 0.0, 0.0))
  run(edit system, 0.4)
  expect story(edit system) == ["3 merged_into 0", "1 captured_by 0"]
}

test "a body that swallows a planet inherits its moons, with no new capture" {
  var system = heavy_sun_with([heavy_sun_planet(), heavy_sun_moon(1, 0.01)])
  system.settle()
  _ = system.add(Launch { ..heavy_sun_planet(), mass: 1_000_001 })
  run(edit system, 1.0)
  expect story(edit system) == ["1 merged_into 3"] and captor(system, 2) == 3
}

test "a moon that outgrows its planet takes its place, with no new capture" {
  var system = heavy_sun_with([heavy_sun_planet(), heavy_sun_moon(600_000, 0.01)])
  system.settle()
  _ = system.add(heavy_sun_moon(600_000, 0.01))
  expect story(edit system) == ["3 merged_into 2"]
  expect captor(system, 1) == 2 and captor(system, 2) == 0
  run(edit system, 0.1)
  expect story(edit system).is_empty()
}
