import math { tau }
import random
import vectors { vec3 }
import /moons { System }
import /src/body { Body, Launch }
import ./scenes {
  drop_on, find, small_world, km, light_sun_with, real_sun_gravity, real_sun_with, run, story,
  heavy_sun_mass, heavy_sun_with, tiny_world,
}

fn ball(mass: Int, radius: F64, x: F64, vx: F64) -> Launch {
  Launch { ..tiny_world(mass, x, 0.0, vx, 0.0), radius }
}

test "a world that's dropped falls into the sun when it should" {
  var system = heavy_sun_with([tiny_world(1, 1.0, 0.0, 0.0, 0.0)])
  run(edit system, 2.0)
  [event] = system.take_events() else panic("expected one event")
  expect event.body == 1 and event.what == :merged_into and event.other == 0
  expect event.time.is_near(1.11055, 1e-4)  // This is the time of free fall to the sun's surface.
  expect system.bodies().map(body => body.mass) == [heavy_sun_mass + 1]
  expect system.take_events().is_empty()
}

test "a merger keeps momentum, volume and the center of mass" {
  var system = System(1e-30, Launch { ..ball(1, 3.0, 0.0, 8.0), makeup: :loose })
  _ = system.add(ball(3, 4.0, 4.0, -4.0))
  expect story(edit system) == ["0 merged_into 1"]

  merged = find(system, 1)
  expect merged.mass == 4 and merged.makeup == :solid
  expect merged.position == vec3(3.0, 0.0, 0.0) and merged.velocity == vec3(-1.0, 0.0, 0.0)
  expect merged.radius.powi(3).is_near(91.0, 1e-9)
}

test "of two equal masses, the older survives" {
  var system = heavy_sun_with([ball(5, 0.1, 1.0, 0.0), ball(5, 0.1, 1.1, 0.0)])
  expect story(edit system) == ["2 merged_into 1"]
}

test "the heavier keeps its own age, whether it's the older or the younger" {
  (mass, survivor, age) = each((1, 1, 5.0), (1001, 2, 0.0))
  var system = light_sun_with([small_world(1000, 1.0, 0.0, 0.0, 1.0)])
  run(edit system, 5.0)
  drop_on(edit system, 1, mass)
  expect system.bodies().map(body => body.id) == [0, survivor]
  expect find(system, survivor).age.is_near(age, 1e-12)
}

test "a merger that makes a body touch another goes on to merge that too" {
  var system = System(1e-30, ball(100, 1.0, 0.0, 0.0))
  _ = system.add(ball(1, 0.1, -1.2, 0.0))
  expect story(edit system).is_empty()
  _ = system.add(ball(2, 1.0, 0.5, 0.0))
  expect story(edit system) == ["2 merged_into 0", "1 merged_into 0"]
}

test "no throw is fast enough to pass through a world, and a near miss is a miss" {
  speed = each(1e2, 1e6, 1e20)
  miss = each(0.0, 0.5, 0.999, 1.001)
  var system = System(1e-30, ball(10, 0.5, 0.0, 0.0))
  _ = system.add(Launch { ..tiny_world(1, -1000.0, miss, speed, 0.0), radius: 0.5 })
  run(edit system, 2000.0 / speed)
  expect system.bodies().size == if miss < 1.0 { 1 } else { 2 }
}

test "specks too small for a double to place still merge" {
  var system = System(1.0, ball(1, 1e-30, 1e6, 0.0))
  _ = system.add(ball(1, 1e-30, 1e6 + 1.0, 0.0))
  run(edit system, 1.0)
  expect story(edit system) == ["1 merged_into 0"]
}

// Two specks that are 1 apart, at that distance from the origin. The heavier's pull is 1.
fn specks(from_origin: F64, heavy_mass: Int, vx: F64, vy: F64) -> System {
  heavy = Launch { ..tiny_world(heavy_mass, from_origin, from_origin, 0.0, 0.0), radius: 1e-30 }
  var system = System(1.0 / F64(heavy_mass), heavy)
  _ = system.add(Launch { ..tiny_world(1, from_origin + 1.0, from_origin, vx, vy), radius: 1e-30 })
  system
}

fn distance_of_pair(system: System) -> F64 {
  (find(system, 0).position - find(system, 1).position).length()
}

fn energy_of_pair(system: System) -> F64 {
  speed = (find(system, 0).velocity - find(system, 1).velocity).length()
  speed * speed / 2.0 - 1.0 / distance_of_pair(system)
}

test "specks merge if they come too close to follow, and otherwise part with the same energy" {
  (from_origin, heavy_mass, first_to_merge) = each(
    (0.0, 1_000_000_000_000_000_000, 11),
    (0.0, 1_000_000_000, 11),
    (1e-3, 1_000_000_000, 8),
    (1.0, 1_000_000_000, 7),
    (100.0, 1_000_000_000, 6),
  )

  // They miss by 10 to the minus this.
  digits = each(2..20)
  var system = specks(from_origin, heavy_mass, 0.0, (2.0 * 0.1.powi(digits)).sqrt())
  before = energy_of_pair(system)
  run(edit system, 2.2)
  if digits >= first_to_merge {
    expect story(edit system) == ["1 merged_into 0"]
  } else {
    expect energy_of_pair(system).is_near(before, 0.02)
  }
}

test "no close pass of two specks makes energy from nowhere" (seed: u32) {
  var rng = random.new(seed)
  from_origin = 10.0.pow(rng.float() * 16.0 - 12.0)
  inward = rng.float() * 3.0
  var system =
    specks(from_origin, 1_000_000_000_000_000_000, -inward, 0.1.pow(1.0 + rng.float() * 7.0))
  before = energy_of_pair(system)
  while system.bodies().size == 2 and distance_of_pair(system) > 0.5 { _ = system.advance(1e9, 10) }
  while system.bodies().size == 2 and distance_of_pair(system) < 0.5 { _ = system.advance(1e9, 10) }

  // An orbit with almost no energy is judged by that of the fall.
  expect system.bodies().size == 1
    or energy_of_pair(system).is_near(before, 0.05 * max(before.abs(), 1.0))
}

test "a speck that's thrown at exactly escape speed gets away" {
  var system = specks(each(0.0, 1.0, 1e6), 1_000_000_000_000_000_000, 1.0, 1.0)
  run(edit system, 1000.0)
  expect system.bodies().size == 2
}

test "a pebble that's thrown away from Pluto at escape speed doesn't crash into it" {
  pluto = 13_030
  var system =
    real_sun_with([Launch { ..tiny_world(pluto, 39.5, 0.0, 0.0, 1.0), radius: 1188.0 * km }])
  system.settle()
  run(edit system, each(0.0, 300.0))

  Body { position, velocity, .. } = find(system, 1)
  speed = (real_sun_gravity * F64(pluto + 1) / (2500.0 * km)).sqrt()
  _ = system.add(Launch {
    ..ball(1, 50.0 * km, 0.0, 0.0),
    position: position + vec3(2500.0 * km, 0.0, 0.0),
    velocity: velocity + vec3(speed, speed, 0.0),
  })

  run(edit system, 0.01)
  expect story(edit system).is_empty()
}

test "two worlds merge just when their paths touch, wherever and whenever they meet" (seed: u32) {
  // The planet's pull is 1. It goes around a distant sun for a while, and then meets a pebble.
  var rng = random.new(seed), system = System(1e-9, ball(1_000_000_000_000_000_000, 1.0, 0.0, 0.0))
  far = 10.0.pow(6.0 + 3.0 * rng.float())
  pace = (1e9 / far).sqrt()
  _ = system.add(Launch { ..tiny_world(1_000_000_000, far, 0.0, 0.0, pace), radius: 0.5 })
  run(edit system, rng.float() * 3.0 * tau * far / pace)

  // The speed is within a tenth of that of escape, and is often almost exactly that.
  speed = 2.0.sqrt() * (1.0 + (2.0 * rng.float() - 1.0) * 0.1.powi(rng.between(1, 12)))
  angle = tau * rng.float()
  Body { position, velocity, .. } = find(system, 1)
  _ = system.add(Launch {
    ..tiny_world(1, 0.0, 0.0, 0.0, 0.0),
    position: position + vec3(1.0, 0.0, 0.0),
    velocity: velocity + vec3(angle.cos(), angle.sin(), 0.0).scale(speed),
  })

  // This is long enough to fall in, and too short to go out and come back.
  run(edit system, 2.0)
  spin_squared = (speed * angle.sin()).powi(2)
  closest = spin_squared / (1.0 + (1.0 + (speed * speed - 2.0) * spin_squared).sqrt())
  if closest > 0.501 or angle.cos() > 0.0 {
    expect system.bodies().size == 3
  } else if closest < 0.499 {
    expect system.bodies().size == 2
  }
}

test "specks that a double can hardly tell apart merge, however fast they pass" {
  (gap, expected) = each((0.9e-7, 1), (1.1e-7, 2))
  var system = System(1.0, ball(1, 1e-30, 1e6, 0.0))
  _ = system.add(ball(1, 1e-30, 1e6 + gap, 1e9))
  expect system.bodies().size == expected
}

test "a pair that doubles can follow stays apart, however far out it is" {
  // One has a wide orbit early in a show, and the other a tight one late in a show.
  (wait, speed) = each((0.0, 1.414212), (1e9, 1.0))
  var system = System(1e-18, ball(1_000_000_000_000_000_000, 1e-30, 1e9, 0.0))
  run(edit system, wait)
  _ = system.add(Launch { ..tiny_world(1, 1e9 + 1.0, 0.0, 0.0, speed), radius: 1e-30 })
  run(edit system, 10.0)
  expect system.bodies().size == 2
}
