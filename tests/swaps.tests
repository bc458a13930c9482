import math { tau }
import random
import /moons { System }
import /src/body { Body, Launch }
import ./scenes {
  captor, circling, drop_on, expect_timed_story, find, small_world, heavy_sun_gravity,
  light_sun_with, parent, run, story, heavy_sun_mass, heavy_sun_with,
}
import ./newton { lumped }

// Expects these to be both the parents and the captors of bodies 0, 1 and so on.
fn expect_captors(system: System, captors: [Int?]) {
  expect List.filled_by(captors.size, id => parent(system, id)) == captors
  expect List.filled_by(captors.size, id => captor(system, id)) == captors
}

test "twin suns swap places and back, and only the pebbles' crashes are told" {
  var system = light_sun_with([
    Launch { ..small_world(1_000_000, 0.2, 0.0, 0.0, 3.162), radius: 0.005 },
    small_world(1, 2.1, 0.0, 0.0, 2.581),
    small_world(1, -0.03, 0.0, 0.0, -5.774),
  ])

  system.settle()
  drop_on(edit system, 1, 1)
  expect_captors(system, [1, none, 1, 0])
  run(edit system, 15.0)
  expect story(edit system) == ["4 merged_into 1"]

  // Of equal suns, the older counts as the heavier.
  drop_on(edit system, 0, 1)
  expect_captors(system, [none, 0, 0, 0])
  run(edit system, 15.0)
  expect story(edit system) == ["5 merged_into 0"]
}

fn twin_planets() -> System {
  light_sun_with([
    small_world(1000, 1.0, 0.0, 0.0, 0.776),
    small_world(1000, 1.01, 0.0, 0.0, 1.223),
  ])
}

test "twin planets swap places, and only the pebble's crash is told" {
  var system = twin_planets()
  system.settle()
  drop_on(edit system, 2, 1)
  expect_captors(system, [none, 2, 0])
  run(edit system, 10.0)
  expect story(edit system) == ["3 merged_into 2"]
}

test "twins that nothing has captured have no places to swap" {
  var system = twin_planets()
  drop_on(edit system, 2, 1)
  run(edit system, 10.0)
  expect_timed_story(edit system, [
    ("3 merged_into 2", 0.0),
    ("1 captured_by 2", 0.14),
    ("2 captured_by 0", 6.34),
  ])
}

// A satellite on a circular orbit, which starts in any direction.
fn satellite(edit rng: random.Rng, center: Body, distance: F64, mass: Int, radius: F64) -> Launch {
  circling(center, heavy_sun_gravity, distance, mass, radius, angle: tau * rng.float())
}

test "pebbles on either twin of a steady system bring no story but their own" (seed: u32) {
  var rng = random.new(seed), system = heavy_sun_with([])
  (mass, gap) = if rng.chance(0.5) { (heavy_sun_mass, 10.0) } else { (1_000_000, 0.01) }
  first = if mass == heavy_sun_mass {
    0
  } else {
    system.add(satellite(edit rng, find(system, 0), 10.0, mass, gap / 500.0))
  }

  second = system.add(
    satellite(edit rng, find(system, first), gap, mass + rng.between(-2, 2), gap / 500.0)
  )

  // Each twin may have a satellite of its own, and up to three go around both.
  for twin in [first, second] {
    if rng.chance(0.5) {
      _ = system.add(satellite(edit rng, find(system, twin), 0.15 * gap, 1, gap / 500.0))
    }
  }

  pair = lumped([find(system, first), find(system, second)])
  for i in 0..rng.between(0, 3) {
    _ = system.add(satellite(edit rng, pair, F64(6 + 3 * i) * gap, 1, gap / 500.0))
  }

  system.settle()
  period = tau * (gap.powi(3) / (heavy_sun_gravity * F64(pair.mass))).sqrt()
  for _ in 0..4 {
    twin = find(system, if rng.chance(0.5) { first } else { second })
    (radii, what) = if rng.chance(0.5) { (0.5, "merged_into") } else { (2.5, "torn_into_ring_of") }

    pebble = satellite(edit rng, twin, radii * twin.radius, rng.between(1, 4), gap / 1e4)
    id = system.add(Launch { ..pebble, makeup: :loose })
    run(edit system, 1.5 * period * rng.float())
    expect story(edit system) == ["{id} {what} {twin.id}"]

    // Nor is there a story still to come.
    expect system.tree().all(branch => branch.captor_row == branch.parent_row)
  }
}

test "a twin that outgrows the other and swallows it at the same moment takes its place" {
  var system = twin_planets()
  system.settle()

  // The pebble only touches body 2, but swells it until it touches body 1.
  _ = system.add(Launch { ..small_world(1, 1.0195, 0.0, 0.0, 1.223), radius: 0.0101 })
  expect captor(system, 2) == 0
  run(edit system, 10.0)
  expect story(edit system) == ["3 merged_into 2", "1 merged_into 2"]
}

test "a twin that outgrows the other while it's loose is just freed" {
  var system = twin_planets()
  system.settle()

  // This knocks body 2 out of the sun's hold too.
  _ = system.add(small_world(100, 1.01, 0.0, 0.0, 9.0))
  expect story(edit system) == ["3 merged_into 2"]
  expect captor(system, 2) is none and captor(system, 1) == 0
}

test "a moon that outgrows both its planet and the sun captures both, and is freed" {
  var system = light_sun_with([
    small_world(999_999, 1.0, 0.0, 0.0, 1.0),
    small_world(999_998, 1.6, 0.0, 0.0, 1.5),
  ])
  system.settle()
  expect_captors(system, [none, 0, 1])
  drop_on(edit system, 2, 3)
  expect story(edit system) == ["3 merged_into 2"] and parent(system, 1) == 0
  expect List.filled_by(3, id => captor(system, id)) == [2, 2, none]
}

test "a pebble on any of three equal suns brings no story but its own" {
  var system = light_sun_with([
    Launch { ..small_world(1_000_000, 0.95, 0.0, 0.0, -0.504), radius: 0.005 },
    Launch { ..small_world(1_000_000, 1.05, 0.0, 0.0, 3.968), radius: 0.005 },
    small_world(1, 6.667, 0.0, 0.0, 1.862),
  ])

  system.settle()
  sun = each(0..3)
  drop_on(edit system, sun, 1)
  captors: List<List<Int?>> = [[none, 0, 1, 0], [1, none, 1, 1], [2, 2, none, 2]]
  expect_captors(system, captors[sun])
  run(edit system, 60.0)
  expect story(edit system) == ["4 merged_into {sun}"]
}

// Adds this many equal suns in nested pairs, which have the given center of mass and fit in about
// this gap. Any sun or pair may have a planet.
fn nest(edit rng: random.Rng, edit launches: List<Launch>, center: Body, suns: Int, gap: F64) {
  Body { position, velocity, radius, .. } = center
  if rng.chance(0.3) {
    launches.push(
      satellite(edit rng, Body { ..center, mass: suns * heavy_sun_mass }, 5.0 * gap, 1, radius)
    )
  }

  if suns == 1 {
    launches.push(Launch { mass: heavy_sun_mass, radius, makeup: :solid, position, velocity })
    return
  }

  // This is the orbit of one side around the other, which they share out by their masses.
  first = rng.between(1, suns - 1)
  apart = satellite(
    edit rng,
    Body { ..center, mass: first * heavy_sun_mass },
    gap,
    (suns - first) * heavy_sun_mass,
    radius,
  )
  for (count, lever) in [(first, first - suns), (suns - first, first)] {
    share = F64(lever) / F64(suns)
    side = Body {
      ..center,
      position: position.mix(apart.position, share),
      velocity: velocity.mix(apart.velocity, share),
    }

    nest(edit rng, edit launches, side, count, gap / 40.0)
  }
}

test "pebbles on equal suns in nested pairs bring no story but their own" (seed: u32) {
  var rng = random.new(seed), launches = List<Launch>()
  nest(edit rng, edit launches, find(heavy_sun_with([]), 0), rng.between(3, 6), 1e6)

  // The order of the throws decides which sun counts as the heavier.
  rng.shuffle(edit launches)
  launches.sort_by(launch => -launch.mass)
  var system = System(heavy_sun_gravity, launches[0])
  for launch in launches[1..] { _ = system.add(launch) }
  system.settle()
  expect system.tree().count(branch => branch.captor_row is none) == 1

  for pebble in launches.size..launches.size + 6 {
    sun = rng.below(launches.count(launch => launch.mass == heavy_sun_mass))
    drop_on(edit system, sun, rng.between(1, 2))
    _ = system.advance(1e20, rng.between(1, 600))
    expect story(edit system) == ["{pebble} merged_into {sun}"]

    // Nor is there a story still to come.
    expect system.tree().all(branch => branch.captor_row == branch.parent_row)
  }
}
