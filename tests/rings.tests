import random
import vectors { vec3 }
import /moons { System }
import /src/body { Body, Launch }
import /src/rings { Ring }
import ./scenes {
  circling, drop_on, expect_timed_story, find, small_world, in_globe, in_ring, light_sun_gravity,
  light_sun_with, light_sun_planet, run, story, tiny_world,
}

// The planet's radius and pull are 1, and its moons are as dense as it is, so Roche's limit is
// 2.44.
const planet_mass = 1_000_000

fn lone_planet() -> System {
  System(light_sun_gravity, Launch { ..tiny_world(planet_mass, 0.0, 0.0, 0.0, 0.0), radius: 1.0 })
}

fn planet_with(moon: Launch) -> System {
  var system = lone_planet()
  _ = system.add(moon)
  system
}

// A loose moon at the far end of its orbit.
fn moon(farthest: F64, closest: F64) -> Launch {
  speed = (2.0 * closest / (farthest * (farthest + closest))).sqrt()
  Launch { ..tiny_world(1, farthest, 0.0, 0.0, speed), radius: 0.01, makeup: :loose }
}

// A loose body on a circular orbit of a body of the system.
fn loose_satellite(system: System, id: Int, distance: F64, mass: Int, radius: F64) -> Launch {
  Launch { ..circling(find(system, id), light_sun_gravity, distance, mass, radius), makeup: :loose }
}

// Leaves out the events that are about the tree.
fn impacts(edit system: System) -> List<Text> {
  story(edit system).filter(line => line.contains("into"))
}

test "what becomes of a loose moon depends on how near it comes" {
  (closest, expected) = each(
    (2.45, ""),
    (2.43, "1 torn_into_ring_of 0"),
    (1.02, "1 torn_into_ring_of 0"),
    (0.99, "1 merged_into 0"),
  )
  var system = planet_with(moon(10.0, closest))
  run(edit system, 200.0)
  expect impacts(edit system).join(",") == expected
  expect system.bodies().sum(body => body.mass) == planet_mass + 1
}

test "a solid moon stays whole" {
  var system = planet_with(Launch { ..moon(10.0, 1.5), makeup: :solid })
  run(edit system, 200.0)
  expect impacts(edit system).is_empty()
}

test "a loose world that only flies past stays whole" {
  var system = planet_with(Launch { ..moon(1.5, 1.5), velocity: vec3(0.0, 1.2, 0.0) })
  run(edit system, 200.0)
  expect impacts(edit system).is_empty()
}

test "loose twins don't tear each other" {
  twin = Launch { ..tiny_world(5, 0.0, 0.0, 0.0, 0.0), radius: 1.0, makeup: :loose }
  var system = System(1.0, twin)
  _ = system.add(Launch { ..twin, position: vec3(2.2, 0.0, 0.0), velocity: vec3(0.0, 2.13, 0.0) })
  run(edit system, 20.0)
  expect impacts(edit system).is_empty()
}

test "a ring has its moon's mass, and lies in the plane of its orbit" {
  flat = moon(6.0, 1.5)
  var system = planet_with(Launch { ..flat, velocity: vec3(0.0, 0.0, flat.velocity.y) })
  run(edit system, 50.0)
  planet = find(system, 0)
  [ring] = planet.rings else panic("expected one ring")
  expect ring.moon == 1 and ring.mass == 1 and planet.mass - planet.ring_mass == planet_mass
  expect ring.inner_radius.is_near(1.49, 1e-4) and ring.outer_radius.is_near(2.41, 1e-4)
  expect (ring.normal - vec3(0.0, -1.0, 0.0)).length() < 1e-9
  expect (planet.velocity.z * F64(planet.mass)).is_near(flat.velocity.y, 1e-9)
}

test "a planet that grows swallows the rings that it reaches" {
  var system = planet_with(moon(1.2, 1.2))
  _ = system.add(moon(1.26, 1.26))
  _ = system.add(moon(2.0, 2.0))
  _ = system.add(Launch { ..tiny_world(10, 0.0, 0.0, 0.0, 0.0), radius: 1.0 })
  planet = find(system, 0)
  expect planet.rings.map(ring => ring.moon) == [2, 3]
  expect planet.rings[0].inner_radius == planet.radius
  expect planet.mass == planet_mass + 13 and planet.mass - planet.ring_mass == planet_mass + 11
}

test "a planet that keeps growing lists just the rings that it hasn't covered, oldest first" (
  seed: u32,
) {
  var rng = random.new(seed), system = lone_planet(), made = List<Ring>()
  for _ in 0..60 {
    radius = find(system, 0).radius
    if rng.chance(0.7) {
      id = system.add(
        loose_satellite(
          system,
          0,
          radius * (1.1 + 0.5 * rng.float()),
          rng.between(1, 9),
          0.02 * radius,
        )
      )
      made.push(find(system, 0).rings.last() else panic("it wasn't torn"))
      expect made.last()?.moon == id
    } else {
      drop_on(edit system, 0, 1, radius * (0.1 + rng.float()))
    }

    planet = find(system, 0)
    left = made.filter(ring => ring.outer_radius > planet.radius)
    expect planet.rings
      == left.map(ring => Ring { ..ring, inner_radius: max(ring.inner_radius, planet.radius) })
    expect planet.ring_mass == left.sum(ring => ring.mass)
    expect planet.least_outer_radius
      == (left.map(ring => ring.outer_radius).min() else F64.infinity())
    for ring in made {
      fate = if left.has(ring) { in_ring(0, ring.moon, 0.0) } else { in_globe(0, 0.0) }
      expect system.report(ring.moon).fate == fate
    }
  }
}

test "a ringed planet that's swallowed takes its rings with it" {
  var system = planet_with(moon(2.0, 2.0))
  _ = system.add(tiny_world(2 * planet_mass, 0.5, 0.0, 0.0, 0.0))
  expect impacts(edit system) == ["1 torn_into_ring_of 0", "0 merged_into 2"]
  expect find(system, 2).mass == 3 * planet_mass + 1 and find(system, 2).ring_mass == 0
}

test "a ring reaches no farther than Roche's limit, plus its moon's radius" {
  // A circular orbit of the same angular momentum would have a radius of 3.33.
  var system = planet_with(moon(10.0, 2.0))
  run(edit system, 100.0)
  [ring] = find(system, 0).rings else panic("expected one ring")
  expect ring.inner_radius.is_near(1.99, 1e-4) and ring.outer_radius.is_near(2.45, 1e-9)
}

test "a planet's rings don't widen its Roche limit" {
  var system = lone_planet()
  _ = system.add(loose_satellite(system, 0, 1.9, 700_000, 0.8))
  expect impacts(edit system) == ["1 torn_into_ring_of 0"]

  // With the ring's mass, the limit would be 2.91.
  (distance, expected) = each((2.45, ""), (2.43, "2 torn_into_ring_of 0"))
  _ = system.add(loose_satellite(system, 0, distance, 1, 0.01))
  expect impacts(edit system).join(",") == expected
}

// Body 0 is a loose globe of mass 1000 and radius 0.1, with a ring of mass 700.
fn ringed_moon() -> System {
  var system = System(light_sun_gravity, Launch {
    ..tiny_world(1000, 0.0, 0.0, 0.0, 0.0),
    radius: 0.1,
    makeup: :loose,
  })

  _ = system.add(loose_satellite(system, 0, 0.2, 700, 0.09))
  expect impacts(edit system) == ["1 torn_into_ring_of 0"]
  system
}

test "a moon's rings don't help to hold it together" {
  var system = ringed_moon()

  // With the ring's mass, the limit would be 2.04.
  (distance, expected) = each((2.45, ""), (2.43, "0 torn_into_ring_of 2"))
  _ = system.add(loose_satellite(system, 0, distance, planet_mass, 1.0))
  expect impacts(edit system).join(",") == expected
}

test "a torn moon's own rings become part of the ring that it makes" {
  var system = ringed_moon()
  _ = system.add(loose_satellite(system, 0, 1.5, planet_mass, 1.0))
  planet = find(system, 2)
  expect planet.rings.map(ring => (ring.moon, ring.mass)) == [(0, 1700)]
  expect planet.mass == planet_mass + 1700 and planet.mass - planet.ring_mass == planet_mass
}

test "a body that only outweighs a moon with its rings can still tear it" {
  var system = ringed_moon()
  _ = system.add(loose_satellite(system, 0, 1.0, 1200, 0.5))
  expect impacts(edit system) == ["2 torn_into_ring_of 0"]
}

test "a moon that weighs as much as its planet, with its rings, stays whole" {
  (mass, expected) = each((1700, ""), (1701, "1 torn_into_ring_of 0"))
  var system =
    System(light_sun_gravity, Launch { ..tiny_world(mass, 0.0, 0.0, 0.0, 0.0), radius: 0.1 })

  // Once it has its ring, it's at 5 from the planet, and will fall to 0.25. Roche's limit is 0.29.
  _ = system.add(Launch {
    ..tiny_world(1000, 4.918, 0.0, 0.0, -0.0299),
    radius: 0.1,
    makeup: :loose,
  })

  _ = system.add(loose_satellite(system, 1, 0.2, 700, 0.09))
  expect impacts(edit system) == ["2 torn_into_ring_of 1"]
  run(edit system, 300.0)
  expect impacts(edit system).join(",") == expected
}

fn wide_planet() -> Launch {
  Launch { ..small_world(1000, 1.0, 0.0, 0.0, 1.0), radius: 0.005 }
}

// Roche's limit for this moon is 0.12 from `wide_planet`, and 1.22 from the light sun.
fn wide_moon(x: F64, vy: F64) -> Launch {
  Launch { ..small_world(1, x, 0.0, 0.0, vy), radius: 0.005, makeup: :loose }
}

fn expect_ring(system: System, id: Int, inner_radius: F64, outer_radius: F64) {
  [ring] = find(system, id).rings else panic("expected one ring")
  expect ring.inner_radius.is_near(inner_radius, 5e-4)
  expect ring.outer_radius.is_near(outer_radius, 5e-4)
}

test "a planet's loose moon is its ring, even inside the sun's Roche limit" {
  var system = light_sun_with([wide_planet()])
  goal = wide_moon(1.02, 1.224)
  is_thrown = each(true, false)
  _ = system.add(if is_thrown { goal } else { wide_moon(3.0, 0.577) })
  if not is_thrown { system.put_down(2, goal.position, goal.velocity) }
  expect story(edit system) == ["2 torn_into_ring_of 1"]
  expect_ring(system, 1, 0.015, 0.025)
}

test "the sun doesn't tear a loose moon that's falling into its planet" {
  var system = light_sun_with([wide_planet(), wide_moon(1.02, 1.0)])
  run(edit system, 1.0)
  expect_timed_story(edit system, [("2 merged_into 1", 0.08)])
}

test "the sun tears a loose world that's far enough from the planet" {
  var system = light_sun_with([wide_planet(), wide_moon(1.2, 0.913)])
  expect story(edit system) == ["2 torn_into_ring_of 0"]
  expect_ring(system, 0, 1.195, 1.205)
}

// Body 0 is at rest at the origin, and body 1 at (3, 0), with a globe of an eighth of its mass. So
// their tides are equal at (2, 0).
fn rivals() -> System {
  var system = System(light_sun_gravity, tiny_world(8_000_000, 0.0, 0.0, 0.0, 0.0))
  _ = system.add(tiny_world(1_000_000, 3.0, 0.0, 0.0, 0.0))
  system
}

// Either of the `rivals` alone would tear this.
fn between_rivals(x: F64) -> Launch {
  Launch { ..tiny_world(1, x, 0.0, 0.0, 1.0), radius: 0.01, makeup: :loose }
}

test "of two equal tides, the heavier body's tears the moon" {
  (x, expected) = each((2.0, "2 torn_into_ring_of 0"), (2.000001, "2 torn_into_ring_of 1"))
  var system = rivals()
  _ = system.add(between_rivals(x))
  expect impacts(edit system) == [expected]
}

test "a planet's rings don't add to its tide" {
  var system = rivals()
  for side in [1.0, -1.0] {
    ring = tiny_world(100_000, 3.0 + 0.001 * side, 0.0, 0.0, 30.0 * side)
    _ = system.add(Launch { ..ring, radius: 3e-4, makeup: :loose })
  }

  _ = system.add(between_rivals(1.99))
  expect impacts(edit system)
    == ["2 torn_into_ring_of 1", "3 torn_into_ring_of 1", "4 torn_into_ring_of 0"]
}

test "only a neighbor with more mass keeps a planet from tearing a moon" {
  // The neighbor has the stronger tide, but passes too fast to tear the moon itself.
  (mass, expected) = each((1, "2 torn_into_ring_of 0"), (2, ""))
  var system = planet_with(tiny_world(mass, 2.015, 0.0, 0.0, -0.7))
  _ = system.add(moon(2.0, 2.0))
  expect impacts(edit system).join(",") == expected
}

test "a breakup shifts the ring's owner to the center of mass, even onto another body" {
  rubble = Launch { ..small_world(100_000, 1.1, 0.0, 0.0, 1.0), radius: 0.25, makeup: :loose }
  var system = light_sun_with([small_world(3, 0.1, 0.0, 0.0, 3.162), rubble])
  expect story(edit system) == ["2 torn_into_ring_of 0", "1 merged_into 0"]
  expect find(system, 0).position.x.is_near(0.1, 1e-12)
}

test "a ring that's covered among many stays in the globe, until the planet itself is torn" {
  var system = light_sun_with([Launch { ..light_sun_planet(), makeup: :loose }])
  for i in 0..16 {
    distance = 0.002 + 0.0002 * F64(i)
    Body { position, velocity, .. } = find(system, 1)
    rubble = tiny_world(1, position.x + distance, 0.0, 0.0, velocity.y + (0.001 / distance).sqrt())
    _ = system.add(Launch { ..rubble, radius: 0.0003, makeup: :loose })
  }

  expect find(system, 1).rings.map(ring => ring.moon) == List.filled_by(16, i => i + 2)
  drop_on(edit system, 1, 1, radius: 0.0023)
  left = find(system, 1).rings
  expect left.map(ring => ring.moon) == List.filled_by(15, i => i + 3)
  expect system.report(2).fate == in_globe(1, since: 0.0)

  system.put_down(1, vec3(2.0, 0.0, 0.0), vec3(0.0, 0.707, 0.0))
  expect find(system, 1).rings == left and system.report(2).fate == in_globe(1, since: 0.0)

  _ = system.take_events()
  _ = system.add(Launch { ..small_world(100_000, 2.02, 0.0, 0.0, 2.957), radius: 0.005 })
  expect story(edit system) == ["1 torn_into_ring_of 19"]
  [ring] = find(system, 19).rings else panic("expected one ring")
  expect ring.mass == 1017
  expect ring.inner_radius.is_near(0.0176, 5e-5) and ring.outer_radius.is_near(0.0224, 5e-5)
  for id in 1..=18 { expect system.report(id).fate == in_ring(19, 1, since: 0.0) }
}
