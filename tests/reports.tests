import /moons { System }
import /src/body { Launch }
import /src/ledger { Report }
import ./scenes {
  drop_on, expect_orbit, find, small_world, in_globe, in_ring, light_sun_with, light_sun_loose_moon,
  light_sun_planet, run, standing, taken_out, unlisted_since,
}

test "a lone planet has a year before it has any event, and the sun has none" {
  system = light_sun_with([small_world(3, 1.0, 0.0, 0.0, 1.2)])
  expect system.report(0).thrown_mass == 1_000_000 and system.report(1).thrown_mass == 3
  world = standing(system.report(1))
  expect world.parent == 0 and world.captor is none and not world.has_left
  expect_orbit(world, 1.0, 2.571, 14.993, tolerance: 0.001)

  sun = standing(system.report(0))
  expect sun.parent is none and sun.captor is none and sun.orbit is none and not sun.has_left
}

test "a planet of two suns has a steady year" {
  twin = Launch { ..small_world(1_000_000, 0.2, 0.0, 0.0, 3.162), radius: 0.005 }
  var system = light_sun_with([twin, small_world(1, 2.1, 0.0, 0.0, 2.581)])
  system.settle()
  expect_orbit(standing(system.report(1)), 0.2, 0.2, 0.397, tolerance: 0.0005)
  for _ in 0..=140 {
    world = standing(system.report(2))
    expect world.parent == 0
    expect_orbit(world, 2.0, 2.0, 12.57, tolerance: 0.01)
    run(edit system, 0.1)
  }
}

test "a report changes only when the tree does" {
  var system = light_sun_with([light_sun_planet(), small_world(1, 1.01, 0.0, 0.0, 0.684)])
  before = system.report(2)
  run(edit system, 1e-4)  // This is less than a step.
  expect system.report(2) == before
}

test "a world goes into a globe, a ring, another globe, and out" {
  var system = light_sun_with([light_sun_planet(), light_sun_loose_moon(1.02, 1.115)])
  drop_on(edit system, 2, 1)
  expect system.report(3).fate == in_globe(2, since: 0.0)

  run(edit system, 1.0)
  torn = unlisted_since(system.report(2))
  expect torn.is_near(0.115, 0.001)
  expect system.report(2) == Report { thrown_mass: 8, fate: in_ring(1, 2, since: torn) }
  expect system.report(3) == Report { thrown_mass: 1, fate: in_ring(1, 2, since: 0.0) }
  expect find(system, 1).rings.map(ring => (ring.moon, ring.mass)) == [(2, 9)]

  drop_on(edit system, 1, 2000)
  times = [(1, 1.0), (2, torn), (3, 0.0)]
  for (id, since) in times { expect system.report(id).fate == in_globe(4, since) }

  run(edit system, 1.0)
  expect system.remove(4) == 3009 and system.report(4).fate == taken_out(since: 2.0)
  for (id, since) in times { expect system.report(id).fate == taken_out(since) }
}

test "a ring's worlds fall into the globe only when the planet grows over all of it" {
  var system = light_sun_with([light_sun_planet(), light_sun_loose_moon(1.003, 1.58)])
  drop_on(edit system, 1, 1, radius: 0.003)
  expect find(system, 1).rings[0].inner_radius == find(system, 1).radius
  expect system.report(2).fate == in_ring(1, 2, since: 0.0)

  drop_on(edit system, 1, 1, radius: 0.003)
  expect system.report(2).fate == in_globe(1, since: 0.0)
  expect system.report(1).thrown_mass == 1000 and find(system, 1).mass == 1010
}

test "a ring's worlds are taken out with their planet, between two steps too" {
  var system = light_sun_with([light_sun_planet(), light_sun_loose_moon(1.003, 1.58)])
  run(edit system, 0.123)
  _ = system.remove(1)
  expect system.report(1).fate == taken_out(since: 0.123)
  expect system.report(2).fate == taken_out(since: 0.0)
}

test "the sun has a report after it's swallowed" {
  var system = light_sun_with([])
  drop_on(edit system, 0, 2_000_000)
  expect system.report(0) == Report { thrown_mass: 1_000_000, fate: in_globe(1, since: 0.0) }
}

test "a world is found at the end of the longest trail that the masses allow" {
  var system = System(1e-6, small_world(1, 0.0, 0.0, 0.0, 0.0))
  for id in 0..61 { drop_on(edit system, id, system.mass() + 1) }
  drop_on(edit system, 61, 1 << 62)
  expect system.mass() == Int.max_value()
  for id in 0..62 { expect system.report(id).fate == in_globe(62, since: 0.0) }
}

test "a report is refused for an id that was never given out" {
  var system = light_sun_with([small_world(3, 1.0, 0.0, 0.0, 1.2)])
  expect system.report(each(2, -1, Int.min_value(), Int.max_value())) fails :never_given_out
  expect system.add(small_world(0, 2.0, 0.0, 0.0, 0.0)) fails :bad_mass
  expect system.add(small_world(Int.max_value(), 2.0, 0.0, 0.0, 0.0)) fails :too_much_mass
  expect system.report(2) fails :never_given_out
}
