import /moons { System }
import /src/body { Launch }
import ./scenes {
  branch, captor, circling, day, expect_timed_story, find, small_world, km, light_sun_with,
  light_sun_loose_moon, parent, light_sun_planet, real_sun_gravity, real_sun_with, run, story,
  tiny_world,
}

test "taking out a rock in a tight orbit gives the show its speed back" {
  var system = real_sun_with([])
  _ = system.add(circling(find(system, 0), real_sun_gravity, 1.0, 5_972_000, 6371.0 * km))
  _ = system.add(circling(find(system, 1), real_sun_gravity, 384_400.0 * km, 73_460, 1737.0 * km))
  system.settle()
  _ = system.add(circling(find(system, 1), real_sun_gravity, 8000.0 * km, 70, 170.0 * km))
  expect system.advance(day, 2000) == :out_of_steps

  expect system.remove(3) == 70 and system.mass() == 1_988_476_045_460
  expect system.advance(100.0 * day, 2000) == :arrived
}

test "an orphaned moon is freed with no event, and has to go around the sun to be captured" {
  var system =
    light_sun_with([small_world(1000, 1.0, 0.0, 0.0, 1.0), small_world(1, 1.01, 0.0, 0.0, 0.684)])
  system.settle()
  moon = find(system, 2)
  expect captor(system, 2) == 1

  expect system.remove(1) == 1000 and system.mass() == 1_000_001
  expect story(edit system).is_empty() and find(system, 2) == moon
  expect parent(system, 2) == 0 and captor(system, 2) is none and branch(system, 2).circuit == 0.0
  run(edit system, 10.0)
  expect_timed_story(edit system, [("2 captured_by 0", 3.38)])
}

test "a bystander keeps its place and its circuit" {
  var system =
    light_sun_with([small_world(3, 1.0, 0.0, 0.0, 1.0), small_world(3, -5.0, 0.0, 0.0, -0.447)])
  run(edit system, 3.0)
  bystander = find(system, 1)
  expect system.remove(2) == 3
  expect find(system, 1) == bystander and branch(system, 1).circuit.is_near(0.48, 0.005)
  run(edit system, 4.0)
  expect_timed_story(edit system, [("1 captured_by 0", 6.28)])
}

// Body 2 has just been torn into a ring of body 1, and the dome hasn't taken that event.
fn ringed_planet() -> System {
  light_sun_with([light_sun_planet(), light_sun_loose_moon(1.003, 1.58)])
}

test "the sun and any id that isn't listed are refused, which changes nothing" {
  var system = ringed_planet()
  run(edit system, each(0.0, 0.123))
  before = system.duplicate()
  expect system.remove(each(2, 3, -1, Int.min_value(), Int.max_value())) fails :not_listed
  expect system.remove(0) fails :is_the_sun
  expect system == before
}

test "a body goes with its rings, and leaves its events behind and its id unused" {
  var system = ringed_planet()
  expect system.remove(1) == 1008
  expect system.remove(1) fails :not_listed
  expect story(edit system) == ["2 torn_into_ring_of 1"]

  expect system.add(small_world(2_000_000, 0.0, 0.0, 0.0, 0.0)) == 3
  expect story(edit system) == ["0 merged_into 3"]
  expect system.remove(3) fails :is_the_sun
  expect system.remove(0) fails :not_listed
}

test "a star that outweighs the sun can be taken out, and the sun still can't" {
  var system = light_sun_with([small_world(2_000_000, 1.0, 0.0, 0.0, 1.7)])
  system.settle()
  expect captor(system, 0) == 1
  expect system.remove(0) fails :is_the_sun
  expect system.remove(1) == 2_000_000
  run(edit system, 10.0)
  expect story(edit system).is_empty() and captor(system, 0) is none
}

test "mass that was taken out doesn't count toward the limit" {
  var system = System(1e-6, Launch { ..tiny_world(1 << 62, 0.0, 0.0, 0.0, 0.0), radius: 0.005 })
  heavy = small_world((1 << 62) - 1, 1.0, 0.0, 0.0, 0.0)
  expect system.add(heavy) == 1
  expect system.add(small_world(1, 2.0, 0.0, 0.0, 0.0)) fails :too_much_mass
  expect system.remove(1) == heavy.mass
  expect system.add(heavy) == 2
}

test "a goodbye that was waiting for the outermost planet comes as soon as that's taken out" {
  var system = light_sun_with([small_world(1, 0.0, -10.0, 0.316, 0.0)])
  system.settle()
  _ = system.add(small_world(1, 1.0, 0.0, 0.0, 2.0))
  run(edit system, 3.0)
  expect story(edit system).is_empty()
  _ = system.remove(1)
  expect_timed_story(edit system, [("2 left_system_of 0", 3.0)])
}

test "bodies that have touched since the last step merge at a removal, unless it's of one of them" {
  (id, expected) = each((3, "2 merged_into 1"), (2, ""))
  var system = light_sun_with([
    small_world(5, 1.0, 0.0, 0.0, 1.0),
    small_world(2, 1.000201, 0.0, -1.0, 1.0),
    small_world(2, -3.0, 0.0, 0.0, -0.577),
  ])

  run(edit system, 2e-6)
  expect story(edit system).is_empty()
  expect system.remove(id) == 2 and system.mass() == 1_000_007
  expect story(edit system).join(",") == expected
}
