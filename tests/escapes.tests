import vectors { vec3 }
import /moons { System }
import /src/body { Body, Launch }
import ./scenes {
  captor, expect_timed_story, find, heavy_sun_planet, small_world, light_sun_with, heavy_sun_moon,
  parent, run, standing, story, heavy_sun_with, worded, tiny_world,
}

// Changes a body's velocity, by hitting it with a pebble of mass 1.
fn kick(edit system: System, id: Int, vx: F64, vy: F64) {
  body = find(system, id)
  velocity = body.velocity + vec3(vx, vy, 0.0).scale(F64(body.mass + 1))
  pebble =
    system.add(Launch { ..tiny_world(1, 0.0, 0.0, 0.0, 0.0), position: body.position, velocity })
  expect story(edit system) == ["{pebble} merged_into {id}"]
}

test "a moon that's knocked loose escapes once it's clear, and the sun captures it a year later" {
  var system = heavy_sun_with([heavy_sun_planet(), heavy_sun_moon(1, 0.01, -1.0)])
  system.settle()
  kick(edit system, 2, 0.0, -0.15)
  run(edit system, 0.04)
  expect story(edit system).is_empty() and parent(system, 2) == 0 and captor(system, 2) == 1
  run(edit system, 0.04)
  expect story(edit system) == ["2 escaped_from 1"] and captor(system, 2) is none
  run(edit system, 8.0)
  expect story(edit system) == ["2 captured_by 0"]
}

test "a comet that's unbound only while it swings past a planet doesn't escape" {
  // It passes over the pole, so it leaves with the energy that it came with.
  comet = Launch { ..tiny_world(1, 0.0, 0.0, 0.8, 1.0), position: vec3(0.95, 0.0, 0.003) }
  var system = heavy_sun_with([heavy_sun_planet(), comet])
  system.settle()
  var was_unbound = false
  for _ in 0..1000 {
    run(edit system, 0.0005)
    if parent(system, 2) is none { was_unbound = true }
  }

  expect was_unbound and parent(system, 2) == 0 and story(edit system).is_empty()
}

test "a planet that's held for a while by another hasn't left the sun" {
  var system = heavy_sun_with([tiny_world(1, 1.06, 0.0, 0.0, 1.129)])
  system.settle()
  _ = system.add(heavy_sun_planet())
  expect parent(system, 1) == 2 and captor(system, 1) == 0
  run(edit system, 5.0)
  expect parent(system, 1) == 0 and story(edit system).is_empty()
}

test "a moon that's stolen escapes before it's captured, even if it stays near" {
  var system =
    heavy_sun_with([tiny_world(1000, 1.0, 0.0, 0.0, 1.0), tiny_world(1, 1.005, 0.0, 0.0, 1.0)])
  system.settle()
  expect captor(system, 2) == 1

  // The thief is put just beside the moon, at the speed that makes a tight circle of its orbit.
  _ = system.add(tiny_world(100_000, 1.0051, 0.0, 0.0, 2.0))
  run(edit system, 0.0007)
  expect story(edit system) == ["2 escaped_from 1", "2 captured_by 3"]
}

test "a world that's thrown too hard leaves once, when it's past the outermost planet" {
  var system = heavy_sun_with([tiny_world(1, 0.0, -10.0, 0.316, 0.0)])
  system.settle()
  _ = system.add(tiny_world(1, 1.0, 0.0, 0.0, 2.0))
  while story(edit system) != ["2 left_system_of 0"] {
    expect system.time() < 10.0
    run(edit system, 0.1)
  }

  expect 10.0 < find(system, 2).position.length() < 10.5
  run(edit system, 1000.0)
  expect story(edit system).is_empty()
}

test "a world that's still on its way in hasn't left" {
  var system = heavy_sun_with([tiny_world(1, -50.0, 1.0, 2.0, 0.0)])
  run(edit system, 24.0)
  expect story(edit system).is_empty()
  run(edit system, 3.0)
  expect story(edit system) == ["1 left_system_of 0"]
}

test "a planet that's flung out escapes, and then leaves with its moon" {
  var system = heavy_sun_with([heavy_sun_planet(), heavy_sun_moon(1, 0.002)])
  system.settle()
  kick(edit system, 1, 0.0, 0.8)
  kick(edit system, 2, 0.0, 0.8)
  _ = system.take_events()
  run(edit system, 3.0)
  expect story(edit system) == ["1 escaped_from 0", "1 left_system_of 0"]
  expect parent(system, 2) == 1
}

test "it's the passing star that leaves, even if it's heavier than the sun" {
  var system = heavy_sun_with([tiny_world(1, 1.0, 0.0, 0.0, 1.0)])
  system.settle()
  _ = system.add(tiny_world(5_000_000_000, -100.0, 30.0, 5.0, 0.0))
  run(edit system, 50.0)
  expect story(edit system) == ["2 left_system_of 0"]
}

test "whatever swallows the sun takes its place" {
  var system = heavy_sun_with([
    tiny_world(5_000_000_000, 0.0, 0.0, 0.0, 0.0),
    tiny_world(1, 1.0, 0.0, 0.0, 9.0),
  ])
  run(edit system, 1.0)
  expect story(edit system) == ["0 merged_into 1", "2 left_system_of 1"]
}

test "a moon that left with its planet doesn't leave again when it comes loose" {
  var system =
    heavy_sun_with([tiny_world(1_000_000, 1.0, 0.0, 0.0, 3.0), tiny_world(1, 1.01, 0.0, 0.0, 3.3)])
  run(edit system, 2.0)
  expect story(edit system) == ["2 captured_by 1", "1 left_system_of 0"]
  kick(edit system, 2, 0.0, 2.0)
  run(edit system, 20.0)
  expect story(edit system) == ["2 escaped_from 1"] and parent(system, 2) is none
}

test "a world that has left doesn't leave again because a rogue planet held it for a moment" {
  var system = heavy_sun_with([tiny_world(1, 1.0, 0.0, 0.0, 3.0)])
  run(edit system, 2.0)
  expect story(edit system) == ["1 left_system_of 0"]

  Body { position, velocity, .. } = find(system, 1)
  _ = system.add(tiny_world(1_000_000, position.x + 0.1, position.y, velocity.x, velocity.y))
  expect parent(system, 1) == 2
  kick(edit system, 1, 0.0, 1.0)
  run(edit system, 20.0)
  expect story(edit system) == ["2 left_system_of 0"]
}

test "a world that's held for a moment by a planet that has left still gets its own goodbye" {
  var system = heavy_sun_with([tiny_world(1_000_000, 1.0, 0.0, 0.0, 3.0)])
  run(edit system, 2.0)
  expect story(edit system) == ["1 left_system_of 0"]

  Body { position, velocity, .. } = find(system, 1)
  _ = system.add(tiny_world(1, position.x + 0.1, position.y, velocity.x, velocity.y))
  expect parent(system, 2) == 1 and not standing(system.report(2)).has_left
  kick(edit system, 2, 0.0, 1.0)
  run(edit system, 20.0)
  expect story(edit system) == ["2 left_system_of 0"]
}

test "a world that has left and come back can leave again" {
  var system = heavy_sun_with([tiny_world(1, 1.0, 0.0, 0.0, 2.0)])
  run(edit system, 2.0)
  expect story(edit system) == ["1 left_system_of 0"]

  velocity = find(system, 1).velocity
  kick(edit system, 1, -velocity.x, -velocity.y)
  expect parent(system, 1) == 0
  kick(edit system, 1, velocity.x, velocity.y)

  // It has to double its distance from where it came loose this time.
  distance = find(system, 1).position.length()
  while story(edit system) != ["1 left_system_of 0"] {
    expect system.time() < 10.0
    run(edit system, 0.01)
  }

  expect 2.0 < find(system, 1).position.length() / distance < 2.1
}

test "a loose moon has to get clear all over again of what swallows its captor" {
  var system = heavy_sun_with([heavy_sun_planet(), heavy_sun_moon(1, 0.01)])
  system.settle()
  kick(edit system, 2, 3.0, 0.0)

  // The merger leaves the new captor 0.028 from the moon, which was 0.01 from the old one.
  _ = system.add(Launch { ..tiny_world(9_000_000, 0.98, 0.0, 0.0, 1.0), radius: 0.021 })
  expect story(edit system) == ["1 merged_into 4"]
  run(edit system, 0.008)
  expect story(edit system).is_empty() and captor(system, 2) == 4
  run(edit system, 0.003)
  expect story(edit system) == ["2 escaped_from 4"]
}

test "a world that's on its way in hasn't left just because the sun now orbits a distant star" {
  var system = heavy_sun_with([tiny_world(1, -5.0, 1.0, 2.0, 0.0)])
  _ = system.add(tiny_world(2_000_000_000, 100.0, 0.0, 0.0, 0.17))
  run(edit system, 1.0)
  expect parent(system, 0) == 2 and story(edit system).is_empty()
  run(edit system, 200.0)
  expect story(edit system) == ["1 left_system_of 0"]
}

// Body 2 has no parent while it passes a planet with a tenth of the sun's mass.
fn past_a_heavy_planet() -> System {
  heavy = Launch { ..small_world(100_000, 1.0, 0.0, 0.0, 1.0), radius: 0.001 }
  light_sun_with([heavy, small_world(1, 0.2, -0.2, 2.38, 1.17)])
}

test "a world that's loose for a moment near a heavy planet neither escapes nor leaves" {
  var system = past_a_heavy_planet()
  system.settle()
  run(edit system, 0.5)
  loose = standing(system.report(2))
  expect loose.parent is none and loose.captor == 0 and not loose.has_left

  run(edit system, 0.1)
  orbit = standing(system.report(2)).orbit else panic("it has no orbit")
  expect parent(system, 2) == 0
  expect orbit.nearest.is_near(0.2, 0.01) and orbit.farthest.is_near(0.99, 0.01)
  run(edit system, 2.4)
  expect story(edit system).is_empty()
}

test "a world that's loose for a moment before it's captured doesn't leave" {
  var system = past_a_heavy_planet()
  run(edit system, 3.0)
  expect_timed_story(edit system, [("2 captured_by 0", 2.63)])
}

// Body 2 set out at about this speed, and has fallen past a giant planet and around the sun.
fn after_long_comet(speed: F64) -> System {
  var system = light_sun_with([
    small_world(1000, 0.0, -5.0, 0.447, 0.0),
    small_world(1, 20.0, 0.0, -speed, 0.07),
  ])
  system.settle()
  run(edit system, 100.0)
  system
}

test "a long comet doesn't escape as it rounds the sun" {
  var system = after_long_comet(0.307)
  expect story(edit system).is_empty() and parent(system, 2) == 0 and captor(system, 2) == 0
}

test "a long comet that's a little faster does get away" {
  var system = after_long_comet(0.308)
  events = system.take_events()
  expect worded(events) == ["2 escaped_from 0", "2 left_system_of 0"]
  expect events[0].time.is_near(47.3, 0.05)

  // Out there, a step takes 0.16.
  expect 51.7 <= events[1].time <= 51.7 + 0.16
}

test "one distant planet holds up a goodbye" {
  var system = light_sun_with([small_world(3, 1.0, 0.0, 0.0, 1.0)])
  system.settle()
  system.put_down(1, vec3(1000.0, 0.0, 0.0), vec3(0.0, 0.0316, 0.0))
  _ = system.add(small_world(3, 1.0, 0.0, 0.0, 2.0))
  run(edit system, 800.0)
  events = system.take_events()
  expect worded(events) == ["2 left_system_of 0"] and events[0].time.is_near(720.6, 0.05)
}

test "a new moon of a planet that has left hasn't left itself" {
  var system = light_sun_with([small_world(1000, 1.0, 0.0, 0.0, 2.0)])
  run(edit system, 5.0)
  expect_timed_story(edit system, [("1 left_system_of 0", 1.03)])

  Body { position, velocity, .. } = find(system, 1)
  _ = system.add(small_world(1, position.x + 0.01, position.y, velocity.x, velocity.y + 0.316))
  run(edit system, 5.0)
  expect_timed_story(edit system, [("2 captured_by 1", 5.2)])
  moon = standing(system.report(2))
  expect standing(system.report(1)).has_left and moon.parent == 1 and not moon.has_left
}
