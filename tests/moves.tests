import math { tau }
import random
import vectors { vec3 }
import /moons { System }
import /src/body { Body, Launch }
import ./scenes {
  branch, captor, expect_orbit, expect_timed, expect_timed_story, find, small_world, in_globe,
  in_ring, light_sun_with, light_sun_loose_moon, parent, light_sun_planet, run, standing, story,
  worded, tiny_world,
}

fn put(edit system: System, id: Int, x: F64, y: F64, vx: F64, vy: F64) {
  system.put_down(id, vec3(x, y, 0.0), vec3(vx, vy, 0.0))
}

test "a world that was thrown too hard gets a second go" {
  var system = light_sun_with([small_world(3, 1.0, 0.0, 0.0, 2.0)])
  expect parent(system, 1) is none
  put(edit system, 1, 2.0, 0.0, 0.0, 0.707)
  expect story(edit system).is_empty() and system.mass() == 1_000_003
  expect parent(system, 1) == 0 and captor(system, 1) is none
  expect_orbit(standing(system.report(1)), 2.0, 2.0, 17.76, 0.005)

  // Out here, a step takes 0.05.
  run(edit system, 20.0)
  events = system.take_events()
  expect worded(events) == ["1 captured_by 0"] and 17.76 <= events[0].time <= 17.76 + 0.05
  expect system.add(small_world(3, 5.0, 0.0, 0.0, 0.4)) == 2
}

test "a planet's rings come along, and its waiting events stay" {
  var system = light_sun_with([light_sun_planet(), light_sun_loose_moon(1.003, 1.58)])
  system.settle()
  run(edit system, 1.0)
  (sun, ringed) = (find(system, 0), find(system, 1))
  expect ringed.mass == 1008 and ringed.age.is_near(1.0, 1e-12) and ringed.rings.size == 1

  (position, velocity) = (vec3(0.0, -2.0, 0.0), vec3(0.707, 0.0, 0.0))
  system.put_down(1, position, velocity)
  expect system.bodies() == [sun, Body { ..ringed, position, velocity }] and system.time() == 1.0
  expect captor(system, 1) == 0 and system.report(2).fate == in_ring(1, 2, 0.0)
  expect_orbit(standing(system.report(1)), 1.99, 2.0, 17.67, 0.005)

  run(edit system, 40.0)
  expect_timed_story(edit system, [("2 torn_into_ring_of 1", 0.0)])
}

fn planet_and_moon() -> System {
  light_sun_with([small_world(1000, 1.0, 0.0, 0.0, 1.0), small_world(1, 1.01, 0.0, 0.0, 0.684)])
}

test "a moon stays behind, and keeps its captor until it escapes" {
  var system = planet_and_moon()
  system.settle()
  moon = find(system, 2)
  put(edit system, 1, -2.0, 0.0, 0.0, -0.707)
  expect find(system, 2) == moon and parent(system, 2) == 0 and captor(system, 2) == 1

  run(edit system, 5.0)
  expect_timed_story(edit system, [("2 escaped_from 1", 3.38), ("2 captured_by 0", 3.38)])
}

test "a world that's put down on another merges with it at once" {
  var system = light_sun_with([
    small_world(1000, 1.0, 0.0, 0.0, 1.0),
    small_world(3000, -2.0, 0.0, 0.0, -0.707),
  ])
  put(edit system, 2, 1.0, 0.0, 0.0, 0.8)
  expect story(edit system) == ["1 merged_into 2"] and find(system, 2).mass == 4000
  expect (find(system, 2).velocity - vec3(0.0, 0.85, 0.0)).length() < 1e-15
  expect system.report(1).fate == in_globe(2, 0.0)
}

test "a loose world that's put down too near a planet is torn apart at once" {
  var system = light_sun_with([light_sun_planet(), light_sun_loose_moon(-2.0, -0.707)])
  put(edit system, 2, 1.003, 0.0, 0.0, 1.58)
  expect story(edit system) == ["2 torn_into_ring_of 1"]
  [ring] = find(system, 1).rings else panic("there should be one ring")
  expect ring.inner_radius.is_near(0.0026, 5e-5) and ring.outer_radius.is_near(0.0034, 5e-5)
  expect put(edit system, 2, -2.0, 0.0, 0.0, -0.707) fails :not_listed
}

// Body 1 has had its goodbye, and the time is 2.
fn after_a_goodbye() -> System {
  var system = light_sun_with([small_world(3, 1.0, 0.0, 0.0, 2.0)])
  run(edit system, 2.0)
  expect_timed_story(edit system, [("1 left_system_of 0", 1.03)])
  system
}

test "a world that has left is fetched back, and its forecast comes true" {
  var system = after_a_goodbye()
  put(edit system, 1, 1.0, 0.0, 0.0, 1.0)
  world = standing(system.report(1))
  expect world.parent == 0 and not world.has_left
  expect_orbit(world, 1.0, 1.0, 6.28, 0.005)

  forecast = system.forecast(1, 10.0, 1_000_000)
  expect_timed(forecast.story, [("1 captured_by 0", 8.28)])
  run(edit system, 10.0)
  expect system.take_events() == forecast.story and system.report(1) == forecast.report
}

test "a move is refused for its id, then its position, then its velocity, and changes nothing" {
  var system = light_sun_with([small_world(3, 1.0, 0.0, 0.0, 1.0)])
  run(edit system, 1.0)
  var before = system.duplicate()
  (bad, endless) = (each(F64.nan(), 2e30, -2e30, F64.infinity()), F64.infinity())
  for id in [2, -1, Int.min_value(), Int.max_value()] {
    expect put(edit system, id, bad, 0.0, endless, 0.0) fails :not_listed
  }

  expect put(edit system, 0, bad, 0.0, endless, 0.0) fails :is_the_sun
  expect put(edit system, 1, bad, 0.0, endless, 0.0) fails :bad_position
  expect put(edit system, 1, 2.0, 0.0, bad, 0.0) fails :bad_velocity
  expect system == before

  run(edit system, 10.0)
  run(edit before, 10.0)
  expect system == before
}

test "a world that's put down on the sun and swallows it can't be moved again" {
  var system = light_sun_with([small_world(2_000_000, 1.0, 0.0, 0.0, 1.7)])
  put(edit system, 1, 0.0, 0.0, 0.0, 0.0)
  expect story(edit system) == ["0 merged_into 1"]
  expect put(edit system, 1, 1.0, 0.0, 0.0, 0.0) fails :is_the_sun
  expect put(edit system, 0, 1.0, 0.0, 0.0, 0.0) fails :not_listed
}

test "a world that's dragged around the sun still has to make a circuit of its own" {
  var system = light_sun_with([small_world(3, 1.0, 0.0, 0.0, 1.0)])
  frame = each(0.0, 0.001, 0.1)
  for turn in 1..=100 {
    run(edit system, frame)
    angle = F64(turn) * tau / 25.0
    put(edit system, 1, angle.cos(), angle.sin(), -angle.sin(), angle.cos())
  }

  let_go_at = system.time()
  run(edit system, 7.0)
  expect_timed_story(edit system, [("1 captured_by 0", let_go_at + tau)])
}

test "a planet that's dragged around a moon doesn't capture it" {
  var system = planet_and_moon()
  for turn in 1..=100 {
    angle = F64(turn) * tau / 25.0
    put(edit system, 1, 1.01 - 0.01 * angle.cos(), 0.01 * angle.sin(), 0.0, 1.0)
    expect parent(system, 2) == 1 and branch(system, 2).circuit == 0.0
  }

  expect story(edit system).is_empty()
}

test "a move starts the world's own circuit again, but not a bystander's" {
  var system =
    light_sun_with([small_world(3, 1.0, 0.0, 0.0, 1.0), small_world(3, -1.0, 0.0, 0.0, -1.0)])
  run(edit system, 6.0)
  Body { position, velocity, .. } = find(system, 2)
  system.put_down(2, position, velocity)
  run(edit system, 7.0)
  expect_timed_story(edit system, [("1 captured_by 0", tau), ("2 captured_by 0", 6.0 + tau)])
}

test "a drag leads to just what one move to the same place does" {
  // The planet is too fast to be bound, so it's loose from the sun, and its moon is loose from it.
  var dragged = planet_and_moon()
  dragged.settle()
  var once = dragged.duplicate()
  for frame in 1..=90 { put(edit dragged, 1, 1.0 + F64(frame) / 10.0, 0.0, 0.0, 2.0) }
  put(edit once, 1, 10.0, 0.0, 0.0, 2.0)
  expect dragged == once and story(edit dragged).is_empty()

  run(edit dragged, 9.0)
  expect story(edit dragged)
    == ["2 escaped_from 1", "2 captured_by 0", "1 escaped_from 0", "1 left_system_of 0"]
}

test "a world that's on its way in hasn't left just because the star that the sun orbits is moved" {
  var system = light_sun_with([
    small_world(2_000_000, 10.0, 0.0, 0.0, 0.0),
    small_world(1, 10.0, 5.0, 0.0, -9.0),
  ])
  put(edit system, 1, -10.0, 0.0, 0.0, 0.0)
  expect parent(system, 0) == 1 and parent(system, 2) is none and story(edit system).is_empty()
}

test "a world that has left gets a second goodbye, whether or not it was put down bound first" {
  var system = after_a_goodbye()
  if each(true, false) { put(edit system, 1, 1.0, 0.0, 0.0, 1.0) }
  put(edit system, 1, 1.0, 0.0, 0.0, 2.0)
  expect not standing(system.report(1)).has_left
  run(edit system, 2.0)
  expect story(edit system) == ["1 left_system_of 0"]
}

test "a world that's flung too fast again hasn't left while it passes the sun" {
  var system = after_a_goodbye()
  put(edit system, 1, 3.0, 0.5, -2.0, 0.0)
  run(edit system, 1.3)
  expect find(system, 1).position.length().is_near(0.42, 0.005)
  expect not standing(system.report(1)).has_left

  forecast = system.forecast(1, 5.0, 1_000_000)
  expect_timed(forecast.story, [("1 left_system_of 0", 3.64)])
  run(edit system, 5.0)
  expect system.take_events() == forecast.story and system.report(1) == forecast.report
}

test "a world that's fetched back has the future of a new throw, wherever it's put down" (
  seed: u32,
) {
  var rng = random.new(seed)
  var system =
    light_sun_with([small_world(3, 1.0, 0.0, 0.0, 2.0), small_world(1000, -1.0, 0.0, 0.0, -2.0)])
  run(edit system, 2.0)
  expect story(edit system).sorted() == ["1 left_system_of 0", "2 left_system_of 0"]

  // It lands near the sun, or near a planet that has left too, and may or may not be bound there.
  (host, size) = if rng.chance(0.5) { (find(system, 0), 1.0) } else { (find(system, 2), 0.05) }
  position = host.position + vec3(rng.normal(), rng.normal(), 0.5).scale(size)
  velocity = host.velocity + vec3(rng.normal(), rng.normal(), 0.0).scale(2.0 * size)
  var other = system.duplicate()
  _ = other.remove(1)
  twin = other.add(Launch { ..small_world(3, 0.0, 0.0, 0.0, 0.0), position, velocity })
  system.put_down(1, position, velocity)
  for duration in [0.0, 0.5, 10.0] {
    (moved, thrown) = (system.forecast(1, duration, 5000), other.forecast(twin, duration, 5000))
    expect moved.report == thrown.report
    expect moved.story.map(event => (event.time, event.what, event.other))
      == thrown.story.map(event => (event.time, event.what, event.other))
  }
}

test "the moon of a planet that's fetched back has still left" {
  var system =
    light_sun_with([small_world(1000, 1.0, 0.0, 0.0, 2.0), small_world(1, 1.01, 0.0, 0.0, 2.316)])
  system.settle()
  run(edit system, 2.0)
  expect story(edit system) == ["1 left_system_of 0"]
  expect standing(system.report(1)).has_left and standing(system.report(2)).has_left

  put(edit system, 1, 1.0, 0.0, 0.0, 2.0)
  expect not standing(system.report(1)).has_left and standing(system.report(2)).has_left
  run(edit system, 4.0)
  expect_timed_story(edit system, [("1 left_system_of 0", 3.03)])
}

test "a moon that's put down on a world and outgrows its planet takes its place quietly" {
  var system = light_sun_with([
    light_sun_planet(),
    small_world(600, 1.01, 0.0, 0.0, 1.4),
    small_world(500, -3.0, 0.0, 0.0, -0.577),
  ])

  system.settle()
  put(edit system, 3, 1.01, 0.0, 0.0, 1.4)
  expect story(edit system) == ["3 merged_into 2"]
  expect captor(system, 1) == 2 and captor(system, 2) == 0
}

test "a moon that left with its planet, and is flung again by itself, has to escape from it first" {
  var system =
    light_sun_with([small_world(1000, 1.0, 0.0, 0.0, 2.0), small_world(1, 1.01, 0.0, 0.0, 2.316)])
  system.settle()
  run(edit system, 20.0)
  expect story(edit system) == ["1 left_system_of 0"]
  expect standing(system.report(1)).has_left and standing(system.report(2)).has_left

  put(edit system, 2, 1.0, 0.0, 0.0, -2.0)
  moon = standing(system.report(2))
  expect moon.parent is none and moon.captor == 1 and not moon.has_left
  run(edit system, 40.0)
  expect_timed_story(edit system, [("2 escaped_from 1", 31.13), ("2 left_system_of 0", 31.13)])
}

test "the younger speck's age decides whether one that's put down beside it merges" {
  (first, second) =
    (tiny_world(1, -500.0, 0.0, 0.0, -0.0447), tiny_world(2, 500.0, 0.0, 0.0, 0.0447))
  (are_both_old, expected) = each((true, "1 merged_into 2"), (false, ""))
  var system = light_sun_with(if are_both_old { [first, second] } else { [first] })
  run(edit system, 1000.0)
  if not are_both_old { _ = system.add(second) }

  // This is just the speed of escape.
  Body { position, velocity, .. } = find(system, 2)
  put(edit system, 1, position.x + 4e-6, position.y, velocity.x + 1.5.sqrt(), velocity.y)
  expect story(edit system).join(",") == expected
  run(edit system, 1.0)
  expect story(edit system).is_empty()
}
