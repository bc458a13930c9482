import /moons { Forecast, System }
import /src/body { Body, Launch }
import ./scenes {
  drop_on, expect_timed, find, small_world, in_globe, in_ring, light_sun_with, light_sun_loose_moon,
  parent, light_sun_planet, run, standing, story, worded, tiny_world,
}

fn forecast(system: System, id: Int, duration: F64) -> Forecast {
  told = system.forecast(id, duration, 1_000_000)
  expect told.progress == :arrived and told.time == system.time() + duration
  told
}

test "a lone planet's capture is foretold, and the show stays as it was" {
  var system = light_sun_with([small_world(3, 1.0, 0.0, 0.0, 1.2)])
  expect forecast(system, 1, 10.0).story.is_empty()

  later = forecast(system, 1, 20.0)
  expect_timed(later.story, [("1 captured_by 0", 14.99)])
  expect standing(later.report).captor == 0

  short = system.forecast(1, 20.0, 10)
  expect short.progress == :out_of_steps and short.time.is_near(0.16, 0.005)
  expect system.time() == 0.0 and story(edit system).is_empty()
}

test "a moon shares its planet's goodbye" {
  var system =
    light_sun_with([small_world(1000, 1.0, 0.0, 0.0, 2.0), small_world(1, 1.01, 0.0, 0.0, 1.684)])
  system.settle()
  now = standing(system.report(1))
  expect now.parent is none and now.orbit is none and not now.has_left

  for id in 0..=2 {
    told = forecast(system, id, 5.0)
    expect_timed(told.story, [("1 left_system_of 0", 1.02)])
    expect standing(told.report).has_left == (id != 0)
  }

  moon = standing(forecast(system, 2, 5.0).report)
  expect moon.parent == 1 and moon.captor == 1
  expect moon.orbit is some(orbit) and orbit.period.is_near(0.2, 0.005)
}

test "a moon's moon shares the goodbye too, and a bystander doesn't" {
  var system = light_sun_with([
    tiny_world(10_000, 1.0, 0.0, 0.0, 2.0),
    tiny_world(1000, 1.03, 0.0, 0.0, 1.4),
    tiny_world(1, 1.032, 0.0, 0.0, 0.7),
    tiny_world(1, -1.0, 0.0, 0.0, -1.0),
  ])
  system.settle()
  expect parent(system, 3) == 2
  expect worded(forecast(system, 3, 2.0).story) == ["1 left_system_of 0"]
  expect forecast(system, 4, 2.0).story.is_empty()
}

test "a goodbye goes by the tree at its own moment, and not at the end" {
  // The moon falls straight onto its planet, but only after they have left.
  moon = tiny_world(1, 100.04, 0.0, 0.0, 1000.0)
  system =
    light_sun_with([Launch { ..tiny_world(1000, 100.0, 0.0, 0.0, 1000.0), radius: 0.001 }, moon])
  expect worded(forecast(system, 2, 1.0).story) == ["1 left_system_of 0", "2 merged_into 1"]
}

test "a world that has been swallowed doesn't share its holder's goodbye" {
  var system = light_sun_with([small_world(1000, 1.0, 0.0, 0.0, 2.0)])
  drop_on(edit system, 1, 1)
  expect forecast(system, 2, 5.0).story.is_empty()
}

test "a world that's swallowed twice is followed into the sun" {
  system = light_sun_with([
    Launch { ..tiny_world(1000, 1.0, 0.0, 0.0, 0.0), radius: 0.001 },
    small_world(1, 1.01, 0.0, 0.0, 0.0),
    small_world(3, -1.5, 0.0, 0.0, -0.816),
  ])
  told = forecast(system, 2, 15.0)
  expect_timed(told.story, [("2 merged_into 1", 0.035), ("1 merged_into 0", 1.11)])
  expect told.report.fate == in_globe(0, since: told.story[0].time)
  expect told.story[0].time.is_near(0.035, 0.001)

  capture = ("3 captured_by 0", 11.54)
  expect_timed(forecast(system, 0, 15.0).story, [("1 merged_into 0", 1.11), capture])
  expect_timed(forecast(system, 3, 15.0).story, [capture])
}

test "a world that's already gone can be forecast, without the events that are waiting" {
  var system = light_sun_with([light_sun_planet(), light_sun_loose_moon(1.02, 1.115)])
  drop_on(edit system, 2, 1)
  told = forecast(system, 3, 1.0)
  expect_timed(told.story, [("2 torn_into_ring_of 1", 0.115)])
  expect told.report.fate == in_ring(1, 2, since: 0.0)

  run(edit system, 1.0)
  drop_on(edit system, 1, 2000)
  run(edit system, 1.0)
  _ = system.remove(4)
  after = forecast(system, 3, 1.0)
  expect after.story.is_empty() and after.report == system.report(3)
}

test "a ring's story has the merger that covers it, and none before or after" {
  // They land either one by one, or all at one moment, as the planet grows out to the next.
  (second, third, moments) = each((0.012, 0.016, 3), (0.0065, 0.007, 1))
  var system = light_sun_with([light_sun_planet(), light_sun_loose_moon(1.003, 1.58)])
  center = find(system, 1)
  for (x, y) in [(0.006, 0.0), (-second, 0.0), (0.0, third)] {
    falling = tiny_world(1, center.position.x + x, y, 0.0, center.velocity.y)
    _ = system.add(Launch { ..falling, radius: 0.003 })
  }

  mergers = forecast(system, 1, 0.2).story
  expect worded(mergers) == ["3 merged_into 1", "4 merged_into 1", "5 merged_into 1"]
  expect Set.of(mergers.map(event => event.time.bits())).size == moments

  told = forecast(system, 2, 0.2)
  expect told.story == [mergers[1]] and told.report.fate == in_globe(1, since: 0.0)
}

test "a forecast refuses an id that was never given out, and then what advancing would" {
  var system = light_sun_with([small_world(3, 1.0, 0.0, 0.0, 1.2)])
  expect system.add(small_world(0, 2.0, 0.0, 0.0, 0.0)) fails :bad_mass
  expect system.forecast(each(2, -1), each(1.0, -1.0), each(1, 0)) fails :never_given_out
  expect system.forecast(1, each(-1.0, F64.nan(), 2e30), each(1, 0)) fails :bad_duration
  expect system.forecast(1, 1.0, 0) fails :bad_step_limit
}

test "a passenger in a ring has the merger that covers the ring in its story" {
  var system = light_sun_with([light_sun_planet(), light_sun_loose_moon(1.02, 1.115)])
  drop_on(edit system, 2, 1)
  run(edit system, 1.0)
  expect system.report(3).fate == in_ring(1, 2, since: 0.0)

  Body { position, velocity, .. } = find(system, 1)
  falling = tiny_world(1, position.x + 0.02, position.y, velocity.x, velocity.y)
  _ = system.add(Launch { ..falling, radius: 0.008 })
  told = forecast(system, 3, 1.0)
  expect worded(told.story) == ["4 merged_into 1"] and told.story[0].time.is_near(1.084, 5e-4)
  expect told.report.fate == in_globe(1, since: 0.0)
}
