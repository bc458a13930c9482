import vectors { vec3 }
import /moons { System }
import /src/body { Launch }
import ./scenes { find, run, story, sun_mass, sun_with, world }

fn ball(mass: Int, radius: F64, x: F64, vx: F64) -> Launch {
  Launch { ..world(mass, x, 0.0, vx, 0.0), radius }
}

test "a world that's dropped falls into the sun when it should" {
  var system = sun_with([world(1, 1.0, 0.0, 0.0, 0.0)])
  run(edit system, 2.0)
  [event] = system.take_events() else panic("expected one event")
  expect event.body == 1 and event.what == :merged_into and event.other == 0
  expect event.time.is_near(1.11055, 1e-4)  // This is the time of free fall to the sun's surface.
  expect system.bodies().map(body => body.mass) == [sun_mass + 1]
  expect system.take_events().is_empty()
}

test "a merger keeps momentum, volume and the center of mass" {
  var system = System(1e-30, Launch { ..ball(1, 3.0, 0.0, 8.0), makeup: :loose })
  _ = system.add(ball(3, 4.0, 4.0, -4.0))
  expect story(edit system) == ["0 merged_into 1"]

  merged = find(system, 1)
  expect merged.mass == 4 and merged.makeup == :solid
  expect merged.position == vec3(3.0, 0.0, 0.0) and merged.velocity == vec3(-1.0, 0.0, 0.0)
  expect merged.radius.powi(3).is_near(91.0, 1e-9)
}

test "of two equal masses, the older survives" {
  var system = sun_with([ball(5, 0.1, 1.0, 0.0), ball(5, 0.1, 1.1, 0.0)])
  expect story(edit system) == ["2 merged_into 1"]
}

test "a merger that makes a body touch another goes on to merge that too" {
  var system = System(1e-30, ball(100, 1.0, 0.0, 0.0))
  _ = system.add(ball(1, 0.1, -1.2, 0.0))
  expect story(edit system).is_empty()
  _ = system.add(ball(2, 1.0, 0.5, 0.0))
  expect story(edit system) == ["2 merged_into 0", "1 merged_into 0"]
}

test "no throw is fast enough to pass through a world, and a near miss is a miss" {
  speed = each(1e2, 1e6, 1e20)
  miss = each(0.0, 0.5, 0.999, 1.001)
  var system = System(1e-30, ball(10, 0.5, 0.0, 0.0))
  _ = system.add(Launch { ..world(1, -1000.0, miss, speed, 0.0), radius: 0.5 })
  run(edit system, 2000.0 / speed)
  expect system.bodies().size == if miss < 1.0 { 1 } else { 2 }
}

test "specks too small for a double to place still merge" {
  var system = System(1.0, ball(1, 1e-30, 1e6, 0.0))
  _ = system.add(ball(1, 1e-30, 1e6 + 1.0, 0.0))
  run(edit system, 1.0)
  expect story(edit system) == ["1 merged_into 0"]
}
