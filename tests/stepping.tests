import math { tau }
import vectors { vec3 }
import /moons { System }
import /src/body { Launch }
import ./scenes { find, run, heavy_sun_mass, heavy_sun_with, tiny_world }

// It's too light to disturb the sun, so it keeps to the unit circle.
fn pebble() -> Launch { tiny_world(1, 1.0, 0.0, 0.0, 1.0) }

test "a planet is where it should be, even between steps" {
  var system = heavy_sun_with([pebble()])
  for _ in 0..1000 {
    run(edit system, tau / 1000.0)
    expected = vec3(system.time().cos(), system.time().sin(), 0.0)
    expect (find(system, 1).position - expected).length() < 1e-6
  }
}

test "a body that's thrown in between steps starts where it was put" {
  var system = heavy_sun_with([pebble()])
  run(edit system, 0.123)
  before = find(system, 1).position
  expect system.add(tiny_world(7, 3.0, 4.0, 0.5, 0.0)) == 2
  expect find(system, 2).position == vec3(3.0, 4.0, 0.0) and find(system, 1).position == before
  expect system.mass() == heavy_sun_mass + 8
  run(edit system, 0.1)
  expect find(system, 1).age.is_near(0.223, 1e-12) and find(system, 2).age.is_near(0.1, 1e-12)
}

test "a look ahead comes true, whatever the frame rate" {
  var system =
    heavy_sun_with([tiny_world(1_000_000, 1.0, 0.0, 0.0, 1.0), tiny_world(5, 1.05, 0.0, 0.0, 0.9)])
  var ahead = system.duplicate()
  run(edit ahead, 8.0)
  expect system.time() == 0.0

  frames = each(2, 64, 1024)
  for _ in 0..frames { run(edit system, 8.0 / F64(frames)) }
  expect system == ahead
}

test "running out of steps stops the clock early, and changes nothing else" {
  var system = heavy_sun_with([pebble()])
  var unhurried = system.duplicate()
  expect system.advance(1e9, 10) == :out_of_steps
  expect 0.17 < system.time() < 0.18
  run(edit unhurried, system.time())
  expect system == unhurried
}

test "a paused show stands still, even if its steps are too short for the clock to show" {
  var system = heavy_sun_with([])
  run(edit system, 5000.0)

  // This is a pebble that skims a neutron star.
  _ = system.add(Launch { ..tiny_world(heavy_sun_mass, 50.0, 0.0, 0.0, 0.2), radius: 1e-8 })
  _ = system.add(Launch { ..tiny_world(1, 50.00000005, 0.0, 0.0, 4472.0), radius: 1e-9 })
  before = system.bodies()
  expect system.advance(0.0, 2000) == :arrived
  expect system.bodies() == before and system.take_events().is_empty()
}

test "a planet keeps time late in a show" {
  var system = heavy_sun_with([])
  run(edit system, each(1e12, 1e14, 1e15))
  _ = system.add(pebble())
  expect system.advance(8.0, 1000) == :arrived
  expect (find(system, 1).position - vec3(8.0.cos(), 8.0.sin(), 0.0)).length() < 1e-6
}

test "bad numbers are refused" {
  var system = heavy_sun_with([pebble()])
  bad = each(F64.nan(), F64.infinity(), -F64.infinity(), 2e30, -2e30)
  expect System(bad, pebble()) fails :bad_gravity
  expect system.add(Launch { ..pebble(), radius: bad }) fails :bad_radius
  expect system.add(Launch { ..pebble(), position: vec3(0.0, 0.0, bad) }) fails :bad_position
  expect system.add(Launch { ..pebble(), velocity: vec3(bad, 0.0, 0.0) }) fails :bad_velocity
  expect system.advance(bad, 1) fails :bad_duration
}

test "numbers just out of range are refused" {
  var system = heavy_sun_with([])
  expect System(0.0, pebble()) fails :bad_gravity
  expect System(1.0, Launch { ..pebble(), mass: -1 }) fails :bad_mass
  expect system.add(Launch { ..pebble(), mass: 0 }) fails :bad_mass
  expect system.add(Launch { ..pebble(), radius: 0.0 }) fails :bad_radius
  expect system.advance(-1e-9, 1) fails :bad_duration
  expect system.advance(1.0, 0) fails :bad_step_limit
  expect system.add(Launch { ..pebble(), mass: Int.max_value() - heavy_sun_mass }) == 1
  expect system.add(pebble()) fails :too_much_mass
}

test "an event has the time of the step or the throw that brought it about" {
  var system = heavy_sun_with([pebble(), tiny_world(1, 0.0, 2.0, 0.0, 0.0)])
  var kinds = List<Text>()
  while system.time() < 7.0 {
    expect system.advance(1e9, 1) == :out_of_steps
    for event in system.take_events() {
      expect event.time == system.time()
      kinds.push(event.what.name)
    }
  }

  expect kinds == ["merged_into", "captured_by"]
  run(edit system, 0.001)  // This is less than a step.
  _ = system.add(tiny_world(1, 0.0, 0.0, 0.0, 0.0))
  expect system.take_events().map(event => event.time) == [system.time()]
}
