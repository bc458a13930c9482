// Helpers that set up systems for the tests. The sun's pull is 1, so an orbit of radius 1 has speed
// 1 and takes a time of tau.

import math { tau }
import vectors { vec3 }
import /moons { System }
import /src/body { Body, Launch }
import /src/event { Event }
import /src/family { Branch, Standing }
import /src/ledger { Fate, InGlobe, InRing, Report, TakenOut }

pub const sun_mass = 1_000_000_000
pub const gravity_constant = 1e-9
pub const light_sun_gravity = 1e-6

// These are the units of hosts/c/dome.c, which are AU, years and 1e18 kg.
const real_sun_mass = 1_988_470_000_000
pub const real_sun_gravity = tau * tau / F64(real_sun_mass)
pub const km = 1.0 / 149_597_870.7
pub const day = 1.0 / 365.25

// A small solid body at (x, y), with velocity (vx, vy).
pub fn world(mass: Int, x: F64, y: F64, vx: F64, vy: F64) -> Launch {
  Launch {
    mass,
    radius: 1e-6,
    makeup: :solid,
    position: vec3(x, y, 0.0),
    velocity: vec3(vx, vy, 0.0),
  }
}

// Each of these returns a system with its sun at rest, and these bodies, whose ids start at 1.
pub fn sun_with(launches: [Launch]) -> System {
  system_of(gravity_constant, sun_mass, 0.005, launches)
}

pub fn light_sun_with(launches: [Launch]) -> System {
  system_of(light_sun_gravity, 1_000_000, 0.005, launches)
}

pub fn real_sun_with(launches: [Launch]) -> System {
  system_of(real_sun_gravity, real_sun_mass, 695_700.0 * km, launches)
}

fn system_of(gravity: F64, mass: Int, radius: F64, launches: [Launch]) -> System {
  var system = System(gravity, Launch { ..world(mass, 0.0, 0.0, 0.0, 0.0), radius })
  for launch in launches { _ = system.add(launch) }
  system
}

// A solid body on a circular orbit of `center`, which starts at this angle from the x axis.
pub fn circling(
  center: Body,
  gravity: F64,
  distance: F64,
  mass: Int,
  radius: F64,
  angle: F64 = 0.0,
) -> Launch {
  speed = (gravity * F64(center.mass + mass) / distance).sqrt()
  Launch {
    mass,
    radius,
    makeup: :solid,
    position: center.position + vec3(angle.cos(), angle.sin(), 0.0).scale(distance),
    velocity: center.velocity + vec3(-angle.sin(), angle.cos(), 0.0).scale(speed),
  }
}

// A `world` with a radius of 1e-4.
pub fn globe(mass: Int, x: F64, y: F64, vx: F64, vy: F64) -> Launch {
  Launch { ..world(mass, x, y, vx, vy), radius: 1e-4 }
}

// Throws a globe of this mass at a body's own position and velocity, so that the two merge at once.
pub fn drop_on(edit system: System, id: Int, mass: Int, radius: F64 = 1e-4) {
  Body { position, velocity, .. } = find(system, id)
  _ = system.add(Launch { ..globe(mass, 0.0, 0.0, 0.0, 0.0), radius, position, velocity })
}

pub fn run(edit system: System, duration: F64) {
  if system.advance(duration, 1_000_000) is :out_of_steps {
    panic("the scene needs too many steps")
  }
}

pub fn find(system: System, id: Int) -> Body {
  system.bodies().first_where(body => body.id == id) else panic("body {id} is gone")
}

// Words each event as in "2 merged_into 1".
pub fn worded(events: [Event]) -> List<Text> {
  events.map(event => "{event.body} {event.what.name} {event.other}")
}

pub fn story(edit system: System) -> List<Text> { worded(system.take_events()) }

// Expects this story, with each event within 0.02 of its time.
pub fn expect_timed(events: [Event], expected: [(Str, F64)]) {
  expect worded(events) == expected.map(((line, _)) => "{line}")
  for i, (_, time) in expected { expect events[i].time.is_near(time, 0.02) }
}

pub fn expect_timed_story(edit system: System, expected: [(Str, F64)]) {
  expect_timed(system.take_events(), expected)
}

pub fn branch(system: System, id: Int) -> Branch {
  system.tree().first_where(each => each.id == id) else panic("body {id} is gone")
}

pub fn parent(system: System, id: Int) -> Int? {
  system.tree()[try branch(system, id).parent_row].id
}

pub fn captor(system: System, id: Int) -> Int? {
  system.tree()[try branch(system, id).captor_row].id
}

// A planet with a thousandth of the sun's mass, whose Hill radius is 0.069.
pub fn giant() -> Launch { world(1_000_000, 1.0, 0.0, 0.0, 1.0) }

// A moon of `giant` at that distance, with a multiple of the speed that would keep it on a circle.
pub fn moon_of_giant(mass: Int, distance: F64, haste: F64 = 1.0) -> Launch {
  world(mass, 1.0 + distance, 0.0, 0.0, 1.0 + haste * (1e-3 / distance).sqrt())
}

// A planet of the light sun, with a thousandth of its mass.
pub fn planet() -> Launch { Launch { ..world(1000, 1.0, 0.0, 0.0, 1.0), radius: 0.001 } }

// A moon that `planet` tears apart within 0.0049.
pub fn loose_moon(x: F64, vy: F64) -> Launch {
  Launch { ..world(8, x, 0.0, 0.0, vy), radius: 0.0004, makeup: :loose }
}

pub fn standing(report: Report) -> Standing {
  :still_a_world(found) = report.fate else panic("it's no longer a world")
  found
}

pub fn expect_orbit(body: Standing, nearest: F64, farthest: F64, period: F64, tolerance: F64) {
  orbit = body.orbit else panic("it has no orbit")
  expect orbit.nearest.is_near(nearest, tolerance) and orbit.farthest.is_near(farthest, tolerance)
  expect orbit.period.is_near(period, tolerance)
}

pub fn in_globe(holder: Int, since: F64) -> Fate {
  :in_globe(InGlobe { holder, unlisted_since: since })
}

pub fn in_ring(holder: Int, ring: Int, since: F64) -> Fate {
  :in_ring(InRing { holder, ring, unlisted_since: since })
}

pub fn taken_out(since: F64) -> Fate { :taken_out(TakenOut { unlisted_since: since }) }

pub fn unlisted_since(report: Report) -> F64 {
  match report.fate {
    :still_a_world(_) => panic("it's still listed")
    :in_globe(fate) => fate.unlisted_since
    :in_ring(fate) => fate.unlisted_since
    :taken_out(fate) => fate.unlisted_since
  }
}
