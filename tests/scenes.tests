// Helpers that set up systems for the tests. A helper that only suits one sun has it in its name.
//
// The heavy sun and the light sun differ only in their unit of mass. Each has a pull of 1, so an
// orbit of radius 1 has speed 1 and takes a time of tau. The real sun is the demo's.

import math { tau }
import vectors { vec3 }
import /moons { System }
import /src/body { Body, Launch }
import /src/event { Event }
import /src/family { Branch, Standing }
import /src/ledger { Fate, InGlobe, InRing, Report, TakenOut }

pub const heavy_sun_mass = 1_000_000_000
pub const heavy_sun_gravity = 1e-9
pub const light_sun_gravity = 1e-6

// These are the units of hosts/c/dome.c, which are AU, years and 1e18 kg.
const real_sun_mass = 1_988_470_000_000
pub const real_sun_gravity = tau * tau / F64(real_sun_mass)
pub const km = 1.0 / 149_597_870.7
pub const day = 1.0 / 365.25

// A solid body of radius 1e-6 at (x, y), with velocity (vx, vy).
pub fn tiny_world(mass: Int, x: F64, y: F64, vx: F64, vy: F64) -> Launch {
  Launch {
    mass,
    radius: 1e-6,
    makeup: :solid,
    position: vec3(x, y, 0.0),
    velocity: vec3(vx, vy, 0.0),
  }
}

// The same, with a radius of 1e-4.
pub fn small_world(mass: Int, x: F64, y: F64, vx: F64, vy: F64) -> Launch {
  Launch { ..tiny_world(mass, x, y, vx, vy), radius: 1e-4 }
}

// Each of these returns a system with its sun at rest, and these bodies, whose ids start at 1.
pub fn heavy_sun_with(launches: [Launch]) -> System {
  system_of(heavy_sun_gravity, heavy_sun_mass, 0.005, launches)
}

pub fn light_sun_with(launches: [Launch]) -> System {
  system_of(light_sun_gravity, 1_000_000, 0.005, launches)
}

pub fn real_sun_with(launches: [Launch]) -> System {
  system_of(real_sun_gravity, real_sun_mass, 695_700.0 * km, launches)
}

fn system_of(gravity: F64, mass: Int, radius: F64, launches: [Launch]) -> System {
  var system = System(gravity, Launch { ..tiny_world(mass, 0.0, 0.0, 0.0, 0.0), radius })
  for launch in launches { _ = system.add(launch) }
  system
}

// A planet with a thousandth of the sun's mass, whose Hill radius is 0.069.
pub fn heavy_sun_planet() -> Launch { tiny_world(1_000_000, 1.0, 0.0, 0.0, 1.0) }

// A moon of that planet at this distance, with a multiple of the speed that would keep it on a
// circle.
pub fn heavy_sun_moon(mass: Int, distance: F64, haste: F64 = 1.0) -> Launch {
  tiny_world(mass, 1.0 + distance, 0.0, 0.0, 1.0 + haste * (1e-3 / distance).sqrt())
}

// A planet with a thousandth of the sun's mass, and a radius of 0.001.
pub fn light_sun_planet() -> Launch {
  Launch { ..tiny_world(1000, 1.0, 0.0, 0.0, 1.0), radius: 0.001 }
}

// A moon that that planet tears apart within 0.0049.
pub fn light_sun_loose_moon(x: F64, vy: F64) -> Launch {
  Launch { ..tiny_world(8, x, 0.0, 0.0, vy), radius: 0.0004, makeup: :loose }
}

// A solid body on a circular orbit of `center`, which starts at this angle from the x axis.
pub fn circling(
  center: Body,
  gravity: F64,
  distance: F64,
  mass: Int,
  radius: F64,
  angle: F64 = 0.0,
) -> Launch {
  speed = (gravity * F64(center.mass + mass) / distance).sqrt()
  Launch {
    mass,
    radius,
    makeup: :solid,
    position: center.position + vec3(angle.cos(), angle.sin(), 0.0).scale(distance),
    velocity: center.velocity + vec3(-angle.sin(), angle.cos(), 0.0).scale(speed),
  }
}

// Throws a solid body at a body's own position and velocity, so that the two merge at once.
pub fn drop_on(edit system: System, id: Int, mass: Int, radius: F64 = 1e-4) {
  Body { position, velocity, .. } = find(system, id)
  _ = system.add(Launch { ..small_world(mass, 0.0, 0.0, 0.0, 0.0), radius, position, velocity })
}

pub fn run(edit system: System, duration: F64) {
  if system.advance(duration, 1_000_000) is :out_of_steps {
    panic("the scene needs too many steps")
  }
}

pub fn find(system: System, id: Int) -> Body {
  system.bodies().first_where(body => body.id == id) else panic("body {id} is gone")
}

// Words each event as in "2 merged_into 1".
pub fn worded(events: [Event]) -> List<Text> {
  events.map(event => "{event.body} {event.what.name} {event.other}")
}

pub fn story(edit system: System) -> List<Text> { worded(system.take_events()) }

// Expects this story, with each event within 0.02 of its time.
pub fn expect_timed(events: [Event], expected: [(Str, F64)]) {
  expect worded(events) == expected.map(((line, _)) => "{line}")
  for i, (_, time) in expected { expect events[i].time.is_near(time, 0.02) }
}

pub fn expect_timed_story(edit system: System, expected: [(Str, F64)]) {
  expect_timed(system.take_events(), expected)
}

pub fn branch(system: System, id: Int) -> Branch {
  system.tree().first_where(each => each.id == id) else panic("body {id} is gone")
}

pub fn parent(system: System, id: Int) -> Int? {
  system.tree()[try branch(system, id).parent_row].id
}

pub fn captor(system: System, id: Int) -> Int? {
  system.tree()[try branch(system, id).captor_row].id
}

pub fn standing(report: Report) -> Standing {
  :still_a_world(found) = report.fate else panic("it's no longer a world")
  found
}

pub fn expect_orbit(body: Standing, nearest: F64, farthest: F64, period: F64, tolerance: F64) {
  orbit = body.orbit else panic("it has no orbit")
  expect orbit.nearest.is_near(nearest, tolerance) and orbit.farthest.is_near(farthest, tolerance)
  expect orbit.period.is_near(period, tolerance)
}

pub fn in_globe(holder: Int, since: F64) -> Fate {
  :in_globe(InGlobe { holder, unlisted_since: since })
}

pub fn in_ring(holder: Int, ring: Int, since: F64) -> Fate {
  :in_ring(InRing { holder, ring, unlisted_since: since })
}

pub fn taken_out(since: F64) -> Fate { :taken_out(TakenOut { unlisted_since: since }) }

pub fn unlisted_since(report: Report) -> F64 {
  match report.fate {
    :still_a_world(_) => panic("it's still listed")
    :in_globe(fate) => fate.unlisted_since
    :in_ring(fate) => fate.unlisted_since
    :taken_out(fate) => fate.unlisted_since
  }
}
