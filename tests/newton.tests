// Newton's laws and the rules for impacts, written plainly and sharing no code with the library.
// They're in the heavy sun's units.

import math { tau }
import vectors { Vec3, vec3 }
import /src/body { Body }
import /src/event { Event }
import /src/orbit { Ellipse }
import ./scenes { heavy_sun_gravity }

pub fn pull_of(body: Body) -> F64 { heavy_sun_gravity * F64(body.mass) }

pub fn distance_between(a: Body, b: Body) -> F64 { (a.position - b.position).length() }

pub fn potential_energy(bodies: [Body]) -> F64 {
  var total = 0.0
  for row, a in bodies {
    for b in bodies[..row] { total -= pull_of(a) * pull_of(b) / distance_between(a, b) }
  }

  total
}

pub fn energy(bodies: [Body]) -> F64 {
  var total = potential_energy(bodies)
  for body in bodies {
    total += pull_of(body) * body.velocity.length_squared() / 2.0
  }

  total
}

// Returns the energy with which a body and all the rest would still be parting, infinitely far
// apart. It's negative if they can't get that far.
pub fn energy_to_spare(body: Body, rest: [Body]) -> F64 {
  sides = [body, lumped(rest)]
  var total = 0.0
  for side in sides {
    total += pull_of(side) * (side.velocity - lumped(sides).velocity).length_squared() / 2.0
  }

  for other in rest { total += potential_energy([body, other]) }
  total
}

// Returns the sum of the sizes of all the pulls on a body, for each unit of its mass.
pub fn pulls_on(body: Body, bodies: [Body]) -> F64 {
  var total = 0.0
  for other in bodies {
    if other.id != body.id {
      total += pull_of(other) / distance_between(body, other).powi(2)
    }
  }

  total
}

fn accelerations(bodies: [Body], position_of: fn(Int) -> Vec3<F64>) -> List<Vec3<F64>> {
  positions = List.filled_by(bodies.size, row => position_of(row))
  List.filled_by(bodies.size, row => {
    var total = vec3(0.0, 0.0, 0.0)
    for other in 0..bodies.size {
      offset = positions[other] - positions[row]
      if other != row {
        total += offset.scale(pull_of(bodies[other]) / offset.length().powi(3))
      }
    }

    total
  })
}

// Returns the bodies after a short time, by one step of the Runge-Kutta-Nyström method.
pub fn stepped(bodies: [Body], time: F64) -> List<Body> {
  start = accelerations(bodies, row => bodies[row].position)
  middle = accelerations(bodies, row => coasted(bodies[row], start[row], time / 2.0))
  end = accelerations(bodies, row => coasted(bodies[row], middle[row], time))
  List.filled_by(bodies.size, row => Body {
    ..bodies[row],
    position: coasted(bodies[row], (start[row] + middle[row].scale(2.0)).scale(1.0 / 3.0), time),
    velocity: bodies[row].velocity
      + (start[row] + middle[row].scale(4.0) + end[row]).scale(time / 6.0),
    age: bodies[row].age + time,
  })
}

fn coasted(body: Body, acceleration: Vec3<F64>, time: F64) -> Vec3<F64> {
  body.position + body.velocity.scale(time) + acceleration.scale(time * time / 2.0)
}

// Returns one body that has the mass and momentum of all of these, at their center of mass.
pub fn lumped(bodies: [Body]) -> Body {
  mass = bodies.sum(body => body.mass)
  var position = vec3(0.0, 0.0, 0.0), velocity = vec3(0.0, 0.0, 0.0)
  for body in bodies {
    position += body.position.scale(F64(body.mass) / F64(mass))
    velocity += body.velocity.scale(F64(body.mass) / F64(mass))
  }

  Body { ..bodies[0], mass, position, velocity }
}

// Expects the ellipse to have this pair's energy and angular momentum, and Kepler's period.
pub fn check_ellipse(ellipse: Ellipse, satellite: Body, center: Body) {
  Ellipse { nearest, farthest, period } = ellipse
  pull = pull_of(satellite) + pull_of(center)
  distance = distance_between(satellite, center)
  velocity = satellite.velocity - center.velocity
  energy = velocity.length_squared() / 2.0 - pull / distance
  spin_squared = (satellite.position - center.position).cross(velocity).length_squared()
  length = nearest + farthest
  expect 0.0 <= nearest <= farthest
  expect energy.is_near(-pull / length, 1e-7 * pull / distance)
  expect spin_squared.is_near(2.0 * pull * nearest * farthest / length, 1e-7 * pull * distance)
  expect period.is_near(tau * ((length / 2.0).powi(3) / pull).sqrt(), 1e-12 * period)
}

// Returns the body that's due to tear this one apart.
pub fn tearer(moon: Body, bodies: [Body]) -> Int? {
  planet = try by_tide(moon, bodies).first()
  if is_due_to_tear(moon, planet) { planet.id } else { none }
}

// Returns the bodies that have more mass than the moon, with the strongest tide first.
fn by_tide(moon: Body, bodies: [Body]) -> List<Body> {
  bodies
    .filter(body => body.mass > moon.mass)
    .sorted_by(body => (-tide(moon, body), -body.mass, body.id))
}

fn tide(moon: Body, planet: Body) -> F64 {
  globe_mass(planet) / distance_between(moon, planet).powi(3)
}

// Says that a loose moon is inside the Roche limit of a body that it will neither leave nor hit.
fn is_due_to_tear(moon: Body, planet: Body) -> Bool {
  if moon.makeup is :solid { return false }

  distance = distance_between(moon, planet)
  limit = 2.44 * planet.radius * (density(planet) / density(moon)).cbrt()
  pull = pull_of(moon) + pull_of(planet)
  velocity = moon.velocity - planet.velocity
  energy = velocity.length_squared() / 2.0 - pull / distance
  spin_squared = (moon.position - planet.position).cross(velocity).length_squared()
  eccentricity = max(1.0 + 2.0 * energy * spin_squared / (pull * pull), 0.0).sqrt()
  closest = -pull / (2.0 * energy) * (1.0 - eccentricity)
  distance < limit and energy < 0.0 and closest > moon.radius + planet.radius
}

fn globe_mass(body: Body) -> F64 { F64(body.mass - body.rings.sum(ring => ring.mass)) }

fn density(body: Body) -> F64 { globe_mass(body) / body.radius.powi(3) }

// Carries out a merger or a breakup that the library has announced, and expects that it was due.
pub fn apply_impact(edit bodies: List<Body>, event: Event) {
  victim = bodies.remove(bodies.find_where(body => body.id == event.body) else panic("no victim"))
  rivals = by_tide(victim, bodies)
  edit survivor = bodies.first_where(body => body.id == event.other) else panic("no survivor")
  expect (-survivor.mass, survivor.id) < (-victim.mass, victim.id)

  distance = distance_between(victim, survivor)
  if event.what is :merged_into {
    expect distance < 1.000001 * (victim.radius + survivor.radius)
    survivor.radius = (victim.radius.powi(3) + survivor.radius.powi(3)).cbrt()
  } else {
    speed = (victim.velocity - survivor.velocity).length()
    expect victim.makeup is :loose and distance > victim.radius + survivor.radius
    expect speed * speed / 2.0 < (pull_of(victim) + pull_of(survivor)) / distance
    expect tide(victim, rivals[0]) < 1.000001 * tide(victim, survivor)
  }

  survivor = lumped([survivor, victim])
}
