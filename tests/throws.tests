// Draws random throws for a system that has the heavy sun's units. Changing what's drawn, or in
// what order, changes the show that each seed plays.

import random
import vectors { Vec3, vec3 }
import /moons { System }
import /src/body { Launch }
import ./scenes { heavy_sun_gravity, heavy_sun_mass }

pub fn scatter(edit rng: random.Rng, size: F64) -> Vec3<F64> {
  vec3(rng.normal(), rng.normal(), 0.2 * rng.normal()).scale(size)
}

// Aims a throw near one of the bodies, at about the speed of an orbit there.
pub fn random_throw(edit rng: random.Rng, system: System) -> Launch {
  bodies = system.bodies()
  target = bodies[rng.below(min(bodies.size, 3))]
  distance = 0.3 * (F64(target.mass) / F64(heavy_sun_mass)).cbrt() * (0.1 + rng.float())
  mass = rng.between(1, 10.pow(rng.between(1, 7)))
  Launch {
    mass,
    radius: 5e-5 * F64(mass).cbrt(),
    makeup: if rng.chance(0.5) { :loose } else { :solid },
    position: target.position + scatter(edit rng, distance),
    velocity: target.velocity
      + scatter(edit rng, 0.6 * (heavy_sun_gravity * F64(target.mass) / distance).sqrt()),
  }
}

// Aims a throw into one of the bodies or into a close orbit, so that rings are made, covered and
// swallowed, often several at one moment.
pub fn close_throw(edit rng: random.Rng, system: System) -> Launch {
  bodies = system.bodies()
  target = bodies[rng.between(min(1, bodies.size - 1), bodies.size - 1)]
  is_hit = rng.chance(0.4)
  heft = if rng.chance(0.25) { 1.0 + 3.0 * rng.float() } else { 0.001.pow(rng.float()) }
  mass = (F64(target.mass) * heft).ceil().to_int() else panic("a mass is too large")
  radius = target.radius * if is_hit { 3.0 * rng.float() + 0.1 } else { heft.cbrt() }
  distance = (target.radius + radius) * (0.4 * rng.float() + if is_hit { 0.5 } else { 1.05 })
  speed = (heavy_sun_gravity * F64(target.mass + mass) / distance).sqrt()
  outward = scatter(edit rng, 1.0).normalize_or_zero()
  Launch {
    mass,
    radius,
    makeup: if rng.chance(0.7) { :loose } else { :solid },
    position: target.position + outward.scale(distance),
    velocity: target.velocity + vec3(-outward.y, outward.x, 0.0).scale(speed),
  }
}
