import random
import vectors { vec3 }

fn orbit_at(distance: F64, outward: F64, sideways: F64) -> Orbit {
  Orbit { pull: 1.0, offset: vec3(distance, 0.0, 0.0), velocity: vec3(outward, sideways, 0.0) }
}

test "an ellipse is the same from any point along it" {
  // These are Kepler's formulas, for a semi-major axis of 4.
  eccentricity = each(0.0, 0.3, 0.999)
  angle = each(0.0, 1.0, 3.0, 5.0)
  width = 4.0 * (1.0 - eccentricity * eccentricity)
  distance = width / (1.0 + eccentricity * angle.cos())
  outward = eccentricity * angle.sin() / width.sqrt()
  ellipse = orbit_at(distance, outward, width.sqrt() / distance).ellipse()
  expect ellipse.nearest.is_near(4.0 * (1.0 - eccentricity), 1e-9)
  expect ellipse.farthest.is_near(4.0 * (1.0 + eccentricity), 1e-9)
  expect ellipse.period.is_near(8.0 * tau, 1e-9)
}

test "a world at rest falls straight through the center" {
  expect orbit_at(2.0, 0.0, 0.0).ellipse() == Ellipse { nearest: 0.0, farthest: 2.0, period: tau }
}

test "a world right at the center has an orbit of no size" {
  expect orbit_at(0.0, 0.0, 1.0).ellipse() == Ellipse { nearest: 0.0, farthest: 0.0, period: 0.0 }
}

test "circles and orbits that are only just bound are finite, and the right way around" {
  var rng = random.new(0)
  for _ in 0..10_000 {
    distance = 0.1 + rng.float()
    for haste in [1.0, 2.0] {
      orbit = orbit_at(distance, 0.0, (haste / distance).sqrt())
      if not orbit.is_bound() { continue }
      Ellipse { nearest, farthest, period } = orbit.ellipse()
      expect 0.0 < nearest <= farthest and farthest.is_finite() and period.is_finite()
    }
  }
}
