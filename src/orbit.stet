// The path that one point would follow around another if nothing else pulled on them.

import math { tau }
import ./gravity { Point, Vector }

pub type Orbit { pull: F64, offset: Vector, velocity: Vector }

pub fn Orbit.new(satellite: Point, center: Point) -> Orbit {
  Orbit {
    pull: satellite.pull + center.pull,
    offset: satellite.position - center.position,
    velocity: satellite.velocity - center.velocity,
  }
}

// Says whether the satellite is too slow to get away.
pub fn Orbit.is_bound(self) -> Bool { @velocity.length_squared() * @offset.length() < 2.0 * @pull }

// Returns the length of the semi-major axis, whether or not the orbit is bound. The less energy it
// has of either sign, the larger it is.
pub fn Orbit.size(self) -> F64 {
  1.0 / (2.0 / @offset.length() - @velocity.length_squared() / @pull).abs()
}

// Returns the angular momentum for each unit of mass, which is square to the orbit's plane.
pub fn Orbit.spin(self) -> Vector { @offset.cross(@velocity) }

// Returns the radius of the circular orbit that has the same angular momentum.
pub fn Orbit.circular_radius(self) -> F64 { @spin().length_squared() / @pull }

pub fn Orbit.closest_approach(self) -> F64 {
  outward = @offset.scale(1.0 / @offset.length())
  eccentricity = (@velocity.cross(@spin()).scale(1.0 / @pull) - outward).length()
  @circular_radius() / (1.0 + eccentricity)
}

// The path that a bound world would keep to if nothing else pulled on it. The distances are between
// centers of mass, so the nearest may lie inside its parent.
pub data Ellipse { nearest: F64, farthest: F64, period: F64 }

// This is only for an orbit that's bound.
pub fn Orbit.ellipse(self) -> Ellipse {
  // A world can be right at the center of mass of two suns.
  distance = @offset.length()
  if distance == 0.0 { return Ellipse { nearest: 0.0, farthest: 0.0, period: 0.0 } }

  // This divides by the very margin that `is_bound` tests, where `size` could round that to 0.
  axis = @pull * distance / (2.0 * @pull - @velocity.length_squared() * distance)

  // Rounding could put a circle's nearest point beyond its farthest.
  nearest = min(@closest_approach(), axis)
  Ellipse { nearest, farthest: 2.0 * axis - nearest, period: tau * axis * (axis / @pull).sqrt() }
}
