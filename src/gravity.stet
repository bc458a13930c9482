// Steps point masses under their mutual gravity, and says how long a step may be.

import vectors { Vec3 }

pub type Vector = Vec3<F64>

// A body as gravity sees it. Its `pull` is its mass times the constant of gravity.
pub data Point { pull: F64, radius: F64, position: Vector, velocity: Vector }

// Returns one point that stands for both, with their total pull and momentum, at their center of
// mass.
pub fn Point.joined(self, other: Point) -> Point {
  pull = @pull + other.pull
  share = other.pull / pull
  Point {
    pull,
    radius: @radius,
    position: @position.mix(other.position, share),
    velocity: @velocity.mix(other.velocity, share),
  }
}

// In one step, no two points close or turn by much more than this fraction of the distance between
// them. So they can't jump through each other, and a circular orbit takes about 360 steps.
const step_fraction = 0.025

// Returns the length of the next step, which the most hurried pair decides. It's infinite if
// there's no pair.
pub fn step_length(points: [Point]) -> F64 {
  if points.size < 2 { return F64.infinity() }

  var highest = 0.0, pair = [points[0], points[1]]
  for i, a in points {
    for b in points[..i] {
      hurry = rate_squared(a, b)
      if hurry > highest { (highest, pair) = (hurry, [a, b]) }
    }
  }

  // The pair is judged at the middle of the step. Judged at the start, it would get longer steps on
  // the way in than on the way out, and each close pass would leak energy.
  half = step_fraction / highest.sqrt() / 2.0
  drift(edit pair, half / 2.0)
  kick(edit pair, half)
  drift(edit pair, half / 2.0)
  step_fraction / rate_squared(pair[0], pair[1]).sqrt()
}

// Says how quickly the distance between two points can change, as a fraction of itself, squared.
fn rate_squared(a: Point, b: Point) -> F64 {
  distance_squared = softened_distance_squared(a, b)
  falling = (a.pull + b.pull) / distance_squared.sqrt()
  passing = (a.velocity - b.velocity).length_squared()
  (falling + passing) / distance_squared
}

// These weights are those of PEFRL (Omelyan, Mryglod and Folk, 2002), a fourth-order leapfrog. It
// keeps momentum and angular momentum, and doesn't make a circular orbit spiral in or out.
const xi = 0.1786178958448091
const lambda = -0.2123418310626054
const chi = -0.06626458266981849
const drift_weights = [xi, chi, 1.0 - 2.0 * (chi + xi), chi, xi]
const kick_weights = [0.5 - lambda, lambda, lambda, 0.5 - lambda]

// Steps the points by `duration`, which should be at most their `step_length`.
pub fn step(edit points: [Point], duration: F64) {
  for stage in 0..4 {
    drift(edit points, drift_weights[stage] * duration)
    kick(edit points, kick_weights[stage] * duration)
  }

  drift(edit points, drift_weights[4] * duration)
}

fn drift(edit points: [Point], duration: F64) {
  for edit point in points { point.position += point.velocity.scale(duration) }
}

fn kick(edit points: [Point], duration: F64) {
  for i in 1..points.size {
    a = points[i]
    var change = Vector.zero()
    for edit b in points[..i] {
      distance_squared = softened_distance_squared(a, b)
      strength = duration / (distance_squared * distance_squared.sqrt())
      toward_b = (b.position - a.position).scale(strength)
      change += toward_b.scale(b.pull)
      b.velocity -= toward_b.scale(a.pull)
    }

    points[i].velocity += change
  }
}

// The floor only applies deep inside an overlap, where it keeps the force finite.
fn softened_distance_squared(a: Point, b: Point) -> F64 {
  max((a.position - b.position).length_squared(), a.radius * b.radius)
}
