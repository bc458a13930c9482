import math { tau }
import vectors { vec3 }

fn point(pull: F64, x: F64, speed: F64) -> Point {
  Point { pull, radius: 1e-9, position: vec3(x, 0.0, 0.0), velocity: vec3(0.0, speed, 0.0) }
}

// Returns how many steps it took.
fn run(edit points: [Point], duration: F64) -> Int {
  var left = duration, steps = 0
  while left > 0.0 {
    length = min(step_length(points), left)
    step(edit points, length)
    left -= length
    steps += 1
  }

  steps
}

fn energy(points: [Point]) -> F64 {
  var total = 0.0
  for i, a in points {
    total += a.pull * a.velocity.length_squared() / 2.0
    for b in points[..i] {
      total -= a.pull * b.pull / (a.position - b.position).length()
    }
  }

  total
}

test "an orbit closes after the period that Kepler's third law gives" {
  eccentricity = each(0.0, 0.5, 0.99, 0.9999)
  farthest = 1.0 + eccentricity
  start = point(1e-12, farthest, ((1.0 - eccentricity) / farthest).sqrt())
  var points = [point(1.0, 0.0, 0.0), start]
  _ = run(edit points, tau)
  expect (points[1].position - start.position).length() < 1e-5
}

test "a close pass gets shorter steps, and only while it lasts" {
  far = step_length([point(1.0, 0.0, 0.0), point(1e-6, 1.0, 1.0)])
  near = step_length([point(1.0, 0.0, 0.0), point(1e-6, 0.01, 10.0)])
  expect (far / near).is_near(1000.0, 1e-6)

  var comet = [point(1.0, 0.0, 0.0), point(1e-6, 2.0, 0.007)]
  expect run(edit comet, tau) < 2000  // At its shortest step throughout, it would take millions.
}

test "energy holds over a thousand orbits" {
  var points = [point(1.0, 0.0, 0.0), point(1e-3, 1.0, each(1.0, 0.5))]
  before = energy(points)
  _ = run(edit points, 1000.0 * tau)
  expect (energy(points) / before - 1.0).abs() < 1e-5
}

// Szebehely and Peters (1967) found that after many very close passes, the lightest body is thrown
// out into the first quadrant and the other two leave as a pair.
test "Burrau's three bodies end as published" {
  var points = [(3.0, 1.0, 3.0), (4.0, -2.0, -1.0), (5.0, 1.0, -1.0)].map(((pull, x, y)) => {
    Point { ..point(pull, 0.0, 0.0), position: vec3(x, y, 0.0) }
  })

  before = energy(points)
  _ = run(edit points, 70.0)
  expect (energy(points) / before - 1.0).abs() < 1e-6
  expect points[0].position.x > 0.0 and points[0].position.y > 15.0
  expect (points[1].position - points[2].position).length() < 2.0
}

test "a lone point coasts, and points in the same place stay finite" {
  var lone = [point(1.0, 0.0, 2.0)]
  expect run(edit lone, 5.0) == 1 and lone[0].position.y.is_near(10.0, 1e-12)

  var twins = [point(1.0, 0.0, 0.0), point(1.0, 0.0, 0.0)]
  step(edit twins, step_length(twins))
  expect twins.all(twin => twin.position.is_finite() and twin.velocity.is_finite())
}
