import vectors { vec3 }

// Follows a body through these angles, in a tilted plane.
fn after(degrees: [Int]) -> Circuit {
  var circuit = Circuit.start(vec3(1.0, 0.0, 0.0))
  for angle in degrees.map(each => F64(each).to_radians()) {
    circuit = circuit.continued(vec3(angle.cos(), 0.6 * angle.sin(), 0.8 * angle.sin()))
  }

  circuit
}

test "a circuit is a whole turn, in either direction" {
  sign = each(1, -1)
  expect after([90 * sign]).fraction().is_near(0.25, 1e-12)
  expect not after([120, 240, 359].map(angle => angle * sign)).is_complete()
  expect after([120, 240, 361].map(angle => angle * sign)).fraction() == 1.0
}

test "going back and forth, or standing still, is no circuit" {
  expect after([170, 0, 170, 0, 170, 0, 0]).fraction() < 1e-12
}
