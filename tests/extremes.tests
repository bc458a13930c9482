// Throws and moves bodies with the largest and smallest numbers that the library accepts.

import vectors { vec3 }
import /moons { System }
import /src/body { Launch, Makeup }
import ./scenes { standing }

table Extreme | value: F64 {
  tiny        | 1e-30
  small       | 1e-9
  one         | 1.0
  large       | 1e9
  huge        | 1e30
}

table Heft  | mass: Int {
  least     | 1
  some_more | 1_000_000
  most      | 1_000_000_000_000_000_000
}

data WildThrow {
  heft: Heft,
  radius: Extreme,
  makeup: Makeup,
  x: Extreme?,
  vx: Extreme?,
  is_sideways: Bool,
  wait: Extreme,
}

type WildThrows = List<WildThrow> where it.size <= 8

fn WildThrow.launch(self) -> Launch {
  speed = @vx?.value else 0.0
  Launch {
    mass: @heft.mass,
    radius: @radius.value,
    makeup: @makeup,
    position: vec3(@x?.value else 0.0, 0.0, 0.0),
    velocity: if @is_sideways { vec3(0.0, speed, 0.0) } else { vec3(-speed, 0.0, 0.0) },
  }
}

fn expect_finite_after(edit system: System, wait: F64) {
  _ = system.advance(wait, 200)
  expect system.tree().all(branch => 0.0 <= branch.circuit <= 1.0)
  for body in system.bodies() {
    expect body.position.is_finite() and body.velocity.is_finite() and body.radius.is_finite()
    expect body.rings.all(ring => ring.normal.is_finite() and ring.outer_radius.is_finite())
    if standing(system.report(body.id)).orbit is some(orbit) {
      expect 0.0 <= orbit.nearest <= orbit.farthest
      expect orbit.farthest.is_finite() and orbit.period.is_finite()
    }
  }
}

fn wild_show(gravity: Extreme, throws: WildThrows) -> System {
  origin = vec3(0.0, 0.0, 0.0)
  sun = Launch { mass: 1000, radius: 1e-30, makeup: :loose, position: origin, velocity: origin }
  var system = System(gravity.value, sun)
  for throw in throws {
    _ = system.add(throw.launch())
    expect_finite_after(edit system, throw.wait.value / 10.0)
  }

  system
}

test "the wildest throws leave every number finite" (gravity: Extreme, throws: WildThrows) {
  _ = wild_show(gravity, throws)
}

test "the wildest moves leave every number finite" (
  gravity: Extreme,
  throws: WildThrows,
  moves: WildThrows,
) {
  var system = wild_show(gravity, throws)
  for turn, move in moves {
    Launch { position, velocity, .. } = move.launch()
    tree = system.tree()
    system.put_down(tree[turn % tree.size].id, position, velocity) catch :is_the_sun { continue }

    // These waits are shorter, to keep the clock within its limit.
    expect_finite_after(edit system, move.wait.value / 100.0)
  }
}
