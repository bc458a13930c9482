// What a body is, and which ones the library accepts.

import ./gravity { Point, Vector }
import ./rings { Ring, Rings }

// A body's number. The sun's is 0, each new body gets the next, and none is used twice.
pub type Id = Int where it >= 0

// A mass, in whole units of the caller's choosing.
pub type Mass = Int where it >= 1

// Tides can tear a loose body apart, but not a solid one.
pub type Makeup = solid | loose

// A body as the dome supplies it.
pub data Launch { mass: Int, radius: F64, makeup: Makeup, position: Vector, velocity: Vector }

// Why a call was refused. A refused call changes nothing.
pub type Refusal =
  | bad_gravity
  | bad_mass
  | bad_radius
  | bad_position
  | bad_velocity
  | too_much_mass
  | bad_duration
  | bad_step_limit
  | not_listed
  | is_the_sun
  | out_of_ids
  | never_given_out

// Within these limits, no formula in the library overflows a double or divides by zero.
pub const smallest = 1e-30
pub const largest = 1e30

// The limits as NOTES.md gives them. Nothing here is true of a NaN.
pub spec fn Launch.is_within_limits(self) -> Bool {
  @mass >= 1
    and 1e-30 <= @radius <= 1e30
    and @position.length() <= 1e30
    and @velocity.length() <= 1e30
}

// A body as the dome sees it.
pub data Body {
  id: Id,
  // This includes the mass of its rings.
  mass: Mass,
  radius: F64,
  makeup: Makeup,
  position: Vector,
  velocity: Vector,
  // Oldest first.
  rings: List<Ring> = [],
  // The time since it was thrown in.
  age: F64 = 0.0,
  // The total mass of its rings.
  ring_mass: Int = 0,
  // The least of its rings' outer radii, or infinity if it has none.
  least_outer_radius: F64 = F64.infinity(),
}

// What the library keeps of a listed body. The dome only ever gets a `Body` that's made from it.
pub data BodyState {
  id: Id,
  // This includes the mass of its rings.
  mass: Mass,
  radius: F64,
  makeup: Makeup,
  position: Vector,
  velocity: Vector,
  rings: Rings = Rings(),
  age: F64 = 0.0,
}

pub fn BodyState.new(id: Id, launch: Launch) -> BodyState fails Refusal {
  claim succeeds == launch.is_within_limits()
  claim if succeeds {
    result.id == id
      and result.mass == launch.mass
      and result.outweighs_rings()
      and result.rings.all().is_empty()
  }

  Launch { radius, makeup, position, velocity, .. } = launch
  mass = Mass.of(launch.mass) else fail :bad_mass
  if not smallest <= radius <= largest { fail :bad_radius }
  check_motion(position, velocity)

  BodyState { id, mass, radius, makeup, position, velocity }
}

pub fn check_motion(position: Vector, velocity: Vector) fails Refusal {
  if not position.length() <= largest { fail :bad_position }
  if not velocity.length() <= largest { fail :bad_velocity }
}

pub fn BodyState.point(self, gravity: F64) -> Point {
  Point { pull: gravity * F64(@mass), radius: @radius, position: @position, velocity: @velocity }
}

// Returns the body's mass without its rings.
pub fn BodyState.globe_mass(self) -> Mass {
  proved require @outweighs_rings()
  claim result == @mass - @rings.all().sum(ring => ring.mass)

  @mass - @rings.mass
}

// Returns the body as the dome sees it after this much more time, which has taken it to `point`.
pub fn BodyState.seen_after(self, duration: F64, point: Point) -> Body {
  Body {
    id: @id,
    mass: @mass,
    radius: @radius,
    makeup: @makeup,
    position: point.position,
    velocity: point.velocity,
    rings: @rings.seen_around(@radius),
    age: @age + duration,
    ring_mass: @rings.mass,
    least_outer_radius: @rings.least_outer_radius(),
  }
}

pub spec fn BodyState.outweighs_rings(self) -> Bool { @rings.mass < @mass }

pub spec fn all_outweigh_rings(bodies: [BodyState]) -> Bool {
  every body in bodies { body.outweighs_rings() }
}

pub spec fn mass_of(bodies: [BodyState]) -> Int { bodies.sum(body => body.mass) }

pub spec fn count_with_id(bodies: [BodyState], id: Id) -> Int {
  bodies.count(body => body.id == id)
}

// Of two equal masses, the older body counts as the heavier.
pub fn sort_heaviest_first(edit bodies: List<BodyState>) {
  claim mass_of(bodies) == mass_of(old bodies)
  claim every id: Id { count_with_id(bodies, id) == count_with_id(old bodies, id) }
  claim if all_outweigh_rings(old bodies) { all_outweigh_rings(bodies) }

  bodies.sort_by(body => (-body.mass, body.id))
}
