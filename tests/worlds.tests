// Follows each world through the impacts and removals, one at a time, by the rules in NOTES.md. It
// shares no code with the library, and works out for itself when a ring is covered.

import /moons { System }
import /src/body { Body }
import /src/event { Event }
import ./newton { pull_of }
import ./scenes { in_globe, in_ring, taken_out }

data World {
  thrown_mass: Int,
  // This is the world itself while it's listed, and none once it's been taken out.
  holder: Int?,
  ring: Int? = none,
  unlisted_since: F64? = none,
}

pub data Worlds { all: Map<Int, World> = Map(), ring_edges: Map<Int, F64> = Map() }

pub fn Worlds.throw(edit self, body: Body) {
  @all[body.id] = World { thrown_mass: body.mass, holder: body.id }
}

pub fn Worlds.remove(edit self, id: Int, time: F64) {
  @all[id].unlisted_since = time
  for _, edit world in @all {
    if world.holder == id { (world.holder, world.ring) = (none, none) }
  }
}

// Takes the bodies as they were just before the impact.
pub fn Worlds.apply_impact(edit self, impact: Event, bodies: [Body]) {
  victim = bodies.first_where(body => body.id == impact.body) else panic("no victim")
  survivor = bodies.first_where(body => body.id == impact.other) else panic("no survivor")
  is_merger = impact.what is :merged_into
  if not is_merger { @ring_edges[victim.id] = @ring_edge(victim, survivor) }

  radius = (victim.radius.powi(3) + survivor.radius.powi(3)).cbrt()
  @all[victim.id].unlisted_since = impact.time
  for _, edit world in @all {
    is_covered = is_merger and world.ring is some(ring) and @ring_edges[ring] <= radius
    if world.holder == victim.id or (world.holder == survivor.id and is_covered) {
      world.holder = survivor.id
      world.ring = if is_merger { none } else { victim.id }
    }
  }
}

fn Worlds.ring_edge(self, moon: Body, planet: Body) -> F64 {
  spin = (moon.position - planet.position).cross(moon.velocity - planet.velocity)
  circle = spin.length_squared() / (pull_of(moon) + pull_of(planet))
  ratio = F64(@mass_in(planet.id, none)) / F64(@mass_in(moon.id, none))
  min(circle, 2.44 * moon.radius * ratio.cbrt()) + moon.radius
}

// Returns the thrown masses in one of a body's rings, or else in its globe.
fn Worlds.mass_in(self, holder: Int, ring: Int?) -> Int {
  inside = @all.values().filter(world => world.holder == holder and world.ring == ring)
  inside.sum(world => world.thrown_mass)
}

pub fn Worlds.check(self, system: System, bodies: [Body]) {
  for id, world in @all {
    report = system.report(id)
    expect report.thrown_mass == world.thrown_mass
    match (world.unlisted_since, world.holder, world.ring) {
      (none, _, _) => expect report.fate is :still_a_world(_)
      (some(since), none, _) => expect report.fate == taken_out(since)
      (some(since), some(holder), none) => expect report.fate == in_globe(holder, since)
      (some(since), some(holder), some(ring)) => expect report.fate == in_ring(holder, ring, since)
    }
  }

  expect system.report(@all.size) fails :never_given_out
  for body in bodies {
    expect body.mass - body.rings.sum(ring => ring.mass) == @mass_in(body.id, none)
    expect body.rings.all(ring => ring.mass == @mass_in(body.id, ring.moon))
  }
}
