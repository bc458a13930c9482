// Follows each world through the impacts and removals, one at a time, by the rules in NOTES.md. It
// shares no code with the library, and works out for itself when a ring is covered.

import /moons { Forecast, Progress, System }
import /src/body { Body }
import /src/event { Event }
import ./model { Model }
import ./newton { pull_of }
import ./scenes { in_globe, in_ring, taken_out }

data World {
  thrown_mass: Int,
  // This is the world itself while it's listed, and none once it's been taken out.
  holder: Int?,
  ring: Int? = none,
  unlisted_since: F64? = none,
  story: List<Event> = [],
}

pub data Worlds { all: Map<Int, World> = Map(), ring_edges: Map<Int, F64> = Map() }

pub fn Worlds.throw(edit self, body: Body) {
  @all[body.id] = World { thrown_mass: body.mass, holder: body.id }
}

pub fn Worlds.remove(edit self, id: Int, time: F64) {
  @all[id].unlisted_since = time
  for _, edit world in @all {
    if world.holder == id { (world.holder, world.ring) = (none, none) }
  }
}

// Takes the bodies as they were just before the impact.
pub fn Worlds.apply_impact(edit self, impact: Event, bodies: [Body]) {
  victim = bodies.first_where(body => body.id == impact.body) else panic("no victim")
  survivor = bodies.first_where(body => body.id == impact.other) else panic("no survivor")
  is_merger = impact.what is :merged_into
  if not is_merger { @ring_edges[victim.id] = @ring_edge(victim, survivor) }

  radius = (victim.radius.powi(3) + survivor.radius.powi(3)).cbrt()
  @all[victim.id].unlisted_since = impact.time
  @all[survivor.id].story.push(impact)
  for _, edit world in @all {
    is_covered = is_merger and world.ring is some(ring) and @ring_edges[ring] <= radius
    if world.holder == victim.id or (world.holder == survivor.id and is_covered) {
      world.holder = survivor.id
      world.ring = if is_merger { none } else { victim.id }
      world.story.push(impact)
    }
  }
}

// Takes an event that isn't an impact, with the tree of that moment.
pub fn Worlds.tell(edit self, event: Event, model: Model) {
  for id, edit world in @all {
    if world.holder != id { continue }
    shares_goodbye = event.what is :left_system_of and model.is_in_branch(id, event.body)
    if id == event.body or id == event.other or shares_goodbye { world.story.push(event) }
  }
}

pub fn Worlds.start_stories(edit self) {
  for _, edit world in @all { world.story = [] }
}

// Takes the system from when the stories were started, and what this many steps have made of it.
pub fn Worlds.check_forecasts(self, start: System, steps: Int, end: System) {
  // A lone body takes no steps, so it arrives at any time.
  (progress, time) = if end.tree().size == 1 {
    (Progress.arrived, 1e30)
  } else {
    (Progress.out_of_steps, end.time())
  }

  for id, world in @all {
    expected = Forecast { progress, time, report: end.report(id), story: world.story }
    expect start.forecast(id, 1e30, steps) == expected
  }
}

fn Worlds.ring_edge(self, moon: Body, planet: Body) -> F64 {
  spin = (moon.position - planet.position).cross(moon.velocity - planet.velocity)
  circle = spin.length_squared() / (pull_of(moon) + pull_of(planet))
  ratio = F64(@mass_in(planet.id, none)) / F64(@mass_in(moon.id, none))
  min(circle, 2.44 * moon.radius * ratio.cbrt()) + moon.radius
}

// Returns the thrown masses in one of a body's rings, or else in its globe.
fn Worlds.mass_in(self, holder: Int, ring: Int?) -> Int {
  inside = @all.values().filter(world => world.holder == holder and world.ring == ring)
  inside.sum(world => world.thrown_mass)
}

pub fn Worlds.check(self, system: System, bodies: [Body]) {
  for id, world in @all {
    report = system.report(id)
    expect report.thrown_mass == world.thrown_mass
    match (world.unlisted_since, world.holder, world.ring) {
      (none, _, _) => expect report.fate is :still_a_world(_)
      (some(since), none, _) => expect report.fate == taken_out(since)
      (some(since), some(holder), none) => expect report.fate == in_globe(holder, since)
      (some(since), some(holder), some(ring)) => expect report.fate == in_ring(holder, ring, since)
    }
  }

  expect system.report(@all.size) fails :never_given_out
  for body in bodies {
    expect body.mass - body.rings.sum(ring => ring.mass) == @mass_in(body.id, none)
    expect body.rings.all(ring => ring.mass == @mass_in(body.id, ring.moon))
  }
}
