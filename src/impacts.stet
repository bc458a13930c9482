// Merges the bodies that touch.

import ./body { Body, mass_of, sort_heaviest_first }
import ./event { Event }

// Resolves every impact, including those that an earlier one causes, and returns them in order. The
// bodies come in heaviest first, and are left that way.
pub fn resolve(edit bodies: List<Body>, time: F64) -> List<Event> {
  claim mass_of(bodies) == mass_of(old bodies)
  claim terminates

  var events = List<Event>()
  loop {
    invariant mass_of(bodies) == mass_of(old bodies)
    decreases bodies.size

    (heavier, lighter) = find_pair(bodies, are_touching) else return events
    victim = bodies.remove(lighter)
    merge(edit bodies[heavier], victim)
    events.push(Event { time, body: victim.id, what: :merged_into, other: bodies[heavier].id })
    sort_heaviest_first(edit bodies)
  }
}

fn find_pair(bodies: [Body], matches: pure fn(Body, Body) -> Bool) -> (Size, Size)? {
  claim if result is some((heavier, lighter)) { heavier < lighter < bodies.size }

  for lighter in 1..bodies.size {
    for heavier in 0..lighter {
      if matches(bodies[heavier], bodies[lighter]) { return (heavier, lighter) }
    }
  }

  none
}

// Closer than this fraction of their distance from the origin, two bodies move too little in a step
// for a double to show it. They count as touching, or they would hang there and stop the clock.
const resolution = 1e-13

fn are_touching(a: Body, b: Body) -> Bool {
  distance_squared = (a.position - b.position).length_squared()
  contact = a.radius + b.radius
  distance_squared <= contact * contact
    or distance_squared <= resolution * resolution * a.position.length_squared()
}

// The survivor gets the volume of both.
fn merge(edit survivor: Body, victim: Body) {
  claim survivor.id == old survivor.id and survivor.mass == old survivor.mass + victim.mass

  take_in(edit survivor, victim)
  survivor.radius = (survivor.radius.powi(3) + victim.radius.powi(3)).cbrt()
}

// Adds the victim's mass, and keeps the pair's center of mass and its momentum.
fn take_in(edit survivor: Body, victim: Body) {
  survivor.mass += victim.mass
  share = F64(victim.mass) / F64(survivor.mass)
  survivor.position = survivor.position.mix(victim.position, share)
  survivor.velocity = survivor.velocity.mix(victim.velocity, share)
}
