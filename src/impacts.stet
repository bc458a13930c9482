// Merges the bodies that touch, and tears loose moons into rings.

import ./body { BodyState, Id, all_outweigh_rings, count_with_id, mass_of, sort_heaviest_first }
import ./event { Event, Happening, heir_after }
import ./ledger { Ledger }
import ./orbit { Orbit }
import ./rings { Ring }

// Resolves every impact, including those that an earlier one causes, and returns them in order. The
// bodies come in heaviest first, and are left that way.
pub fn resolve(
  edit bodies: List<BodyState>,
  edit ledger: Ledger,
  gravity_constant: F64,
  time: F64,
) -> List<Event> {
  proved require mass_of(bodies) <= Int.max_value(), all_outweigh_rings(bodies)
  proved require ledger.explains_all(bodies), every id: Id { count_with_id(bodies, id) <= 1 }
  claim ledger.explains_all(bodies) and ledger.size() == (old ledger).size()
  claim mass_of(bodies) == mass_of(old bodies)
  claim all_outweigh_rings(bodies)
  claim every event in result { event.what is :merged_into | :torn_into_ring_of }
  claim accounts_for(result, old bodies, bodies)
  claim bodies.size < old bodies.size or identical(bodies, old bodies)
  claim terminates

  var events = List<Event>()
  loop {
    invariant mass_of(bodies) == mass_of(old bodies)
    invariant accounts_for(events, old bodies, bodies)
    invariant ledger.explains_all(bodies) and ledger.size() == (old ledger).size()
    invariant bodies.size < old bodies.size or identical(bodies, old bodies)
    decreases bodies.size

    Impact { heavier, lighter, ring } =
      find_impact(bodies, gravity_constant, time) else return events
    spec before = bodies
    spec earlier = events
    victim = bodies.remove(lighter)
    prove every body in bodies { body.id != victim.id }
    prove every row, body in bodies { row == heavier or body.id != bodies[heavier].id } by {
      ids_differ(bodies, row, heavier)
    }

    prove ledger.explains_all(bodies)
    events.push(absorb(edit bodies[heavier], victim, ring, edit ledger, time))
    prove every id: Id {
      count_with_id(bodies, id) + (if id == victim.id { 1 } else { 0 }) == count_with_id(before, id)
    }

    prove count_with_id(bodies, before[heavier].id) > 0
    prove identical(events[..events.size - 1], earlier)
    prove ledger.explains_all(bodies)

    sort_heaviest_first(edit bodies)
  }
}

// Makes the victim a ring of the survivor if there's one, and otherwise part of its globe.
fn absorb(
  edit survivor: BodyState,
  victim: BodyState,
  ring: Ring?,
  edit ledger: Ledger,
  time: F64,
) -> Event {
  proved require survivor.mass + victim.mass <= Int.max_value(), survivor.outweighs_rings()
  proved require ledger.explains(survivor), ledger.explains(victim), survivor.id != victim.id
  proved require if ring is some(rubble) { rubble.moon == victim.id and rubble.mass == victim.mass }
  claim survivor.id == old survivor.id and survivor.mass == old survivor.mass + victim.mass
  claim survivor.outweighs_rings()
  claim ledger.explains(survivor) and ledger.size() == (old ledger).size()
  claim every body: BodyState {
    if body.id != victim.id and body.id != survivor.id and (old ledger).explains(body) {
      ledger.explains(body)
    }
  }

  claim result.body == victim.id and result.other == survivor.id
  claim result.what is :merged_into | :torn_into_ring_of

  prove ledger.explains_rings(survivor.id, survivor.rings.all())
  prove every own in survivor.rings.all() { ledger.has_ring(survivor.id, own.moon) }
  take_in(edit survivor, victim)
  what: Happening = if ring is some(rubble) {
    survivor.rings.add(rubble)
    :torn_into_ring_of
  } else {
    survivor.radius = (survivor.radius.powi(3) + victim.radius.powi(3)).cbrt()
    covered = survivor.rings.take_covered(survivor.radius)
    prove every own in covered { ledger.has_ring(survivor.id, own.moon) }
    ledger.note_covering(covered, victim.id)
    prove ledger.explains_rings(survivor.id, survivor.rings.all())
    prove every own in survivor.rings.all() { own.moon != victim.id }
    :merged_into
  }

  impact = Event { time, body: victim.id, what, other: survivor.id }
  ledger.note_impact(impact)
  prove ledger.explains_rings(survivor.id, survivor.rings.all())
  impact
}

proof fn ids_differ(bodies: [BodyState], a: Int, b: Int) {
  require 0 <= a < bodies.size, 0 <= b < bodies.size, count_with_id(bodies, bodies[b].id) <= 1
  claim a == b or bodies[a].id != bodies[b].id
}

// Says that the bodies that are gone are just the victims of these impacts, and that each is now
// part of a body that's left.
spec fn accounts_for(impacts: [Event], before: [BodyState], after: [BodyState]) -> Bool {
  every id: Id {
    count_with_id(after, id) + impacts.count(impact => impact.body == id)
        == count_with_id(before, id)
      and if count_with_id(before, id) > 0 { count_with_id(after, heir_after(id, impacts)) > 0 }
  }
}

// The places of two bodies in the list, and the ring that the lighter makes if it doesn't merge.
type Impact { heavier: Size, lighter: Size, ring: Ring? }

fn find_impact(bodies: [BodyState], gravity_constant: F64, time: F64) -> Impact? {
  proved require all_outweigh_rings(bodies)
  claim if result is some(impact) { impact.heavier < impact.lighter < bodies.size }
  claim if result is some(impact) and impact.ring is some(ring) {
    ring.moon == bodies[impact.lighter].id and ring.mass == bodies[impact.lighter].mass
  }

  heaviest = try bodies.first()
  any_fall = longest_fall(2.0 * heaviest.point(gravity_constant).pull, time)
  for lighter in 1..bodies.size {
    moon = bodies[lighter]

    // No pair that's farther apart than this is too close to follow, which spares most that test.
    safe_squared = resolution * max(moon.position.length_squared(), any_fall * any_fall)
    for heavier in 0..lighter {
      planet = bodies[heavier]
      distance_squared = (planet.position - moon.position).length_squared()
      contact = planet.radius + moon.radius
      merger = Impact { heavier, lighter, ring: none }
      if distance_squared <= contact * contact { return merger }
      if distance_squared > safe_squared { continue }
      if is_too_close(moon, planet, gravity_constant) { return merger }
    }

    if moon.makeup is :solid { continue }
    heavier = strongest_tide(moon, bodies[..lighter]) else continue
    ring = ring_from(moon, bodies[heavier], gravity_constant) else continue
    return Impact { heavier, lighter, ring }
  }

  none
}

// Returns the row of the only body that may tear this moon. Of equal tides, it takes the first.
fn strongest_tide(moon: BodyState, heavier: [BodyState]) -> Size? {
  proved require all_outweigh_rings(heavier)
  claim if result is some(row) { row < heavier.size and heavier[row].mass > moon.mass }

  var strongest: Size? = none, highest = 0.0
  for row, planet in heavier {
    tide = F64(planet.globe_mass()) / (planet.position - moon.position).length().powi(3)
    if planet.mass > moon.mass and tide > highest { (strongest, highest) = (row, tide) }
  }

  strongest
}

// A position is only trusted to this fraction of its distance from the origin.
const resolution = 1e-13

// The steps only keep an orbit's energy while it stays outside this fraction of its size.
const deepest_plunge = 1e-11

// Inside this fraction of an orbit's size, the steps' small errors hide what that size is.
const deepest_measurable = 1e-6

// Says that a speck is too close to another for doubles to follow. If they didn't merge, they would
// either hang there and stop the clock, or be flung apart by rounding errors.
fn is_too_close(speck: BodyState, other: BodyState, gravity_constant: F64) -> Bool {
  (a, b) = (speck.point(gravity_constant), other.point(gravity_constant))
  distance = (a.position - b.position).length()
  fall = longest_fall(a.pull + b.pull, min(speck.age, other.age))
  measured = Orbit(a, b).size()
  is_measurable = distance > deepest_measurable * measured
  size = if is_measurable { min(measured, fall) } else { fall }

  // Being off by `grain` changes the orbit's energy by grain * size / distance² of itself.
  grain = resolution * speck.position.length()
  distance <= max(grain, deepest_plunge * size) or distance * distance <= grain * size
}

// Returns about the farthest that a pair with this much pull can have fallen together in this time.
fn longest_fall(pull: F64, time: F64) -> F64 { (pull * time * time).cbrt() }

// Returns the ring that the planet's tides make of a loose moon, or none if they leave it whole.
fn ring_from(moon: BodyState, planet: BodyState, gravity_constant: F64) -> Ring? {
  proved require moon.outweighs_rings(), planet.outweighs_rings()
  claim if result is some(ring) { ring.moon == moon.id and ring.mass == moon.mass }

  // This is Roche's limit for a fluid moon, cubed, since a cube root for each pair would be slow.
  limit_cubed = (2.44 * moon.radius).powi(3) * F64(planet.globe_mass()) / F64(moon.globe_mass())
  distance = (moon.position - planet.position).length()
  if distance.powi(3) >= limit_cubed { return none }

  // Rubble only makes a ring if it neither flies away nor hits the planet.
  orbit = Orbit(moon.point(gravity_constant), planet.point(gravity_constant))
  closest = orbit.closest_approach()
  if not (orbit.is_bound() and closest > planet.radius + moon.radius) { return none }

  Ring {
    moon: moon.id,
    mass: moon.mass,
    inner_radius: closest - moon.radius,
    outer_radius: min(orbit.circular_radius(), limit_cubed.cbrt()) + moon.radius,
    normal: orbit.spin().scale(1.0 / orbit.spin().length()),
  }
}

// Adds the victim's mass, with that of its rings, and keeps the pair's center of mass and its
// momentum.
fn take_in(edit survivor: BodyState, victim: BodyState) {
  proved require survivor.mass + victim.mass <= Int.max_value()

  survivor.mass += victim.mass
  share = F64(victim.mass) / F64(survivor.mass)
  survivor.position = survivor.position.mix(victim.position, share)
  survivor.velocity = survivor.velocity.mix(victim.velocity, share)
}
