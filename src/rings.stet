// Keeps one body's rings, so that a step or a throw never has to go through them all. On average, a
// body that grows only pays for the rings that it covers.

import ./body { Id, Mass }
import ./gravity { Vector }

// What's left of a moon: a flat band around its planet.
pub data Ring {
  // The moon that it was made from.
  moon: Id,
  mass: Mass,
  inner_radius: F64,
  outer_radius: F64,
  // A unit vector square to the ring. Seen from its tip, the rubble goes counterclockwise.
  normal: Vector,
}

pub type Rings {
  // Oldest first. A ring that's covered leaves a gap for a while, since closing it each time would
  // mean shifting all the newer rings.
  slots: List<Slot> = [],
  // The innermost comes first.
  edges: Heap<Edge> = Heap(),
  pub readonly mass: Int = 0,
}
  claim @mass == rings_in(@slots).sum(ring => ring.mass)
  claim has_edges(@slots, @edges)

// A ring, or with no mass the gap that one has left. An optional Ring would be larger, and would
// slow each copy of a system.
type Slot { moon: Id, mass: Int, inner_radius: F64, outer_radius: F64, normal: Vector }

fn Slot.ring(self) -> Ring? {
  Slot { moon, inner_radius, outer_radius, normal, .. } = self
  Ring { moon, mass: try Mass.of(@mass), inner_radius, outer_radius, normal }
}

// A ring's outer edge, and where to find that ring.
type Edge { radius: F64, slot: Size }

// The rest only repeats the slots. This lets a test compare two systems.
pub Rings is Equal {
  fn equals(self, other: Rings) -> Bool { @slots == other.slots }
}

// Returns the rings, oldest first, as they were made.
pub spec fn Rings.all(self) -> [Ring] { rings_in(@slots) }

pub spec fn count_made_from(rings: [Ring], moon: Id) -> Int {
  claim every ring in rings {
    if ring.moon == moon { result > 0 }
  }

  rings.count(ring => ring.moon == moon)
}

spec fn rings_in(slots: [Slot]) -> [Ring] { slots.filter_map(slot => slot.ring()) }

// Says that there's one edge for each ring, and no other.
spec fn has_edges(slots: [Slot], edges: Heap<Edge>) -> Bool {
  opaque

  every slot: Size {
    edges.items().count(edge => edge.slot == slot)
      == if slot < slots.size and slots[slot].ring() is not none { 1 } else { 0 }
  }
}

pub fn Rings.new() -> Rings { Rings {} }

pub fn Rings.add(edit self, ring: Ring) {
  proved require @mass + ring.mass <= Int.max_value()
  claim identical(@all(), (old self).all() + [ring])

  Ring { moon, mass, inner_radius, outer_radius, normal } = ring
  @edges.push(Edge { radius: outer_radius, slot: @slots.size }, is_inside)
  @slots.push(Slot { moon, mass, inner_radius, outer_radius, normal })
  @mass += mass
}

// Takes away and returns the rings that a globe of this radius wholly covers.
pub fn Rings.take_covered(edit self, radius: F64) -> List<Ring> {
  claim @mass <= old @mass
  claim every ring in @all() + result {
    any own in (old self).all() { identical(own, ring) }
  }

  claim every moon: Id {
    count_made_from(@all(), moon) + count_made_from(result, moon)
      == count_made_from((old self).all(), moon)
  }

  var covered = List<Ring>()
  while @take_one_covered(radius) is some(ring) {
    decreases @edges.size

    covered.push(ring)
  }

  // Waiting until an eighth are gaps keeps this work in proportion to the rings that were covered.
  if @slots.size - @edges.size > @slots.size / 8 { @close_gaps() }
  covered
}

fn Rings.take_one_covered(edit self, radius: F64) -> Ring? {
  claim if result is none { identical(self, old self) }
  claim if result is not none { @edges.size < old @edges.size and @mass <= old @mass }
  claim if result is some(ring) {
    any own in (old self).all() { identical(own, ring) }
  }

  claim every ring in @all() {
    any own in (old self).all() { identical(own, ring) }
  }

  claim every moon: Id {
    count_made_from(@all(), moon) + (if result?.moon == moon { 1 } else { 0 })
      == count_made_from((old self).all(), moon)
  }

  if @least_outer_radius() > radius { return none }
  Edge { slot, .. } = try @edges.pop(is_inside)
  prove (old @edges).items().count(edge => edge.slot == slot) > 0
  spec before = @slots
  ring = @slots[slot].ring() else never
  @slots[slot].mass = 0
  prove identical(before, before[..slot] + [before[slot]] + before[slot + 1..])
  prove identical(
    rings_in(before),
    rings_in(before[..slot]) + [ring] + rings_in(before[slot + 1..]),
  )
  prove identical(@slots, before[..slot] + [@slots[slot]] + before[slot + 1..])
  prove identical(rings_in(@slots), rings_in(before[..slot]) + rings_in(before[slot + 1..]))
  @mass -= ring.mass
  ring
}

fn Rings.close_gaps(edit self) {
  claim identical(@all(), (old self).all())

  proof gaps_hold_no_rings(@slots)
  @slots.retain(slot => slot.ring() is not none)
  @edges.clear()
  for at, slot in @slots {
    invariant has_edges(@slots[..at], @edges)

    @edges.push(Edge { radius: slot.outer_radius, slot: at }, is_inside)
  }
}

// Returns the rings, oldest first, without any part of one that's inside a globe of this radius.
// Nothing else reads an inner radius, so cutting those parts away can wait until now.
pub fn Rings.seen_around(self, radius: F64) -> List<Ring> {
  claim result.sum(ring => ring.mass) == @mass

  var seen = List<Ring>()
  seen.reserve(@edges.size)
  for at, slot in @slots {
    invariant seen.sum(ring => ring.mass) == rings_in(@slots[..at]).sum(ring => ring.mass)

    ring = slot.ring() else continue
    seen.push(Ring { ..ring, inner_radius: max(ring.inner_radius, radius) })
  }

  seen
}

pub fn Rings.least_outer_radius(self) -> F64 { @edges.peek()?.radius else F64.infinity() }

fn is_inside(a: Edge, b: Edge) -> Bool { a.radius < b.radius }

proof fn gaps_hold_no_rings(slots: [Slot]) {
  claim identical(rings_in(slots.filter(slot => slot.ring() is not none)), rings_in(slots))
}
