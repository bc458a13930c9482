// What the presenter has to narrate.

import ./body { Id }

// Read each of these between an event's `body` and its `other`.
pub type Happening =
  // The body hit the other, and is now part of it.
  | merged_into
  // The body was torn apart by the other's tides, and is now its newest ring.
  | torn_into_ring_of
  // The body has stayed bound to the other for a full circuit.
  | captured_by
  // The body has got away from the other, which had captured it.
  | escaped_from
  // The body is on its way out, with any moons. It has passed all that the system has captured, and
  // is too fast for the system to hold. The other is the sun, or what swallowed it.
  | left_system_of

pub data Event { time: F64, body: Id, what: Happening, other: Id }

// An event, with the bodies that share it though it doesn't name them. Those are the moons that
// leave with a planet, which only the tree of that moment can tell.
pub data News { event: Event, shared_by: List<Id> }

// Returns the body that this one is part of after these impacts, which is itself if it came
// through.
pub spec fn heir_after(id: Id, impacts: [Event]) -> Id {
  last = impacts.last() else return id
  heir = heir_after(id, impacts[..impacts.size - 1])
  if last.body == heir { last.other } else { heir }
}
