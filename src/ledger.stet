// Remembers every world that was ever thrown in, and where its mass went.
//
// A world that's gone only names the body that took it in, so an impact changes one entry, however
// many worlds its victim held. A body only goes into one that's at least as heavy, which doubles
// its mass, so the trail from a world to its holder has fewer than 63 links.

import ./body { Body, Id, Mass }
import ./event { Event }
import ./family { Standing }

// What has become of a world.
pub data Report { thrown_mass: Mass, fate: Fate }

pub type Fate = still_a_world(Standing) | in_globe(InGlobe) | in_ring(InRing) | taken_out(TakenOut)

pub data InGlobe {
  // The listed body that has its mass now.
  holder: Id,
  // When the world itself stopped being listed.
  unlisted_since: F64,
}

pub data InRing {
  holder: Id,
  // The moon that the ring was made from.
  ring: Id,
  unlisted_since: F64,
}

// It was taken out by itself, or later with its holder.
pub data TakenOut { unlisted_since: F64 }

type Entry {
  thrown_mass: Mass,
  // What it merged into, or was torn into a ring of.
  taken_in_by: Id? = none,
  // It was torn apart, and that body never grew over the ring.
  is_ring: Bool = false,
  // This means nothing while it's listed.
  unlisted_since: F64 = 0.0,
}

pub type Ledger {
  entries: Map<Id, Entry>,
  // For each ring that a planet has grown over, this has the body whose merger did that.
  covered_by: Map<Id, Id> = Map(),
}

pub fn Ledger.new(sun: Body) -> Ledger {
  var ledger = Ledger { entries: Map() }
  ledger.note_throw(sun)
  ledger
}

pub fn Ledger.note_throw(edit self, body: Body) {
  @entries[body.id] = Entry { thrown_mass: body.mass }
}

pub fn Ledger.note_impact(edit self, impact: Event) {
  edit entry = @entries[impact.body]
  entry.taken_in_by = impact.other
  entry.is_ring = impact.what is :torn_into_ring_of
  entry.unlisted_since = impact.time
}

pub fn Ledger.note_covering(edit self, ring: Id, victim: Id) {
  @entries[ring].is_ring = false
  @covered_by[ring] = victim
}

pub fn Ledger.note_removal(edit self, id: Id, time: F64) { @entries[id].unlisted_since = time }

pub fn Ledger.thrown_mass(self, id: Id) -> Mass { @entries[id].thrown_mass }

// Returns what became of a world that isn't one of the listed `bodies`.
pub fn Ledger.fate(self, id: Id, bodies: [Body]) -> Fate {
  unlisted_since = @entries[id].unlisted_since

  // The carrier is the body that brought the world into its holder.
  var holder = id, carrier = id
  while @entries[holder].taken_in_by is some(next) { (holder, carrier) = (next, holder) }

  if not bodies.any(body => body.id == holder) {
    :taken_out(TakenOut { unlisted_since })
  } else if @entries[carrier].is_ring {
    :in_ring(InRing { holder, ring: carrier, unlisted_since })
  } else {
    :in_globe(InGlobe { holder, unlisted_since })
  }
}

// Says that this event, which the ledger has seen, moved the world to another holder or out of its
// ring. A body is only ever the victim of one impact, so its id tells which that is.
pub fn Ledger.was_moved_by(self, id: Id, event: Event) -> Bool {
  if event.what is not (:merged_into | :torn_into_ring_of) { return false }

  var carrier = id
  loop {
    if carrier == event.body or @covered_by.get(carrier) == event.body { return true }
    carrier = @entries[carrier].taken_in_by else return false
  }
}
