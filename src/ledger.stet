// Remembers every world that was ever thrown in, and where its mass went.
//
// A world that's gone only names the body that took it in, so an impact changes one entry, however
// many worlds its victim held. A body only goes into one that's at least as heavy, which doubles
// its mass, so the trail from a world to its holder has fewer than 63 links.

import ./body { BodyState, Id, Mass }
import ./event { Event }
import ./family { Standing }
import ./rings { Ring, count_made_from }

// What has become of a world.
pub data Report { thrown_mass: Mass, fate: Fate }

pub type Fate = still_a_world(Standing) | in_globe(InGlobe) | in_ring(InRing) | taken_out(TakenOut)

pub data InGlobe {
  // The listed body that has its mass now.
  holder: Id,
  // When the world itself stopped being listed.
  unlisted_since: F64,
}

pub data InRing {
  holder: Id,
  // The moon that the ring was made from.
  ring: Id,
  unlisted_since: F64,
}

// It was taken out by itself, or later with its holder.
pub data TakenOut { unlisted_since: F64 }

pub spec fn Fate.is_held_by(self, holder: Id) -> Bool {
  (self is :in_globe(globe) and globe.holder == holder)
    or (self is :in_ring(ring) and ring.holder == holder)
}

pub spec fn Fate.is_in_ring(self, holder: Id, moon: Id) -> Bool {
  self is :in_ring(place) and place.holder == holder and place.ring == moon
}

type Entry {
  thrown_mass: Mass,
  // What it merged into, or was torn into a ring of.
  taken_in_by: Id? = none,
  // It was torn apart, and that body never grew over the ring.
  is_ring: Bool = false,
  // This means nothing while it's listed.
  unlisted_since: F64 = 0.0,
}

// Where a world's trail ends. The carrier is the body that brought it into its holder, or else the
// world itself.
pub spec data Place { mass: Int, holder: Id, carrier: Id, links: Int }

pub type Ledger {
  entries: Map<Id, Entry>,
  // For each ring that a planet has grown over, this has the body whose merger did that.
  covered_by: Map<Id, Id> = Map(),
  // One for each id.
  places: ProofOnly<List<Place>> = proof_only([]),
}
  claim every id: Id { @entries.has(id) == (id < @places.size) }
  claim every id: Id { id >= @places.size or ends_trail(@places, @entries, id) }
  claim every place in @places {
    @places.get(place.holder)?.holder == place.holder
      and @places.get(place.carrier)?.holder == place.holder
  }

// The places hold nothing at run time. This lets a test compare two systems.
pub Ledger is Equal {
  fn equals(self, other: Ledger) -> Bool {
    @entries == other.entries and @covered_by == other.covered_by
  }
}

spec fn ends_trail(places: [Place], entries: Map<Id, Entry>, id: Id) -> Bool {
  place = places.get(id) else return false
  entry = entries.get(id) else return false
  place.mass == entry.thrown_mass and place.links >= 0 and match entry.taken_in_by {
    none => place.holder == id and place.carrier == id and place.links == 0
    some(next) => places.get(next) is some(onward)
      and place.holder == onward.holder
      and place.holder != id
      and place.carrier == (if onward.holder == next { id } else { onward.carrier })
      and place.links == onward.links + 1
  }
}

// Returns how many ids have been given out.
pub spec fn Ledger.size(self) -> Int { @places.size }

pub spec fn Ledger.all_places(self) -> [Place] { @places }

// Says that the world is listed, or was taken out by itself.
pub spec fn Ledger.is_whole(self, id: Id) -> Bool {
  @entries.get(id) is some(entry) and entry.taken_in_by is none
}

pub spec fn Ledger.has_ring(self, planet: Id, moon: Id) -> Bool {
  @entries.get(moon) is some(entry) and entry.is_ring and entry.taken_in_by == planet
}

// Returns the thrown masses of a body and all that it holds.
pub spec fn Ledger.mass_held(self, holder: Id) -> Int { held(@places, holder) }

// Returns the thrown masses that came into the holder with this body.
pub spec fn Ledger.mass_carried(self, holder: Id, carrier: Id) -> Int {
  carried(@places, holder, carrier)
}

// Says that the body's mass, its rings and their masses are just those of its worlds.
pub spec fn Ledger.explains(self, body: BodyState) -> Bool {
  opaque

  @is_whole(body.id)
    and @mass_held(body.id) == body.mass
    and @explains_rings(body.id, body.rings.all())
}

pub spec fn Ledger.explains_rings(self, planet: Id, rings: [Ring]) -> Bool {
  (every ring in rings { @mass_carried(planet, ring.moon) == ring.mass }) and every moon: Id {
    count_made_from(rings, moon) == if @has_ring(planet, moon) { 1 } else { 0 }
  }
}

pub spec fn Ledger.explains_all(self, bodies: [BodyState]) -> Bool {
  every body in bodies { @explains(body) }
}

pub fn Ledger.new(sun: BodyState) -> Ledger {
  proved require sun.id == 0, sun.rings.all().is_empty()
  claim result.size() == 1 and result.explains(sun)

  var ledger = Ledger { entries: Map() }
  ledger.note_throw(sun)
  ledger
}

pub fn Ledger.note_throw(edit self, body: BodyState) {
  proved require body.id == @size(), body.rings.all().is_empty()
  claim @size() == body.id + 1 and @explains(body)
  claim every other: BodyState {
    if (old self).explains(other) { @explains(other) }
  }

  @entries[body.id] = Entry { thrown_mass: body.mass }
  @places =
    proof_only(@places + [Place { mass: body.mass, holder: body.id, carrier: body.id, links: 0 }])
}

pub fn Ledger.note_impact(edit self, impact: Event) {
  spec victim = impact.body
  spec survivor = impact.other

  proved require @is_whole(impact.body), @is_whole(impact.other), impact.body != impact.other
  claim @size() == (old self).size() and @is_whole(survivor)
  claim every body: BodyState {
    if body.id != victim and body.id != survivor and (old self).explains(body) { @explains(body) }
  }

  claim @mass_held(survivor) == (old self).mass_held(survivor) + (old self).mass_held(victim)
  claim every moon: Id {
    @mass_carried(survivor, moon)
      == if moon == victim {
        (old self).mass_held(victim)
      } else {
        (old self).mass_carried(survivor, moon)
      }
  }

  claim every moon: Id {
    @has_ring(survivor, moon)
      == if moon == victim {
        impact.what is :torn_into_ring_of
      } else {
        (old self).has_ring(survivor, moon)
      }
  }

  edit entry = @entries[impact.body]
  entry.taken_in_by = impact.other
  entry.is_ring = impact.what is :torn_into_ring_of
  entry.unlisted_since = impact.time
  @places = proof_only(after_impact(@places, victim, survivor))
}

pub fn Ledger.note_covering(edit self, rings: [Ring], victim: Id) {
  proved require every ring in rings { ring.moon < @size() }
  claim identical(@places, old @places)
  claim every id: Id { @is_whole(id) == (old self).is_whole(id) }
  claim every planet: Id {
    every moon: Id {
      @has_ring(planet, moon)
        == ((old self).has_ring(planet, moon) and count_made_from(rings, moon) == 0)
    }
  }

  for ring in rings {
    @entries[ring.moon].is_ring = false
    @covered_by[ring.moon] = victim
  }
}

pub fn Ledger.note_removal(edit self, id: Id, time: F64) {
  proved require @is_whole(id)
  claim @size() == (old self).size()
  claim every body: BodyState {
    if (old self).explains(body) { @explains(body) }
  }

  @entries[id].unlisted_since = time
}

pub fn Ledger.thrown_mass(self, id: Id) -> Mass {
  proved require id < @size()
  claim result == @places[id].mass

  @entries[id].thrown_mass
}

// Returns what became of a world that isn't one of the listed `bodies`.
pub fn Ledger.fate(self, id: Id, bodies: [BodyState]) -> Fate {
  proved require id < @size(), not (@is_whole(id) and bodies.any(body => body.id == id))
  spec place = @places[id]
  spec is_held = bodies.any(body => body.id == place.holder)
  spec is_ring = @has_ring(place.holder, place.carrier)

  claim match result {
    :still_a_world(_) => false
    :in_globe(found) => is_held and not is_ring and found.holder == place.holder
    :in_ring(found) =>
      is_held and is_ring and found.holder == place.holder and found.ring == place.carrier
    :taken_out(_) => not is_held
  }

  claim terminates

  unlisted_since = @entries[id].unlisted_since
  var holder = id, carrier = id
  while @entries[holder].taken_in_by is some(next) {
    invariant holder < @size() and carrier < @size()
    invariant @places[holder].holder == place.holder
    invariant if @is_whole(holder) {
      carrier == place.carrier and (holder == id or @entries[carrier].taken_in_by == holder)
    } else {
      @places[holder].carrier == place.carrier
    }

    decreases @places[holder].links

    (holder, carrier) = (next, holder)
  }

  if not bodies.any(body => body.id == holder) {
    :taken_out(TakenOut { unlisted_since })
  } else if @entries[carrier].is_ring {
    :in_ring(InRing { holder, ring: carrier, unlisted_since })
  } else {
    :in_globe(InGlobe { holder, unlisted_since })
  }
}

// Says that this event, which the ledger has seen, gave the world another holder or ended its
// ring. A body is only ever the victim of one impact, so its id tells which that is.
pub fn Ledger.fate_was_changed_by(self, id: Id, event: Event) -> Bool {
  proved require id < @size()
  claim terminates

  if event.what is not (:merged_into | :torn_into_ring_of) { return false }

  var carrier = id
  loop {
    decreases @places[carrier].links

    if carrier == event.body or @covered_by.get(carrier) == event.body { return true }
    carrier = @entries[carrier].taken_in_by else return false
  }
}

spec fn held(places: [Place], holder: Id) -> Int {
  places.sum(place => if place.holder == holder { place.mass } else { 0 })
}

spec fn carried(places: [Place], holder: Id, carrier: Id) -> Int {
  places.sum(place => if place.holder == holder and place.carrier == carrier {
    place.mass
  } else {
    0
  })
}

spec fn after_impact(places: [Place], victim: Id, survivor: Id) -> [Place] {
  places.map(place => if place.holder == victim {
    Place { ..place, holder: survivor, carrier: victim, links: place.links + 1 }
  } else {
    place
  })
}

proof fn impact_adds_to_holder(places: [Place], victim: Id, survivor: Id, holder: Id) {
  about held(after_impact(places, victim, survivor), holder)
  claim if holder != victim {
    held(after_impact(places, victim, survivor), holder)
      == held(places, holder) + if holder == survivor { held(places, victim) } else { 0 }
  }
}

proof fn impact_adds_to_carrier(
  places: [Place],
  victim: Id,
  survivor: Id,
  holder: Id,
  carrier: Id,
) {
  about carried(after_impact(places, victim, survivor), holder, carrier)
  claim if holder != victim {
    carried(after_impact(places, victim, survivor), holder, carrier)
      == carried(places, holder, carrier)
        + if holder == survivor and carrier == victim { held(places, victim) } else { 0 }
  }
}
