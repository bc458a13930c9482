// Keeps the family tree of what orbits what, from one step to the next, and announces its changes.
// Each kind of change has a part of its own, and `observe` puts them in order.

part family/regrouping, family/swaps, family/escapes, family/captures, family/goodbyes, family/speed

import ./body { BodyState, Id, count_with_id }
import ./circuit { Circuit }
import ./event { Event, News, heir_after }
import ./getaway { Getaway }
import ./gravity { Point, Vector }
import ./hierarchy { Bonds, find_parents, is_above }
import ./history { History, Look, ends_in_circuit, shows_circuit }
import ./orbit { Ellipse, Orbit }

// A body's place in the tree. Other bodies are named by their rows, which are the same in the tree
// and in the list of bodies.
pub data Branch {
  id: Id,
  // What it's bound to now. That's always an earlier row.
  parent_row: Size?,
  // What last captured it, unless it has escaped since. That's always an earlier row too.
  captor_row: Size?,
  // How much of a circuit it has made since it was bound to its parent, from 0 to 1.
  circuit: F64,
}

// How a listed world stands, as of the latest step, throw, removal or move. Other bodies are named
// by their ids.
pub data Standing {
  parent: Id?,
  captor: Id?,
  // It has had its goodbye, or shared its planet's, and hasn't been moved or bound into the system
  // since.
  has_left: Bool,
  // If it has a parent, this is its orbit with its moons, around that with its nearer satellites.
  orbit: Ellipse?,
}

type Member {
  id: Id,
  parent: Size? = none,
  captor: Size? = none,
  // The orbit by which it was found to be bound to its parent.
  orbit: Orbit? = none,
  circuit: Circuit = Circuit.start(Vector.zero()),
  from_captor: Getaway = Getaway(),
  from_system: Getaway = Getaway(),
  // It has had its goodbye, or shared its planet's, and hasn't been moved or in the system since.
  has_left: Bool = false,
}

spec fn Member.fits_row(self, row: Int) -> Bool {
  is_above(@parent, row) and is_above(@captor, row)
}

pub type Family {
  members: List<Member>,
  // The sun, or what swallowed it.
  pub readonly sun: Id,
  // The root of the sun's tree, from which each `from_system` is measured.
  center: Id,
  // One for each call of `observe`.
  pub readonly history: History = History(),
}
  claim every row in 0..@members.size { @members[row].fits_row(row) }
  claim any member in @members { member.id == @sun }
  claim every row in 0..@members.size {
    every other in 0..row { @members[other].id != @members[row].id }
  }
  claim every member in @members {
    if member.parent is some(row) {
      row < @members.size
        and shows_circuit(@history.looks(), member.id, @members[row].id, member.circuit)
    }
  }

pub fn Family.new(sun: Id) -> Family { Family { members: [Member { id: sun }], sun, center: sun } }

// Says that the family has exactly these bodies, in the same rows.
pub spec fn Family.lists(self, bodies: [BodyState]) -> Bool {
  @members.size == bodies.size
    and every row in 0..bodies.size { @members[row].id == bodies[row].id }
}

pub fn Family.tree(self) -> List<Branch> {
  claim result.size == @members.size
  claim every row, member in @members {
    result[row].id == member.id
      and result[row].parent_row == member.parent
      and result[row].captor_row == member.captor
  }

  @members.map(member => Branch {
    id: member.id,
    parent_row: member.parent,
    captor_row: member.captor,
    circuit: member.circuit.fraction(),
  })
}

// Returns none if the body isn't a member.
pub fn Family.standing(self, id: Id) -> Standing? {
  claim (result is not none) == any member in @members { member.id == id }

  member = try @members.first_where(each => each.id == id)
  Standing {
    parent: member.parent.map(row => @members[row].id),
    captor: member.captor.map(row => @members[row].id),
    has_left: member.has_left,
    orbit: member.orbit?.ellipse(),
  }
}

// Makes each member's parent its captor, with no announcement.
pub fn Family.settle(edit self) {
  @members =
    @members.map(member => Member { ..member, captor: member.parent, from_captor: Getaway() })
}

// Brings the tree up to date with where the members are, and returns what there is to announce.
// If the dome has just `moved` a body, that doesn't count as going around or getting away, and
// the body is free to leave again.
pub fn Family.observe(
  edit self,
  points: [Point],
  swaps: [Swap],
  time: F64,
  moved: Id? = none,
) -> List<Event> {
  require points.size == @members.size
  claim @members.size == old @members.size
  claim every row in 0..@members.size { @members[row].id == (old @members)[row].id }

  // A body that has a new parent starts its circuit again.
  claim every row, member in @members {
    if member.parent != (old @members)[row].parent { member.circuit.fraction() == 0.0 }
  }

  // No move is a part of a circuit, so none brings a capture of the moved body, or by it.
  claim every event in result {
    if event.what is :captured_by { moved != event.body and moved != event.other }
  }

  // A capture is announced only after a full circuit. The history shows the body's way around, and
  // the tree shows that it has kept its parent and completed that circuit.
  claim every event in result {
    if event.what is :captured_by {
      ends_in_circuit(@history.looks(), event) and any row in 0..@members.size {
        @members[row].parent == (old @members)[row].parent and @has_circled(row, event)
      }
    }
  }

  // Nor is one missed. A body that has completed a circuit of anything but its captor is announced,
  // unless a swap has just made that its captor.
  claim every row, member in @members {
    if member.parent is some(parent)
        and member.circuit.is_complete()
        and (old @members)[row].captor != parent
        and not swaps.any(swap => swap.may_give(row, parent)) {
      any event in result { event.what is :captured_by and @has_circled(row, event) }
    }
  }

  // It takes a new goodbye for a moved body to have left.
  claim if moved is some(id) and @has_left(id) {
    any event in result { event.what is :left_system_of }
  }

  // The history gains this look.
  claim identical(
    @history.looks(),
    (old self).history.looks() + [@look_at(points.map(point => point.position), time, moved)],
  )

  if moved is some(id) {
    @restart_getaways(id)
    @forget_goodbye(id)
  }

  @follow(points, time, moved)
  prove every row, member in @members { member.captor == (old @members)[row].captor }
  prove every row, member in @members {
    member.parent == (old @members)[row].parent or not member.circuit.is_complete()
  }

  @swap_places(swaps)
  escapes = @announce_escapes(points, time)
  captures = @announce_captures(time)
  prove every row, member in @members {
    if member.parent is some(parent)
        and member.circuit.is_complete()
        and (old @members)[row].captor != parent
        and not swaps.any(swap => swap.may_give(row, parent)) {
      any event in captures { event.what is :captured_by and @has_circled(row, event) }
    }
  }

  prove if moved is some(id) { not @has_left(id) }
  goodbyes = @update_goodbyes(points, time)
  prove every event in captures {
    any row in 0..@members.size {
      @members[row].parent == (old @members)[row].parent and @has_circled(row, event)
    }
  }

  escapes + captures + goodbyes
}

// Returns the present tree as a look, with its members at these positions.
pub spec fn Family.look_at(self, positions: [Vector], time: F64, moved: Id?) -> Look {
  look_of(@members, positions, time, moved)
}

spec fn look_of(members: [Member], positions: [Vector], time: F64, moved: Id?) -> Look {
  Look {
    time,
    ids: members.map(member => member.id),
    positions,
    parents: members.map(member => member.parent),
    moved,
  }
}

// Says that the looks, the rows, the parents and the circuits are what they were.
spec fn Family.has_orbits_of(self, before: Family) -> Bool {
  identical(@history.looks(), before.history.looks())
    and @members.size == before.members.size
    and every row, member in @members {
      member.id == before.members[row].id
        and member.parent == before.members[row].parent
        and identical(member.circuit, before.members[row].circuit)
    }
}

// Forgets each least distance that was measured to or from it.
fn Family.restart_getaways(edit self, id: Id) {
  claim @has_orbits_of(old self)
  claim every row, member in @members { member.captor == (old @members)[row].captor }

  for row in 0..@members.size {
    is_itself = @members[row].id == id
    is_its_captive = @members[row].captor is some(captor) and @members[captor].id == id
    if is_itself or is_its_captive { @members[row].from_captor = Getaway() }
    if is_itself or @center == id { @members[row].from_system = Getaway() }
  }
}

fn Family.follow(edit self, points: [Point], time: F64, moved: Id?) {
  require points.size == @members.size
  claim @members.size == old @members.size
  claim every row, member in @members {
    member.parent == (old @members)[row].parent or member.circuit.fraction() == 0.0
  }

  claim every member in @members {
    if member.parent is some(row) and (moved == member.id or moved == @members[row].id) {
      not member.circuit.is_complete()
    }
  }

  claim identical(
    @history.looks(),
    (old self).history.looks() + [@look_at(points.map(point => point.position), time, moved)],
  )

  spec before = @members
  Bonds { parents, orbits } = find_parents(points)
  @members = List.filled_by(points.size, row => {
    member = @members[row]
    parent = parents[row]
    offset = points[row].position - points[parent else row].position
    has_kept_parent = parent is not none and parent == member.parent
    is_either_moved = moved is some(id) and (member.id == id or @members[parent else row].id == id)
    circuit = if has_kept_parent and not is_either_moved {
      member.circuit.continued(offset)
    } else {
      Circuit.start(offset)
    }

    Member { ..member, parent, orbit: orbits[row], circuit }
  })

  spec look = look_of(@members, points.map(point => point.position), time, moved)
  prove every row, member in @members {
    if member.parent is some(parent) {
      shows_circuit(@history.looks() + [look], member.id, @members[parent].id, member.circuit)
    }
  } by {
    if member.parent is some(parent) {
      history.look_extends_circuit(
        @history.looks(),
        look,
        member.id,
        @members[parent].id,
        before[row].circuit,
      )
    }
  }

  @history.record(proof_only(look))
}

fn Family.descends_from(self, row: Size, ancestor: Size) -> Bool {
  require row < @members.size

  var at = row
  while at > ancestor { at = @members[at].parent else return false }
  at == ancestor
}

// The system is the tree that the sun is in.
fn Family.system_root(self) -> Size {
  sun = @members.find_where(member => member.id == @sun) else never
  @root_of(sun)
}

fn Family.root_of(self, row: Size) -> Size {
  require row < @members.size
  claim result <= row

  var at = row
  while @members[at].parent is some(parent) { at = parent }
  at
}
