// Keeps the family tree of what orbits what, from one step to the next, and announces its changes.

import ./body { BodyState, Id, count_with_id }
import ./circuit { Circuit }
import ./event { Event, News, heir_after }
import ./getaway { Getaway }
import ./gravity { Point, Vector }
import ./hierarchy { Bonds, find_parents, is_above }
import ./history { History, Look, ends_in_circuit, shows_circuit }
import ./orbit { Ellipse, Orbit }

// A body's place in the tree. Other bodies are named by their rows, which are the same in the tree
// and in the list of bodies.
pub data Branch {
  id: Id,
  // What it's bound to now. That's always an earlier row.
  parent_row: Size?,
  // What last captured it, unless it has escaped since. That's always an earlier row too.
  captor_row: Size?,
  // How much of a circuit it has made since it was bound to its parent, from 0 to 1.
  circuit: F64,
}

// How a listed world stands, as of the latest step, throw, removal or move. Other bodies are named
// by their ids.
pub data Standing {
  parent: Id?,
  captor: Id?,
  // It has had its goodbye, or shared its planet's, and hasn't been moved or bound into the system
  // since.
  has_left: Bool,
  // If it has a parent, this is its orbit with its moons, around that with its nearer satellites.
  orbit: Ellipse?,
}

type Member {
  id: Id,
  parent: Size? = none,
  captor: Size? = none,
  // The orbit by which it was found to be bound to its parent.
  orbit: Orbit? = none,
  circuit: Circuit = Circuit.start(Vector.zero()),
  from_captor: Getaway = Getaway(),
  from_system: Getaway = Getaway(),
  // It has had its goodbye, or shared its planet's, and hasn't been moved or in the system since.
  has_left: Bool = false,
}

spec fn Member.fits_row(self, row: Int) -> Bool {
  is_above(@parent, row) and is_above(@captor, row)
}

// A body that has just outgrown its captor, and maybe that one's, and so on up. All are rows.
pub type Swap {
  grown: Size,
  // Its own comes first. One that was swallowed is given as its heir, which may be the grown body.
  old_captors: List<Size>,
  // What had captured the topmost of them.
  outer_captor: Size?,
}

// A swap only gives bodies to the grown one, and the grown one to its outer captor.
pub spec fn Swap.may_give(self, row: Int, captor: Size) -> Bool {
  if row == @grown { @outer_captor == captor } else { @grown == captor }
}

pub type Family {
  members: List<Member>,
  // The sun, or what swallowed it.
  pub readonly sun: Id,
  // The root of the sun's tree, from which each `from_system` is measured.
  center: Id,
  // One for each call of `observe`.
  pub readonly history: History = History(),
}
  claim every row in 0..@members.size { @members[row].fits_row(row) }
  claim any member in @members { member.id == @sun }
  claim every row in 0..@members.size {
    every other in 0..row { @members[other].id != @members[row].id }
  }
  claim every member in @members {
    if member.parent is some(row) {
      row < @members.size
        and shows_circuit(@history.looks(), member.id, @members[row].id, member.circuit)
    }
  }

pub fn Family.new(sun: Id) -> Family { Family { members: [Member { id: sun }], sun, center: sun } }

// Says that the family has exactly these bodies, in the same rows.
pub spec fn Family.lists(self, bodies: [BodyState]) -> Bool {
  @members.size == bodies.size
    and every row in 0..bodies.size { @members[row].id == bodies[row].id }
}

pub spec fn Family.has_left(self, id: Int) -> Bool {
  any member in @members { member.id == id and member.has_left }
}

pub fn Family.tree(self) -> List<Branch> {
  claim result.size == @members.size
  claim every row, member in @members {
    result[row].id == member.id
      and result[row].parent_row == member.parent
      and result[row].captor_row == member.captor
  }

  @members.map(member => Branch {
    id: member.id,
    parent_row: member.parent,
    captor_row: member.captor,
    circuit: member.circuit.fraction(),
  })
}

// Returns none if the body isn't a member.
pub fn Family.standing(self, id: Id) -> Standing? {
  claim (result is not none) == any member in @members { member.id == id }

  member = try @members.first_where(each => each.id == id)
  Standing {
    parent: member.parent.map(row => @members[row].id),
    captor: member.captor.map(row => @members[row].id),
    has_left: member.has_left,
    orbit: member.orbit?.ellipse(),
  }
}

// Call this before the tree changes again.
pub fn Family.news_of(self, event: Event) -> News {
  var shared_by = List<Id>()
  if event.what is :left_system_of {
    for row, member in @members {
      root = @root_of(row)
      if root != row and @members[root].id == event.body { shared_by.push(member.id) }
    }
  }

  News { event, shared_by }
}

// Makes each member's parent its captor, with no announcement.
pub fn Family.settle(edit self) {
  @members =
    @members.map(member => Member { ..member, captor: member.parent, from_captor: Getaway() })
}

// Gives the family the same rows as `bodies`, after some were added, lost or put in a new order. A
// link is dropped if the body that it names is gone, or is no longer the heavier. But a body that
// swallowed a captor in one of the `impacts` inherits its captives. Returns the swaps that
// `observe` has to make.
pub fn Family.regroup(edit self, bodies: [BodyState], impacts: [Event]) -> List<Swap> {
  proved require count_with_id(bodies, heir_after(@sun, impacts)) > 0
  proved require every id: Id { count_with_id(bodies, id) <= 1 }
  claim @lists(bodies)
  claim identical(@history.looks(), (old self).history.looks())

  // A circuit that was begun around one body is never carried on around another.
  claim every member in @members {
    if member.parent is some(row) { (old self).has_circuit(member, @members[row].id) }
  }

  if @members.size == bodies.size
      and every row in 0..bodies.size { @members[row].id == bodies[row].id } {
    return []
  }

  swaps = @members.filter_map(member => @swap_for(member.id, bodies, impacts))
  @members = List.filled_by(bodies.size, row => @regrouped(bodies[row].id, bodies[..row], impacts))
  @sun = heir_of(@sun, impacts)
  swaps
}

// Returns the swap that's due if the impacts have left this body heavier than its captor.
fn Family.swap_for(self, id: Id, bodies: [BodyState], impacts: [Event]) -> Swap? {
  grown = try row_of(id, bodies)
  var swap = Swap { grown, old_captors: [], outer_captor: none }, link = @captor_of(id)
  spec var unseen = List.filled(bodies.size, true)
  while link is some(captor) {
    // Each turn either reaches a new body, or goes up the old tree.
    invariant unseen.size == bodies.size
    invariant every row, is_unseen in unseen { is_unseen or swap.old_captors.has(row) }
    decreases (unseen.count(is_unseen => is_unseen), if link is some(row) { row + 1 } else { 0 })

    heir = row_of(heir_of(@members[captor].id, impacts), bodies) else break
    if heir < grown {
      swap.outer_captor = heir
      break
    }

    // A body that swallowed a captor from below takes that one's place in the chain.
    is_from_below = heir == grown or swap.old_captors.has(heir)
    link = if is_from_below { @members[captor].captor } else { @captor_of(bodies[heir].id) }
    swap.old_captors.push(heir)
    spec unseen[heir] = false
  }

  if swap.old_captors.is_empty() { none } else { swap }
}

fn Family.captor_of(self, id: Id) -> Size? {
  member = try @members.first_where(each => each.id == id)
  member.captor
}

// Says that the family has this member's body, with the same circuit, around this parent.
spec fn Family.has_circuit(self, member: Member, parent: Id) -> Bool {
  any own in @members {
    own.id == member.id
      and identical(own.circuit, member.circuit)
      and own.parent is some(row)
      and @members[row].id == parent
  }
}

fn Family.regrouped(self, id: Id, heavier: [BodyState], impacts: [Event]) -> Member {
  claim result.id == id and result.fits_row(heavier.size)
  claim if result.parent is some(row) { @has_circuit(result, heavier[row].id) }
  claim if result.parent is some(row) {
    shows_circuit(@history.looks(), id, heavier[row].id, result.circuit)
  }

  member = @members.first_where(each => each.id == id) else return Member { id }
  captor = member.captor.map(row => @members[row].id)
  heir = captor.map(captor_id => heir_of(captor_id, impacts))
  Member {
    ..member,
    parent: row_of(member.parent.map(row => @members[row].id), heavier),
    captor: row_of(heir, heavier),
    from_captor: if heir == captor { member.from_captor } else { Getaway() },
  }
}

// Returns the body that this one is now part of, which is itself if it came through the impacts.
fn heir_of(id: Id, impacts: [Event]) -> Id {
  claim result == heir_after(id, impacts)

  var heir = id
  for impact in impacts {
    if impact.body == heir { heir = impact.other }
  }

  heir
}

fn row_of(id: Id?, bodies: [BodyState]) -> Size? {
  wanted = try id
  bodies.find_where(body => body.id == wanted)
}

// Brings the tree up to date with where the members are, and returns what there is to announce.
// If the dome has just `moved` a body, that jump doesn't count as going around or getting away, and
// the body is free to leave again.
pub fn Family.observe(
  edit self,
  points: [Point],
  swaps: [Swap],
  time: F64,
  moved: Id? = none,
) -> List<Event> {
  require points.size == @members.size
  claim @members.size == old @members.size
  claim every row in 0..@members.size { @members[row].id == (old @members)[row].id }

  // A body that has a new parent starts its circuit again.
  claim every row, member in @members {
    if member.parent != (old @members)[row].parent { member.circuit.fraction() == 0.0 }
  }

  // No jump is a part of a circuit, so none brings a capture of the body that jumped, or by it.
  claim every event in result {
    if event.what is :captured_by { moved != event.body and moved != event.other }
  }

  // A capture is announced only for a body that has kept its parent and completed that circuit.
  claim every event in result {
    if event.what is :captured_by {
      any row in 0..@members.size {
        @members[row].parent == (old @members)[row].parent and @has_circled(row, event)
      }
    }
  }

  // Nor is one missed. A body that has completed a circuit of anything but its captor is announced,
  // unless a swap has just made that its captor.
  claim every row, member in @members {
    if member.parent is some(parent)
        and member.circuit.is_complete()
        and (old @members)[row].captor != parent
        and not swaps.any(swap => swap.may_give(row, parent)) {
      any event in result { event.what is :captured_by and @has_circled(row, event) }
    }
  }

  // It takes a new goodbye for a body that has jumped to have left.
  claim if moved is some(id) and @has_left(id) {
    any event in result { event.what is :left_system_of }
  }

  // The history gains this look, and shows the whole circuit behind each capture.
  claim identical(
    @history.looks(),
    (old self).history.looks() + [@look_at(points.map(point => point.position), time, moved)],
  )
  claim every event in result {
    if event.what is :captured_by { ends_in_circuit(@history.looks(), event) }
  }

  if moved is some(id) { @restart_getaways(id) }
  @follow(points, time, moved)
  @swap_places(swaps)
  escapes = @announce_escapes(points, time)
  captures = @announce_captures(time)
  prove if moved is some(id) { not @has_left(id) }
  escapes + captures + @announce_departures(points, time)
}

// Returns the present tree as a look, with its members at these positions.
pub spec fn Family.look_at(self, positions: [Vector], time: F64, moved: Id?) -> Look {
  look_of(@members, positions, time, moved)
}

spec fn look_of(members: [Member], positions: [Vector], time: F64, moved: Id?) -> Look {
  Look {
    time,
    ids: members.map(member => member.id),
    positions,
    parents: members.map(member => member.parent),
    moved,
  }
}

// Says that the member in this row is the event's body, and has gone all the way around its other.
spec fn Family.has_circled(self, row: Size, event: Event) -> Bool {
  member = @members[row]
  member.id == event.body
    and member.circuit.is_complete()
    and member.parent is some(parent)
    and @members[parent].id == event.other
}

// Says that the looks, the rows, the parents and the circuits are what they were.
spec fn Family.has_orbits_of(self, before: Family) -> Bool {
  identical(@history.looks(), before.history.looks())
    and @members.size == before.members.size
    and every row, member in @members {
      member.id == before.members[row].id
        and member.parent == before.members[row].parent
        and identical(member.circuit, before.members[row].circuit)
    }
}

// Forgets this body's goodbye, and each least distance that was measured to or from it.
fn Family.restart_getaways(edit self, id: Id) {
  claim @has_orbits_of(old self)
  claim every row, member in @members { member.captor == (old @members)[row].captor }
  claim not @has_left(id)

  for row in 0..@members.size {
    is_itself = @members[row].id == id
    is_its_captive = @members[row].captor is some(captor) and @members[captor].id == id
    if is_itself { @members[row].has_left = false }
    if is_itself or is_its_captive { @members[row].from_captor = Getaway() }
    if is_itself or @center == id { @members[row].from_system = Getaway() }
  }
}

fn Family.follow(edit self, points: [Point], time: F64, moved: Id?) {
  require points.size == @members.size
  claim @members.size == old @members.size
  claim every row, member in @members {
    member.parent == (old @members)[row].parent or member.circuit.fraction() == 0.0
  }

  claim every member in @members {
    if member.parent is some(row) and (moved == member.id or moved == @members[row].id) {
      not member.circuit.is_complete()
    }
  }

  claim identical(
    @history.looks(),
    (old self).history.looks() + [@look_at(points.map(point => point.position), time, moved)],
  )

  spec before = @members
  Bonds { parents, orbits } = find_parents(points)
  @members = List.filled_by(points.size, row => {
    member = @members[row]
    parent = parents[row]
    offset = points[row].position - points[parent else row].position
    has_kept_parent = parent is not none and parent == member.parent
    has_jumped = moved is some(id) and (member.id == id or @members[parent else row].id == id)
    circuit = if has_kept_parent and not has_jumped {
      member.circuit.continued(offset)
    } else {
      Circuit.start(offset)
    }

    Member { ..member, parent, orbit: orbits[row], circuit }
  })

  spec look = look_of(@members, points.map(point => point.position), time, moved)
  prove every row, member in @members {
    if member.parent is some(parent) {
      shows_circuit(@history.looks() + [look], member.id, @members[parent].id, member.circuit)
    }
  } by {
    if member.parent is some(parent) {
      history.look_extends_circuit(
        @history.looks(),
        look,
        member.id,
        @members[parent].id,
        before[row].circuit,
      )
    }
  }

  @history.record(proof_only(look))
}

// Hands out the captors that these swaps call for, with no announcement.
fn Family.swap_places(edit self, swaps: [Swap]) {
  claim @has_orbits_of(old self)
  claim every row, member in @members {
    member.captor == (old @members)[row].captor
      or (member.captor is some(captor) and swaps.any(swap => swap.may_give(row, captor)))
  }

  if swaps.is_empty() { return }
  for row in 0..@members.size {
    // If this one were handed over, its captor would be announced again at once.
    member = @members[row]
    if member.captor == member.parent and member.circuit.is_complete() { continue }

    own_swap = swaps.first_where(swap => swap.grown == row)
    former = if own_swap is some(swap) { swap.old_captors.first() } else { member.captor }
    var nearest: Size? = none
    for swap in swaps {
      captor = @offer(swap, row, former) else continue
      if captor < row and @descends_from(row, captor) { nearest = max(nearest else 0, captor) }
    }

    if nearest is not none { @members[row].captor = nearest }
  }
}

// Returns the captor that a swap has for this row, if that's in its branch. `former` is the captor
// that the row had before any swap.
fn Family.offer(self, swap: Swap, row: Size, former: Size?) -> Size? {
  require row < @members.size

  if row == swap.grown { return swap.outer_captor }
  if swap.old_captors.has(row) { return swap.grown }
  captor = try former
  if swap.old_captors.has(captor) and not @descends_from(row, captor) { return swap.grown }
  none
}

// A body has escaped once it's outside its captor's branch of the tree, and has either got clear or
// gone all the way around something else. With no parent, it only escapes from the system's root if
// it outruns the whole system.
fn Family.announce_escapes(edit self, points: [Point], time: F64) -> List<Event> {
  require points.size == @members.size
  claim @has_orbits_of(old self)
  claim every event in result { event.what is :escaped_from }
  claim every row, member in @members {
    member.captor is none or member.captor == (old @members)[row].captor
  }

  var events = List<Event>()
  for row in 0..@members.size {
    captor = @members[row].captor else continue
    if @descends_from(row, captor) {
      @members[row].from_captor = Getaway()
      continue
    }

    distance = (points[row].position - points[captor].position).length()
    is_clear = @members[row].from_captor.is_clear_at(distance)
    Member { id, parent, circuit, .. } = @members[row]
    if not (is_clear or circuit.is_complete()) { continue }
    if parent is none and captor == @system_root() and not @outruns(row, captor, points) {
      continue
    }

    events.push(Event { time, body: id, what: :escaped_from, other: @members[captor].id })
    @members[row].captor = none
  }

  events
}

fn Family.descends_from(self, row: Size, ancestor: Size) -> Bool {
  require row < @members.size

  var at = row
  while at > ancestor { at = @members[at].parent else return false }
  at == ancestor
}

fn Family.announce_captures(edit self, time: F64) -> List<Event> {
  claim @has_orbits_of(old self)
  claim every event in result {
    any row in 0..@members.size { @has_circled(row, event) }
  }

  claim every event in result { identical(event.time, time) }
  claim every row, member in old @members {
    if member.parent is some(parent) and member.circuit.is_complete() and member.captor != parent {
      any event in result { event.what is :captured_by and @has_circled(row, event) }
    }
  }

  var events = List<Event>()
  for row in 0..@members.size {
    member = @members[row]
    parent = member.parent else continue
    if member.captor == parent or not member.circuit.is_complete() { continue }

    events.push(Event { time, body: member.id, what: :captured_by, other: @members[parent].id })
    @members[row].captor = parent
    @members[row].from_captor = Getaway()
  }

  events
}

// The root of any tree but the system has left once it has got clear, is farther out than all that
// the system has captured, and outruns it.
fn Family.announce_departures(edit self, points: [Point], time: F64) -> List<Event> {
  require points.size == @members.size
  claim @has_orbits_of(old self)
  claim every event in result { event.what is :left_system_of }
  claim every row, member in @members {
    if member.has_left { (old @members)[row].has_left or result.size > 0 }
  }

  center = @system_root()
  if @members[center].id != @center {
    @center = @members[center].id
    for row in 0..@members.size { @members[row].from_system = Getaway() }
  }

  distances = points.map(point => (point.position - points[center].position).length())
  var rim = 0.0
  for row, member in @members {
    if member.captor is not none and @root_of(row) == center { rim = max(rim, distances[row]) }
  }

  var events = List<Event>()
  for row in 0..@members.size {
    root = @root_of(row)
    if root == center or root != row {
      @members[row].from_system = Getaway()
      is_leaving = events.any(event => event.body == @members[root].id)
      @members[row].has_left = root != center and (@members[row].has_left or is_leaving)
      continue
    }

    is_clear = @members[row].from_system.is_clear_at(distances[row])
    Member { id, captor, has_left, .. } = @members[row]
    if is_clear
        and distances[row] > rim
        and captor is none
        and not has_left
        and @outruns(row, center, points) {
      events.push(Event { time, body: id, what: :left_system_of, other: @sun })
      @members[row].has_left = true
    }
  }

  events
}

// Says that the tree with this root is too fast for the whole of another tree to hold. A body can
// be too fast for each host in turn, and so have no parent, while together they still hold it.
fn Family.outruns(self, root: Size, other_root: Size, points: [Point]) -> Bool {
  require points.size == @members.size, root < points.size, other_root < points.size

  (leaver, other) = (@lump(root, points), @lump(other_root, points))
  var potential = 0.0
  for row, point in points {
    if @root_of(row) == other_root {
      potential += point.pull / (point.position - leaver.position).length()
    }
  }

  speed_squared = (leaver.velocity - other.velocity).length_squared()
  speed_squared >= 2.0 * potential * (1.0 + leaver.pull / other.pull)
}

// Returns one point that stands for the tree with this root.
fn Family.lump(self, root: Size, points: [Point]) -> Point {
  require points.size == @members.size, root < points.size

  var whole = points[root]
  for row in root + 1..points.size {
    if @root_of(row) == root { whole = whole.joined(points[row]) }
  }

  whole
}

// The system is the tree that the sun is in.
fn Family.system_root(self) -> Size {
  sun = @members.find_where(member => member.id == @sun) else never
  @root_of(sun)
}

fn Family.root_of(self, row: Size) -> Size {
  require row < @members.size
  claim result <= row

  var at = row
  while @members[at].parent is some(parent) { at = parent }
  at
}
