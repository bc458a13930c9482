// The family tree and its events, worked out slowly from positions and velocities by the rules in
// NOTES.md. It shares no code with the library, and takes nothing from the library's tree.

import math { tau }
import vectors { Vec3, vec3 }
import /src/body { Body }
import /src/event { Event }
import /src/family { Branch, Standing }
import ./newton { distance_between, lumped, pull_of }

// What's known of one body. It names the others by their ids.
pub data Entry {
  parent: Int? = none,
  captor: Int? = none,
  // Its direction from its parent, and its turns since it was bound, as axes times angles.
  direction: Vec3<F64> = vec3(0.0, 0.0, 0.0),
  turned: Vec3<F64> = vec3(0.0, 0.0, 0.0),
  least_from_captor: F64 = F64.infinity(),
  least_from_center: F64 = F64.infinity(),
}

pub fn Entry.circuit(self) -> F64 { min(@turned.length() / tau, 1.0) }

pub data Model {
  entries: Map<Int, Entry> = Map(),
  sun: Int = 0,
  center: Int = 0,
  // Those that were announced as leaving, or were moons of one at that moment, and haven't been in
  // the sun's tree or been moved since.
  gone: Set<Int> = Set(),
}

pub fn Model.settle(edit self) {
  for _, edit entry in @entries {
    entry.captor = entry.parent
    entry.least_from_captor = F64.infinity()
  }
}

// Forgets a body that the dome has taken out. Call `update` next.
pub fn Model.remove(edit self, id: Int) {
  _ = @entries.swap_remove(id)
  for _, edit entry in @entries {
    if entry.captor == id { entry.captor = none }
  }
}

// Forgets the goodbye of a body that the dome has moved, and all that was measured to or from it.
// Call `update` next.
pub fn Model.put_down(edit self, moved: Int) {
  _ = @gone.swap_remove(moved)
  for id, edit entry in @entries {
    if moved == id or moved == entry.parent { entry.parent = none }
    if moved == id or moved == entry.captor { entry.least_from_captor = F64.infinity() }
    if moved == id or moved == @center { entry.least_from_center = F64.infinity() }
  }
}

// Takes the bodies after a step, throw, removal or move, heaviest first, and returns what should be
// announced after the impacts.
pub fn Model.update(edit self, bodies: [Body], impacts: [Event], time: F64) -> List<Event> {
  before = @entries
  for impact in impacts { @hand_over(impact.body, impact.other) }
  for body in bodies { _ = @entries.get_or_insert(body.id, Entry {}) }
  inherited = @entries

  // For each captor that a body has outgrown, this has the body, that captor, and what had captured
  // the topmost of them.
  var outgrown = List<(Int, Int, Int?)>()
  for row, body in bodies {
    var old_captors = List<Int>(), above: Int? = none, link = before.get(body.id)?.captor
    while link is some(captor) {
      var heir = captor
      for impact in impacts {
        if heir == impact.body { heir = impact.other }
      }

      if bodies[..row].any(heavier => heavier.id == heir) {
        above = heir
        break
      }

      // If it was swallowed by one of those below it, then that one has taken its place.
      old_captor = if heir == body.id or old_captors.has(heir) { captor } else { heir }
      old_captors.push(old_captor)
      link = before.get(old_captor)?.captor
    }

    if not old_captors.is_empty() { @entries[body.id].captor = none }
    for old_captor in old_captors { outgrown.push((body.id, old_captor, above)) }
  }

  parents = present_parents(bodies)
  for row, body in bodies { @entries[body.id].follow(body, parents[row]) }
  for body in bodies { @swap_places(body.id, inherited[body.id].captor, outgrown) }

  var events = List<Event>()
  for body in bodies {
    if @note_escape(body, bodies) is some(other) {
      events.push(Event { time, body: body.id, what: :escaped_from, other })
    }
  }

  for body in bodies {
    if @entries[body.id].note_capture() is some(other) {
      events.push(Event { time, body: body.id, what: :captured_by, other })
    }
  }

  for id in @note_goodbyes(bodies) {
    events.push(Event { time, body: id, what: :left_system_of, other: @sun })
  }

  events
}

pub fn Model.check_tree(self, tree: [Branch], bodies: [Body]) {
  expect tree.map(branch => branch.id) == bodies.map(body => body.id)
  expect bodies.map(body => (-body.mass, body.id)).is_sorted()
  for branch in tree {
    entry = @entries[branch.id]
    expect branch.parent_row.map(row => bodies[row].id) == entry.parent
    expect branch.captor_row.map(row => bodies[row].id) == entry.captor
    expect branch.circuit.is_near(entry.circuit(), 1e-9)
  }
}

pub fn Model.check_standing(self, id: Int, standing: Standing, bodies: [Body]) {
  Entry { parent, captor, .. } = @entries[id]
  expect standing.parent == parent and standing.captor == captor
  expect standing.has_left == @gone.has(id)
  expect (standing.orbit is none) == (parent is none)
  if parent is some(host) and standing.orbit is some(orbit) {
    newton.check_ellipse(orbit, @household(id, bodies), @core(find(bodies, host), id, bodies))
  }
}

fn Model.hand_over(edit self, gone: Int, heir: Int) {
  _ = @entries.swap_remove(gone)
  if @sun == gone { @sun = heir }
  for _, edit entry in @entries {
    if entry.captor == gone {
      (entry.captor, entry.least_from_captor) = (heir, F64.infinity())
    }
  }
}

// Goes up the tree from a body, and gives it to the first that one of the swaps says has captured
// it.
fn Model.swap_places(edit self, id: Int, captor: Int?, outgrown: [(Int, Int, Int?)]) {
  entry = @entries[id]
  if entry.captor == entry.parent and entry.circuit() == 1.0 { return }

  var ancestor = entry.parent
  while ancestor is some(host) {
    for (grown, old_captor, above) in outgrown {
      if (id == old_captor and host == grown)
          or (captor == old_captor and host == grown and not @is_in_branch(id, old_captor))
          or (id == grown and host == above) {
        @entries[id].captor = host
        return
      }
    }

    ancestor = @entries[host].parent
  }
}

// The rule for a parent speaks of the other bodies' parents. So this starts with none, and applies
// the rule until every body obeys it at once.
fn present_parents(bodies: [Body]) -> List<Body?> {
  var guess = Model { entries: Map.of(bodies, body => (body.id, Entry {})) }
  loop {
    parents = List.filled_by(bodies.size, row => guess.parent_of(row, bodies))
    var next = guess
    for row, body in bodies { next.entries[body.id].parent = parents[row]?.id }
    if bodies.all(body => next.entries[body.id].parent == guess.entries[body.id].parent) {
      return parents
    }

    guess = next
  }
}

fn Model.parent_of(self, row: Int, bodies: [Body]) -> Body? {
  id = bodies[row].id
  satellite = @household(id, bodies)
  for host_row, host in reverse bodies[..row] {
    distance = distance_between(satellite, host)
    is_within_hill_radius = bodies[..host_row].all(rival => {
      distance < distance_between(host, rival) * (F64(host.mass) / F64(rival.mass) / 3.0).cbrt()
    })

    if not is_within_hill_radius { continue }
    core = @core(host, id, bodies)
    pull = pull_of(core) + pull_of(satellite)
    escape_speed = (2.0 * pull / distance_between(satellite, core)).sqrt()
    if (satellite.velocity - core.velocity).length() < escape_speed { return host }
  }

  none
}

// Returns a body lumped with its moons.
pub fn Model.household(self, id: Int, bodies: [Body]) -> Body {
  lumped(bodies.filter(body => @is_in_branch(body.id, id)))
}

// Returns the host, lumped with those of its satellites that are nearer than this body.
fn Model.core(self, host: Body, id: Int, bodies: [Body]) -> Body {
  distance = distance_between(@household(id, bodies), host)
  others = bodies.filter(body => not @is_in_branch(body.id, id))
  branches = others
    .filter(moon => @entries[moon.id].parent == host.id)
    .map(moon => @household(moon.id, others))
  lumped([host] + branches.filter(branch => distance_between(branch, host) < distance))
}

pub fn Model.is_in_branch(self, id: Int, ancestor: Int) -> Bool {
  id == ancestor or (@entries[id].parent is some(parent) and @is_in_branch(parent, ancestor))
}

fn Model.root_of(self, id: Int) -> Int { @root_of(@entries[id].parent else return id) }

fn Entry.follow(edit self, body: Body, parent: Body?) {
  direction = ((body.position - (parent else body).position)).normalize_or_zero()
  if parent is none or parent?.id != @parent {
    @turned = vec3(0.0, 0.0, 0.0)
  } else if @circuit() < 1.0 {
    angle = 2.0 * ((direction - @direction).length() / 2.0).asin()
    @turned += @direction.cross(direction).normalize_or_zero().scale(angle)
  }

  (@parent, @direction) = (parent?.id, direction)
}

// Returns the captor that it has just escaped from.
fn Model.note_escape(edit self, body: Body, bodies: [Body]) -> Int? {
  captor = try @entries[body.id].captor
  is_loose = not @is_in_branch(body.id, captor)
  is_still_held = captor == @root_of(@sun)
    and @entries[body.id].parent is none
    and not @is_too_fast(body.id, bodies)
  distance = distance_between(body, find(bodies, captor))
  edit entry = @entries[body.id]
  entry.least_from_captor = if is_loose {
    min(entry.least_from_captor, distance)
  } else {
    F64.infinity()
  }

  if is_still_held { return none }
  if is_loose and (distance > 2.0 * entry.least_from_captor or entry.circuit() == 1.0) {
    return entry.captor.take()
  }

  none
}

// Says that a body with no parent is too fast, with its moons, for the sun's whole tree to hold.
fn Model.is_too_fast(self, id: Int, bodies: [Body]) -> Bool {
  tree = @suns_tree(bodies)
  (leaver, whole) = (@household(id, bodies), lumped(tree))
  var depth = 0.0
  for body in tree { depth += pull_of(body) / distance_between(body, leaver) }
  escape_speed = (2.0 * depth * (1.0 + F64(leaver.mass) / F64(whole.mass))).sqrt()
  (leaver.velocity - whole.velocity).length() >= escape_speed
}

// Its root comes first.
pub fn Model.suns_tree(self, bodies: [Body]) -> List<Body> {
  bodies.filter(body => @root_of(body.id) == @root_of(@sun))
}

// Returns the parent that has just captured it.
fn Entry.note_capture(edit self) -> Int? {
  if @circuit() < 1.0 or @captor == @parent { return none }
  (@captor, @least_from_captor) = (@parent, F64.infinity())
  @captor
}

// Returns the bodies that have just left.
fn Model.note_goodbyes(edit self, bodies: [Body]) -> List<Int> {
  center = find(bodies, @root_of(@sun))
  is_new_center = replace(edit @center, center.id) != center.id
  captives =
    bodies.filter(body => @entries[body.id].captor is not none and @root_of(body.id) == center.id)
  var leavers = List<Int>()
  for body in bodies {
    root = @root_of(body.id)
    if root == center.id { _ = @gone.swap_remove(body.id) }
    is_adrift = root == body.id and root != center.id
    edit entry = @entries[body.id]
    if is_new_center or not is_adrift { entry.least_from_center = F64.infinity() }
    if not is_adrift or @gone.has(body.id) { continue }

    distance = distance_between(body, center)
    entry.least_from_center = min(entry.least_from_center, distance)
    if entry.captor is none
        and distance > 2.0 * entry.least_from_center
        and captives.all(captive => distance > distance_between(captive, center))
        and @is_too_fast(body.id, bodies) {
      leavers.push(body.id)
    }
  }

  for body in bodies {
    if leavers.has(@root_of(body.id)) { @gone.add(body.id) }
  }

  leavers
}

fn find(bodies: [Body], id: Int) -> Body {
  bodies.first_where(body => body.id == id) else panic("body {id} is gone")
}
