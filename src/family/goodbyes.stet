// Announces the bodies that leave the system, and remembers which have left.

part of family

pub spec fn Family.has_left(self, id: Int) -> Bool {
  any member in @members { member.id == id and member.has_left }
}

fn Family.forget_goodbye(edit self, id: Id) {
  claim @has_orbits_of(old self)
  claim every row, member in @members { member.captor == (old @members)[row].captor }
  claim not @has_left(id)

  for row in 0..@members.size {
    if @members[row].id == id { @members[row].has_left = false }
  }
}

// Brings who has left up to date with the tree, and returns the new goodbyes.
fn Family.update_goodbyes(edit self, points: [Point], time: F64) -> List<Event> {
  require points.size == @members.size
  claim @has_orbits_of(old self)
  claim every event in result { event.what is :left_system_of }
  claim every row, member in @members {
    if member.has_left { (old @members)[row].has_left or result.size > 0 }
  }

  center = @recenter()
  goodbyes = @announce_goodbyes(center, points, time)
  @note_who_has_left(center, goodbyes)
  goodbyes
}

// Makes the system's root the center, and returns its row. If that's a new center, each least
// distance from the system starts again.
fn Family.recenter(edit self) -> Size {
  claim @has_orbits_of(old self) and result < @members.size
  claim every row, member in @members { member.has_left == (old @members)[row].has_left }

  center = @system_root()
  if @members[center].id != @center {
    @center = @members[center].id
    for row in 0..@members.size { @members[row].from_system = Getaway() }
  }

  center
}

// The root of any tree but the system has left once it has no captor, has got clear, is beyond the
// system's rim, and outruns the system.
fn Family.announce_goodbyes(edit self, center: Size, points: [Point], time: F64) -> List<Event> {
  require points.size == @members.size, center < points.size
  claim @has_orbits_of(old self)
  claim every event in result { event.what is :left_system_of }
  claim every row, member in @members {
    if member.has_left { (old @members)[row].has_left or result.size > 0 }
  }

  rim = @rim(center, points)
  var events = List<Event>()
  for row in 0..@members.size {
    Member { id, parent, captor, has_left, .. } = @members[row]
    if row == center or parent is not none {
      @members[row].from_system = Getaway()
      continue
    }

    distance = (points[row].position - points[center].position).length()
    is_clear = @members[row].from_system.is_clear_at(distance)
    if has_left or captor is not none { continue }
    if is_clear and distance > rim and @outruns(row, center, points) {
      events.push(Event { time, body: id, what: :left_system_of, other: @sun })
      @members[row].has_left = true
    }
  }

  events
}

// Returns the distance from the center to the farthest body in the system that has a captor.
fn Family.rim(self, center: Size, points: [Point]) -> F64 {
  require points.size == @members.size, center < points.size

  var rim = 0.0
  for row, member in @members {
    if member.captor is not none and @root_of(row) == center {
      rim = max(rim, (points[row].position - points[center].position).length())
    }
  }

  rim
}

// Moons share the goodbye that their planet has just had, and a body that's bound into the system
// loses any that it had.
fn Family.note_who_has_left(edit self, center: Size, goodbyes: [Event]) {
  claim @has_orbits_of(old self)
  claim every row, member in @members {
    if member.has_left { (old @members)[row].has_left or goodbyes.size > 0 }
  }

  for row in 0..@members.size {
    root = @root_of(row)
    if root == center {
      @members[row].has_left = false
    } else if goodbyes.any(goodbye => goodbye.body == @members[root].id) {
      @members[row].has_left = true
    }
  }
}

// Names the moons that share this event, if it's a goodbye. Call it before the tree changes again.
pub fn Family.news_of(self, event: Event) -> News {
  var shared_by = List<Id>()
  if event.what is :left_system_of {
    for row, member in @members {
      root = @root_of(row)
      if root != row and @members[root].id == event.body { shared_by.push(member.id) }
    }
  }

  News { event, shared_by }
}
