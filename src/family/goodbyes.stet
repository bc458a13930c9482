// Announces the bodies that leave the system, and remembers which have left.

part of family

pub spec fn Family.has_left(self, id: Int) -> Bool {
  any member in @members { member.id == id and member.has_left }
}

// The root of any tree but the system has left once it has got clear, is farther out than all that
// the system has captured, and outruns it.
fn Family.announce_departures(edit self, points: [Point], time: F64) -> List<Event> {
  require points.size == @members.size
  claim @has_orbits_of(old self)
  claim every event in result { event.what is :left_system_of }
  claim every row, member in @members {
    if member.has_left { (old @members)[row].has_left or result.size > 0 }
  }

  center = @system_root()
  if @members[center].id != @center {
    @center = @members[center].id
    for row in 0..@members.size { @members[row].from_system = Getaway() }
  }

  distances = points.map(point => (point.position - points[center].position).length())
  var rim = 0.0
  for row, member in @members {
    if member.captor is not none and @root_of(row) == center { rim = max(rim, distances[row]) }
  }

  var events = List<Event>()
  for row in 0..@members.size {
    root = @root_of(row)
    if root == center or root != row {
      @members[row].from_system = Getaway()
      is_leaving = events.any(event => event.body == @members[root].id)
      @members[row].has_left = root != center and (@members[row].has_left or is_leaving)
      continue
    }

    is_clear = @members[row].from_system.is_clear_at(distances[row])
    Member { id, captor, has_left, .. } = @members[row]
    if is_clear
        and distances[row] > rim
        and captor is none
        and not has_left
        and @outruns(row, center, points) {
      events.push(Event { time, body: id, what: :left_system_of, other: @sun })
      @members[row].has_left = true
    }
  }

  events
}

// Call this before the tree changes again.
pub fn Family.news_of(self, event: Event) -> News {
  var shared_by = List<Id>()
  if event.what is :left_system_of {
    for row, member in @members {
      root = @root_of(row)
      if root != row and @members[root].id == event.body { shared_by.push(member.id) }
    }
  }

  News { event, shared_by }
}
