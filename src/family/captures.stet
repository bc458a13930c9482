// Announces the bodies that have gone all the way around a new parent.

part of family

fn Family.announce_captures(edit self, time: F64) -> List<Event> {
  claim @has_orbits_of(old self)
  claim every event in result {
    any row in 0..@members.size { @has_circled(row, event) }
  }

  claim every event in result { identical(event.time, time) }
  claim every row, member in old @members {
    if member.parent is some(parent) and member.circuit.is_complete() and member.captor != parent {
      any event in result { event.what is :captured_by and @has_circled(row, event) }
    }
  }

  var events = List<Event>()
  for row in 0..@members.size {
    member = @members[row]
    parent = member.parent else continue
    if member.captor == parent or not member.circuit.is_complete() { continue }

    events.push(Event { time, body: member.id, what: :captured_by, other: @members[parent].id })
    @members[row].captor = parent
    @members[row].from_captor = Getaway()
  }

  events
}

// Says that the member in this row is the event's body, and has gone all the way around its other.
spec fn Family.has_circled(self, row: Size, event: Event) -> Bool {
  member = @members[row]
  member.id == event.body
    and member.circuit.is_complete()
    and member.parent is some(parent)
    and @members[parent].id == event.other
}
