// Announces the bodies that have got away from their captors.

part of family

// A body has escaped once it's outside its captor's branch of the tree, and has either got clear or
// gone all the way around something else. With no parent, it only escapes from the system's root if
// it outruns the whole system.
fn Family.announce_escapes(edit self, points: [Point], time: F64) -> List<Event> {
  require points.size == @members.size
  claim @has_orbits_of(old self)
  claim every event in result { event.what is :escaped_from }
  claim every row, member in @members {
    member.captor is none or member.captor == (old @members)[row].captor
  }

  var events = List<Event>()
  for row in 0..@members.size {
    captor = @members[row].captor else continue
    if @descends_from(row, captor) {
      @members[row].from_captor = Getaway()
      continue
    }

    distance = (points[row].position - points[captor].position).length()
    is_clear = @members[row].from_captor.is_clear_at(distance)
    Member { id, parent, circuit, .. } = @members[row]
    if not (is_clear or circuit.is_complete()) { continue }
    if parent is none and captor == @system_root() and not @outruns(row, captor, points) {
      continue
    }

    events.push(Event { time, body: id, what: :escaped_from, other: @members[captor].id })
    @members[row].captor = none
  }

  events
}
