// Carries the members over to their new rows, when the list of bodies has changed.

part of family

// Gives the family the same rows as `bodies`, after some were added, lost or put in a new order. A
// link is dropped if the body that it names is gone, or is no longer the heavier. But a body that
// swallowed a captor in one of the `impacts` inherits its captives. Returns the swaps that
// `observe` has to make.
pub fn Family.regroup(edit self, bodies: [BodyState], impacts: [Event]) -> List<Swap> {
  proved require count_with_id(bodies, heir_after(@sun, impacts)) > 0
  proved require every id: Id { count_with_id(bodies, id) <= 1 }
  claim @lists(bodies)
  claim identical(@history.looks(), (old self).history.looks())

  // A circuit that was begun around one body is never carried on around another.
  claim every member in @members {
    if member.parent is some(row) { (old self).has_circuit(member, @members[row].id) }
  }

  if @members.size == bodies.size
      and every row in 0..bodies.size { @members[row].id == bodies[row].id } {
    return []
  }

  swaps = @members.filter_map(member => @swap_for(member.id, bodies, impacts))
  @members = List.filled_by(bodies.size, row => @regrouped(bodies[row].id, bodies[..row], impacts))
  @sun = heir_of(@sun, impacts)
  swaps
}

// Says that the family has this member's body, with the same circuit, around this parent.
spec fn Family.has_circuit(self, member: Member, parent: Id) -> Bool {
  any own in @members {
    own.id == member.id
      and identical(own.circuit, member.circuit)
      and own.parent is some(row)
      and @members[row].id == parent
  }
}

fn Family.regrouped(self, id: Id, heavier: [BodyState], impacts: [Event]) -> Member {
  claim result.id == id and result.fits_row(heavier.size)
  claim if result.parent is some(row) { @has_circuit(result, heavier[row].id) }
  claim if result.parent is some(row) {
    shows_circuit(@history.looks(), id, heavier[row].id, result.circuit)
  }

  member = @members.first_where(each => each.id == id) else return Member { id }
  captor = member.captor.map(row => @members[row].id)
  heir = captor.map(captor_id => heir_of(captor_id, impacts))
  Member {
    ..member,
    parent: row_of(member.parent.map(row => @members[row].id), heavier),
    captor: row_of(heir, heavier),
    from_captor: if heir == captor { member.from_captor } else { Getaway() },
  }
}

// Returns the body that this one is now part of, which is itself if it came through the impacts.
fn heir_of(id: Id, impacts: [Event]) -> Id {
  claim result == heir_after(id, impacts)

  var heir = id
  for impact in impacts {
    if impact.body == heir { heir = impact.other }
  }

  heir
}

fn row_of(id: Id?, bodies: [BodyState]) -> Size? {
  wanted = try id
  bodies.find_where(body => body.id == wanted)
}
