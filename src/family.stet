// Keeps the family tree of what orbits what, from one step to the next.

import ./body { Body, Id }
import ./gravity { Point }
import ./hierarchy { find_parents, is_above }

// A body's place in the tree. Other bodies are named by their rows, which are the same in the tree
// and in the list of bodies.
pub data Branch {
  id: Id,
  // What it's bound to now. That's always an earlier row.
  parent_row: Size?,
}

type Member { id: Id, parent: Size? = none }

pub type Family { members: List<Member> }
  claim every row in 0..@members.size { is_above(@members[row].parent, row) }

pub fn Family.new(sun: Id) -> Family { Family { members: [Member { id: sun }] } }

// Says that the family has exactly these bodies, in the same rows.
pub spec fn Family.lists(self, bodies: [Body]) -> Bool {
  @members.size == bodies.size
    and every row in 0..bodies.size { @members[row].id == bodies[row].id }
}

pub fn Family.tree(self) -> List<Branch> {
  @members.map(member => Branch { id: member.id, parent_row: member.parent })
}

// Gives the family the same rows as `bodies`, after some were added, lost or put in a new order. A
// link is dropped if the body that it names is gone, or is no longer the heavier.
pub fn Family.regroup(edit self, bodies: [Body]) {
  claim @lists(bodies)

  if @members.size == bodies.size
      and every row in 0..bodies.size { @members[row].id == bodies[row].id } {
    return
  }

  @members = List.filled_by(bodies.size, row => @regrouped(bodies[row].id, bodies[..row]))
}

fn Family.regrouped(self, id: Id, heavier: [Body]) -> Member {
  claim result.id == id and is_above(result.parent, heavier.size)

  member = @members.first_where(each => each.id == id) else return Member { id }
  Member { ..member, parent: row_of(member.parent.map(row => @members[row].id), heavier) }
}

fn row_of(id: Id?, bodies: [Body]) -> Size? {
  wanted = try id
  bodies.find_where(body => body.id == wanted)
}

// Brings the tree up to date with where the members are.
pub fn Family.observe(edit self, points: [Point]) {
  require points.size == @members.size
  claim @members.size == old @members.size
  claim every row in 0..@members.size { @members[row].id == (old @members)[row].id }

  parents = find_parents(points, @members.map(member => member.parent))
  @members = List.filled_by(points.size, row => Member { ..@members[row], parent: parents[row] })
}
