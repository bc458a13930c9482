// Has a body that outgrows its captor swap places with it, so that twins bring no false story.
// `regroup` finds the swaps, while it still has the captors from before the impacts. `observe`
// makes them, once it has the new tree.

part of family

// A body that has just outgrown its captor, and maybe that one's, and so on up. All are rows from
// after the impacts.
pub type Swap {
  grown: Size,
  // Its own comes first. One that was swallowed is given as its heir, which may be the grown body.
  old_captors: List<Size>,
  // What had captured the topmost of them.
  outer_captor: Size?,
}

// A swap only gives bodies to the grown one, and the grown one to its outer captor.
pub spec fn Swap.may_give(self, row: Int, captor: Size) -> Bool {
  if row == @grown { @outer_captor == captor } else { @grown == captor }
}

// Returns the swap that's due if the impacts have left this body heavier than its captor. The
// family is still as it was before them, so it's only asked about ids. Every row here is one of
// `bodies`.
fn Family.swap_for(self, id: Id, bodies: [BodyState], impacts: [Event]) -> Swap? {
  grown = try row_of(id, bodies)
  var swap = Swap { grown, old_captors: [], outer_captor: none }, link = @captor_of(id)
  spec var unseen = List.filled(bodies.size, true)
  while link is some(captor_id) {
    // Each turn either reaches a new body, or goes up the tree from before the impacts.
    invariant unseen.size == bodies.size
    invariant every row, is_unseen in unseen { is_unseen or swap.old_captors.has(row) }
    decreases (unseen.count(is_unseen => is_unseen), @rank_of(link))

    heir_id = heir_of(captor_id, impacts)
    heir_row = row_of(heir_id, bodies) else break
    if heir_row < grown {
      swap.outer_captor = heir_row
      break
    }

    // A body that swallowed a captor from below takes that one's place in the chain.
    is_from_below = heir_row == grown or swap.old_captors.has(heir_row)
    link = @captor_of(if is_from_below { captor_id } else { heir_id })
    swap.old_captors.push(heir_row)
    spec unseen[heir_row] = false
  }

  if swap.old_captors.is_empty() { none } else { swap }
}

fn Family.captor_of(self, id: Id) -> Id? {
  claim @rank_of(result) < @rank_of(id)

  row = try @members.find_where(member => member.id == id)
  @members[try @members[row].captor].id
}

// Returns a number that's less for a captor than for its captive, and least for no body at all.
spec fn Family.rank_of(self, id: Id?) -> Int {
  wanted = id else return 0
  1 + (@members.find_where(member => member.id == wanted) else 0)
}

// Hands out the captors that these swaps call for, with no announcement.
fn Family.swap_places(edit self, swaps: [Swap]) {
  claim @has_orbits_of(old self)
  claim every row, member in @members {
    member.captor == (old @members)[row].captor
      or (member.captor is some(captor) and swaps.any(swap => swap.may_give(row, captor)))
  }

  if swaps.is_empty() { return }
  for row in 0..@members.size {
    // If this one were handed over, its captor would be announced again at once.
    member = @members[row]
    if member.captor == member.parent and member.circuit.is_complete() { continue }

    own_swap = swaps.first_where(swap => swap.grown == row)
    former = if own_swap is some(swap) { swap.old_captors.first() } else { member.captor }
    var nearest: Size? = none
    for swap in swaps {
      captor = @offer(swap, row, former) else continue
      if captor < row and @descends_from(row, captor) { nearest = max(nearest else 0, captor) }
    }

    if nearest is not none { @members[row].captor = nearest }
  }
}

// Returns the captor that a swap has for this row, if that's in its branch. `former` is the captor
// that the row had before any swap.
fn Family.offer(self, swap: Swap, row: Size, former: Size?) -> Size? {
  require row < @members.size

  if row == swap.grown { return swap.outer_captor }
  if swap.old_captors.has(row) { return swap.grown }
  captor = try former
  if swap.old_captors.has(captor) and not @descends_from(row, captor) { return swap.grown }
  none
}
