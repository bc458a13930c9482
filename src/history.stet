// Says what a capture has to have behind it. The history is only for proofs, and is never stored.

import ./body { Id }
import ./circuit { Circuit }
import ./event { Event }
import ./gravity { Vector }

// What the dome could have seen just after a step, a throw, a removal or a move, with a row for
// each body. After a move, it names the body that was `moved`.
pub spec data Look { time: F64, ids: [Id], positions: [Vector], parents: [Size?], moved: Id? }

pub type History { seen: ProofOnly<List<Look>> }

pub spec fn History.looks(self) -> [Look] { @seen }

pub fn History.new() -> History { History { seen: proof_only([]) } }

pub fn History.record(edit self, look: ProofOnly<Look>) {
  claim identical(@looks(), (old self).looks() + [look])

  @seen = proof_only(@seen + [look])
}

// A history holds nothing at run time. This lets a test compare two systems.
pub History is Equal {
  fn equals(self, _other: History) -> Bool { true }
}

// Says that each of these events that's a capture came at the end of a full circuit.
pub spec fn earns_captures(looks: [Look], events: [Event]) -> Bool {
  every event in events {
    if event.what is :captured_by {
      any end in 0..=looks.size { ends_in_circuit(looks[..end], event) }
    }
  }
}

// Says that the last look is at the event's time, and ends an unbroken run of looks in which its
// body was bound to its other and went all the way around.
pub spec fn ends_in_circuit(looks: [Look], event: Event) -> Bool {
  looks.last() is some(look) and identical(look.time, event.time) and any start in 0..looks.size {
    circuit_over(looks[start..], event.body, event.other) is some(circuit) and circuit.is_complete()
  }
}

// Says that this is the body's circuit over some of the latest looks.
pub spec fn shows_circuit(looks: [Look], body: Id, parent: Id, circuit: Circuit) -> Bool {
  any start in 0..looks.size {
    circuit_over(looks[start..], body, parent) is some(seen) and identical(seen, circuit)
  }
}

// Returns how far the body went around the parent, or none unless it had that parent at every look,
// and neither was moved after the first.
pub spec fn circuit_over(looks: [Look], body: Id, parent: Id) -> Circuit? {
  look = try looks.last()
  offset = try look.offset(body, parent)
  if looks.size == 1 { return Circuit.start(offset) }
  if look.has_move(body, parent) { return none }
  earlier = try circuit_over(looks[..looks.size - 1], body, parent)
  earlier.continued(offset)
}

pub spec fn Look.has_move(self, body: Id, parent: Id) -> Bool { @moved == body or @moved == parent }

// Returns where the body was from the parent, or none if that wasn't its parent.
pub spec fn Look.offset(self, body: Id, parent: Id) -> Vector? {
  row = try @ids.find(body)
  parent_row = try (try @parents.get(row))
  if @ids.get(parent_row) != parent { return none }
  (try @positions.get(row)) - (try @positions.get(parent_row))
}

// A look at which the body has this parent starts a circuit. Unless one of the two was moved, it
// also continues any that the body had.
pub proof fn look_extends_circuit(
  looks: [Look],
  look: Look,
  body: Id,
  parent: Id,
  circuit: Circuit,
) {
  claim if look.offset(body, parent) is some(offset) {
    shows_circuit(looks + [look], body, parent, Circuit.start(offset))
  }

  claim if look.offset(body, parent) is some(offset)
      and not look.has_move(body, parent)
      and shows_circuit(looks, body, parent, circuit) {
    shows_circuit(looks + [look], body, parent, circuit.continued(offset))
  }
}
