// Steps the bodies, and keeps the tree, the ledger and the events up to date with them.

import ./body { BodyState, Id, all_outweigh_rings, count_with_id, mass_of }
import ./event { Event }
import ./family { Family }
import ./gravity { Point }
import ./history { ends_in_circuit }
import ./impacts
import ./instant { Instant }
import ./ledger { Ledger }

// `System` claims that these fields agree. They're a record of their own so that a call can change
// the bodies, and then pass them all to `take_stock`, which makes them agree again.
pub data Sky {
  gravity_constant: F64,
  // Heaviest first.
  bodies: List<BodyState>,
  family: Family,
  ledger: Ledger,
  // Those that the dome hasn't taken yet.
  events: List<Event> = [],
  // The time that the bodies have reached.
  stepped_to: Instant = Instant(0.0),
}

// Works out what follows from where the bodies are, and adds it to the events. Call it after each
// step, throw, removal and move. For a move, pass the body that was `moved`.
pub fn Sky.take_stock(edit self, moved: Id? = none) {
  proved require mass_of(@bodies) <= Int.max_value(), all_outweigh_rings(@bodies)
  proved require count_with_id(@bodies, @family.sun) > 0
  proved require every id: Id { count_with_id(@bodies, id) <= 1 }
  proved require @ledger.explains_all(@bodies)
  claim @ledger.explains_all(@bodies) and @ledger.size() == (old @ledger).size()
  claim mass_of(@bodies) == mass_of(old @bodies)
  claim all_outweigh_rings(@bodies)
  claim every id: Id { count_with_id(@bodies, id) <= count_with_id(old @bodies, id) }
  claim @bodies.size < old @bodies.size or identical(@bodies, old @bodies)
  claim @family.lists(@bodies)
  claim identical(
    @family.history.looks(),
    (old @family).history.looks()
      + [@family.look_at(@bodies.map(body => body.position), @stepped_to.reading, moved)],
  )
  claim @events.size >= old @events.size and identical(@events[..old @events.size], old @events)
  claim every event in @events[old @events.size..] {
    if event.what is :captured_by { ends_in_circuit(@family.history.looks(), event) }
  }

  claim every event in @events[old @events.size..] {
    if event.what is :captured_by { moved != event.body and moved != event.other }
  }

  claim if moved is some(id) and @family.has_left(id) {
    any event in @events[old @events.size..] { event.what is :left_system_of }
  }

  time = @stepped_to.reading
  resolved = impacts.resolve(edit @bodies, edit @ledger, @gravity_constant, time)
  swaps = @family.regroup(@bodies, resolved)
  @events.append(resolved + @family.observe(@points(), swaps, time, moved))
}

// Steps the bodies by the part of a step that they trail the clock by.
pub fn Sky.catch_up(edit self, now: F64) {
  step_bodies(edit @bodies, @gravity_constant, @stepped_to.until(now))
  if now >= @stepped_to.reading { @stepped_to = Instant(now) }
}

pub fn Sky.points(self) -> List<Point> { points_of(@bodies, @gravity_constant) }

fn points_of(bodies: [BodyState], gravity_constant: F64) -> List<Point> {
  bodies.map(body => body.point(gravity_constant))
}

pub fn step_bodies(edit bodies: [BodyState], gravity_constant: F64, duration: F64) {
  claim mass_of(bodies) == mass_of(old bodies)
  claim every row in 0..bodies.size { bodies[row].id == (old bodies)[row].id }
  claim every row, body in old bodies {
    bodies[row].mass == body.mass and identical(bodies[row].rings, body.rings)
  }

  claim every id: Id { count_with_id(bodies, id) == count_with_id(old bodies, id) }
  claim if all_outweigh_rings(old bodies) { all_outweigh_rings(bodies) }

  var points = points_of(bodies, gravity_constant)
  gravity.step(edit points, duration)
  for i, edit body in bodies {
    body.position = points[i].position
    body.velocity = points[i].velocity
    body.age += duration
  }
}
