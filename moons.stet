// Steps a small planetary system under mutual gravity, for a planetarium's C program.

// A panic would abort the dome, so there has to be a proof that none can happen.
must not panic

part laws

import ./src/body {
  Body, BodyState, Id, Launch, Mass, Refusal, all_outweigh_rings, check_motion, count_with_id,
  largest, mass_of, smallest, sort_heaviest_first,
}
import ./src/event { Event, News }
import ./src/family { Branch, Family }
import ./src/gravity { Vector }
import ./src/history { earns_captures }
import ./src/ledger { Fate, Ledger, Report }
import ./src/rings { count_made_from }
import ./src/sky { Sky, step_bodies }

// A sun and everything that has been thrown in with it.
pub type System {
  sky: Sky,
  total_mass: Mass,
  last_id: Id = 0,
  // Steps take their natural length whatever the caller's frame rate, so the sky trails this by
  // less than one step. It's only ahead if the steps ran out between two times that this can show.
  now: F64 = 0.0,
}
  claim mass_of(@sky.bodies) == @total_mass
  claim all_outweigh_rings(@sky.bodies)
  claim @sky.family.lists(@sky.bodies)
  // No two bodies share an id, and the next one is new.
  claim every id: Id {
    count_with_id(@sky.bodies, id) <= if id <= @last_id { 1 } else { 0 }
  }
  // Every world is accounted for.
  claim @sky.ledger.size() == @last_id + 1 and @sky.ledger.explains_all(@sky.bodies)
  // Each capture that's waiting for the dome has a full circuit behind it.
  claim earns_captures(@sky.family.history.looks(), @sky.events)
  // The latest look is of the bodies and the tree as they are.
  claim if @sky.family.history.looks().last() is some(look) {
    identical(
      look,
      @sky.family.look_at(
        @sky.bodies.map(body => body.position),
        @sky.stepped_to.reading,
        look.moved,
      ),
    )
  }

spec fn System.look_count(self) -> Int { @sky.family.history.looks().size }

// Returns the bodies at the present time.
spec fn System.caught_up(self) -> List<BodyState> {
  var bodies = copy @sky.bodies
  step_bodies(edit bodies, @sky.gravity_constant, @sky.stepped_to.until(@now))
  bodies
}

// Says that each body that was gone before still is.
spec fn System.brings_back_none(self, before: System) -> Bool {
  every id: Id {
    if id <= before.last_id {
      count_with_id(@sky.bodies, id) <= count_with_id(before.sky.bodies, id)
    }
  }
}

// How a call of `advance` ended.
pub type Progress = arrived | out_of_steps

// What advancing would lead to, for one world.
pub data Forecast {
  progress: Progress,
  // The time that the clock would reach, and the world's report then.
  time: F64,
  report: Report,
  // While the world is listed, this has each event that names it, and the goodbye of any body above
  // it. After that, it has the impacts that give it another holder, or end its ring.
  story: List<Event>,
}

// Starts a system at time 0 with just its sun, whose id is 0. `gravity_constant` is G in the
// caller's units of length, mass and time.
export fn System.new(gravity_constant: F64, sun: Launch) -> System fails Refusal {
  claim succeeds == (1e-30 <= gravity_constant <= 1e30 and sun.is_within_limits())
  claim if succeeds { result.total_mass == sun.mass }

  if not smallest <= gravity_constant <= largest { fail :bad_gravity }
  first = BodyState(0, sun)
  sky = Sky { gravity_constant, bodies: [first], family: Family(first.id), ledger: Ledger(first) }
  System { sky, total_mass: first.mass }
}

// Throws in a body at the present time, and returns its id. If it's put inside another body, the
// two merge at once.
export fn System.add(edit self, launch: Launch) -> Int fails Refusal {
  claim succeeds
    == (launch.is_within_limits()
      and old @total_mass + launch.mass < 1 << 63
      and old @last_id + 1 < 1 << 63)
  claim if succeeds { @total_mass == old @total_mass + launch.mass }
  claim if succeeds { result == old @last_id + 1 and @last_id == result }
  claim @brings_back_none(old self)
  claim if succeeds { @look_count() == (old self).look_count() + 1 }
  claim if fails { identical(self, old self) }
  claim terminates

  id = @last_id.checked_add(1) else fail :out_of_ids
  newcomer = BodyState(id, launch)
  total_mass = @total_mass.checked_add(newcomer.mass) else fail :too_much_mass

  @sky.catch_up(@now)
  prove @sky.ledger.explains_all(@sky.bodies)
  @sky.ledger.note_throw(newcomer)
  @sky.bodies.push(newcomer)
  @total_mass = total_mass
  @last_id = newcomer.id
  prove @sky.ledger.explains_all(@sky.bodies)
  sort_heaviest_first(edit @sky.bodies)
  @sky.take_stock()
  newcomer.id
}

// Takes a body out at the present time, with its rings, and returns its mass. Its moons stay, and
// those that it had captured are freed with no event. The sun, or what swallowed it, is refused.
export fn System.remove(edit self, id: Int) -> Int fails Refusal {
  claim succeeds == (id != old @sky.family.sun and any body in old @sky.bodies { body.id == id })
  claim if succeeds {
    any body in old @sky.bodies { body.id == id and body.mass == result }
  }

  claim if succeeds { @total_mass == old @total_mass - result }
  claim if succeeds {
    every body in @sky.bodies { body.id != id }
  }

  claim @last_id == old @last_id and identical(@now, old @now)
  claim @brings_back_none(old self)
  claim if succeeds { @look_count() == (old self).look_count() + 1 }
  claim if fails { identical(self, old self) }
  claim terminates

  // The events that were waiting for the dome still are.
  claim @sky.events.size >= old @sky.events.size
    and identical(@sky.events[..old @sky.events.size], old @sky.events)

  row = @row_to_pick_up(id)

  @sky.catch_up(@now)
  prove @sky.ledger.explains_all(@sky.bodies)
  mass = @sky.bodies.remove(row).mass
  @total_mass -= mass
  @sky.ledger.note_removal(id, @sky.stepped_to.reading)
  @sky.take_stock()
  mass
}

// Puts a body down at a new position and velocity, at the present time. It's the same world, with
// its rings, its captor and its captives, but its moons stay where they are. The move is no event,
// and doesn't count toward a capture, an escape or a goodbye, so it can be made on every frame of
// a drag. If it had left the system, it no longer has. The sun, or what swallowed it, is refused.
export fn System.put_down(edit self, id: Int, position: Vector, velocity: Vector) fails Refusal {
  claim if not (old @sky.bodies).any(body => body.id == id) {
    fails :not_listed
  } else if id == old @sky.family.sun {
    fails :is_the_sun
  } else if not position.length() <= 1e30 {
    fails :bad_position
  } else if not velocity.length() <= 1e30 {
    fails :bad_velocity
  } else {
    succeeds
  }

  claim @total_mass == old @total_mass and @last_id == old @last_id and identical(@now, old @now)
  claim @brings_back_none(old self)
  claim if fails { identical(self, old self) }
  claim terminates

  // Unless there's an impact, all that differs from the present is that body's place and velocity.
  claim if succeeds and @sky.bodies.size == old @sky.bodies.size {
    every row, body in (old self).caught_up() {
      identical(
        @sky.bodies[row],
        if body.id == id { BodyState { ..body, position, velocity } } else { body },
      )
    }
  }

  // The history shows the move, so no circuit of this body or around it can span that.
  claim if succeeds { @look_count() == (old self).look_count() + 1 }
  claim if succeeds {
    @sky.family.history.looks().last() is some(look) and look.moved == id
  }

  // The events that were waiting for the dome still are.
  claim @sky.events.size >= old @sky.events.size
    and identical(@sky.events[..old @sky.events.size], old @sky.events)

  // However the dome drags a body, no move gets it captured, or has it capture another.
  claim every event in @sky.events[old @sky.events.size..] {
    if event.what is :captured_by { event.body != id and event.other != id }
  }

  // No goodbye from before the move counts for the body.
  claim if succeeds and @sky.family.has_left(id) {
    any event in @sky.events[old @sky.events.size..] { event.what is :left_system_of }
  }

  row = @row_to_pick_up(id)
  check_motion(position, velocity)

  @sky.catch_up(@now)
  @sky.bodies[row].position = position
  @sky.bodies[row].velocity = velocity
  prove @sky.ledger.explains_all(@sky.bodies)
  @sky.take_stock(moved: @sky.bodies[row].id)
}

fn System.row_to_pick_up(self, id: Int) -> Size fails Refusal {
  row = @sky.bodies.find_where(body => body.id == id) else fail :not_listed
  if id == @sky.family.sun { fail :is_the_sun }
  row
}

// Takes the present tree as old news: each body counts as captured by its parent, with no event.
// Call it once the show's own planets and moons are in, or each will be announced after its first
// circuit.
export fn System.settle(edit self) {
  claim identical(self, System { ..old self, sky: Sky { ..old @sky, family: @sky.family } })

  @sky.family.settle()
}

// Runs the show for `duration`. If that needs more than `step_limit` steps, the clock stops where
// they reach, so a frame's work is bounded and a tight orbit only slows the show down.
export fn System.advance(edit self, duration: F64, step_limit: Int) -> Progress fails Refusal {
  claim succeeds == (duration >= 0.0 and old @now + duration <= 1e30 and step_limit >= 1)
  claim @total_mass == old @total_mass and @last_id == old @last_id
  claim @brings_back_none(old self)
  claim if succeeds { gravity.step.calls.size <= step_limit }
  claim if fails { identical(self, old self) }
  claim terminates

  // The clock only falls short once every step that was allowed has been taken.
  claim if succeeds and result is :arrived { identical(@now, old @now + duration) }
  claim if succeeds and result is :out_of_steps { gravity.step.calls.size == step_limit }

  // No step goes unseen, so a body can't come loose and back between two looks.
  claim @look_count() == (old self).look_count() + gravity.step.calls.size

  @run(duration, step_limit).progress
}

type Run { progress: Progress, news: List<News> }

// This is all of `advance`, so a forecast that calls it can't differ from the show.
fn System.run(edit self, duration: F64, step_limit: Int) -> Run fails Refusal {
  target = @now + duration
  if not (duration >= 0.0 and target <= largest) { fail :bad_duration }
  if step_limit < 1 { fail :bad_step_limit }

  var steps_left = step_limit, news = List<News>()
  loop {
    invariant gravity.step.calls.size == step_limit - steps_left
    decreases steps_left

    length = gravity.step_length(@sky.points())
    end = @sky.stepped_to.after(length)
    if end.reading > target {
      @now = target
      return Run { progress: :arrived, news }
    }

    if steps_left <= 0 {
      @now = max(@now, @sky.stepped_to.reading_before(end))
      return Run { progress: :out_of_steps, news }
    }

    step_bodies(edit @sky.bodies, @sky.gravity_constant, length)
    @sky.stepped_to = end
    earlier = @sky.events.size
    @sky.take_stock()
    for event in @sky.events[earlier..] { news.push(@sky.family.news_of(event)) }
    steps_left -= 1
  }
}

// Returns what has happened since the last call, oldest first.
export fn System.take_events(edit self) -> List<Event> {
  claim identical(result, old @sky.events)
  claim earns_captures(@sky.family.history.looks(), result)
  claim identical(self, System { ..old self, sky: Sky { ..old @sky, events: [] } })

  replace(edit @sky.events, [])
}

// Returns every body as it is now, heaviest first.
export fn System.bodies(self) -> List<Body> {
  claim result.sum(body => body.mass) == @total_mass
  claim every body in result {
    body.ring_mass == body.rings.sum(ring => ring.mass) and body.ring_mass < body.mass
  }

  claim result.size == @sky.bodies.size
  claim every row in 0..result.size { result[row].id == @sky.bodies[row].id }

  lag = @sky.stepped_to.until(@now)
  var points = @sky.points()
  gravity.step(edit points, lag)
  List.filled_by(@sky.bodies.size, row => @sky.bodies[row].seen_after(lag, points[row]))
}

// Returns the family tree, with a row for each row of `bodies`.
export fn System.tree(self) -> List<Branch> {
  claim identical(result, @sky.family.tree())
  claim result.size == @sky.bodies.size
  claim every row in 0..result.size { result[row].id == @sky.bodies[row].id }

  // Each link leads to an earlier row, so following them can never come back around.
  claim every row, branch in result {
    if branch.parent_row is some(parent) { parent < row }
  }

  claim every row, branch in result {
    if branch.captor_row is some(captor) { captor < row }
  }

  @sky.family.tree()
}

// Says what has become of the world that was given this id, however long ago.
export fn System.report(self, id: Int) -> Report fails Refusal {
  claim if 0 <= id <= @last_id { succeeds } else { fails :never_given_out }
  claim if succeeds { @bears_out(id, result) }
  claim terminates

  claim if succeeds and result.fate is :still_a_world(found) {
    found.has_left == @sky.family.has_left(id)
  }

  // A report never sends a visitor to a body or a ring that isn't there.
  claim if succeeds {
    (result.fate is :still_a_world(_)) == @sky.bodies.any(body => body.id == id)
  }

  claim if succeeds and result.fate is :in_globe(found) {
    @sky.bodies.any(body => body.id == found.holder)
  }

  claim if succeeds and result.fate is :in_ring(found) {
    any body in @sky.bodies {
      body.id == found.holder and count_made_from(body.rings.all(), found.ring) == 1
    }
  }

  prove every body in @sky.bodies {
    every ring in body.rings.all() { @sky.ledger.has_ring(body.id, ring.moon) }
  }

  world = @given_out(id)
  fate: Fate = match @sky.family.standing(world) {
    some(standing) => :still_a_world(standing)
    none => @sky.ledger.fate(world, @sky.bodies)
  }

  Report { thrown_mass: @sky.ledger.thrown_mass(world), fate }
}

// Says that the report has the world's thrown mass, and puts it just where the ledger does.
spec fn System.bears_out(self, id: Int, report: Report) -> Bool {
  place = @sky.ledger.all_places().get(id) else return false
  report.thrown_mass == place.mass and every body in @sky.bodies {
    (id == body.id or report.fate.is_held_by(body.id)) == (place.holder == body.id)
      and every ring in body.rings.all() {
        report.fate.is_in_ring(body.id, ring.moon)
          == (place.holder == body.id and place.carrier == ring.moon)
      }
  }
}

// Says what `advance` would lead to for the world that was given this id, without advancing the
// show. It comes true exactly, at any frame rate, if the dome only advances meanwhile.
export fn System.forecast(self, id: Int, duration: F64, step_limit: Int) -> Forecast fails Refusal {
  claim succeeds
    == (0 <= id <= @last_id and duration >= 0.0 and @now + duration <= 1e30 and step_limit >= 1)
  claim (fails :never_given_out) == not 0 <= id <= @last_id
  claim if succeeds { gravity.step.calls.size <= step_limit }
  claim terminates

  world = @given_out(id)
  var future = copy self
  Run { progress, news } = future.run(duration, step_limit)
  story = news.filter(item => future.concerns(world, item)).map(item => item.event)
  Forecast { progress, time: future.now, report: future.report(id), story }
}

fn System.given_out(self, id: Int) -> Id fails Refusal {
  if not 0 <= id <= @last_id { fail :never_given_out }
  id
}

fn System.concerns(self, id: Id, news: News) -> Bool {
  proved require id <= @last_id

  News { event, shared_by } = news
  event.body == id
    or event.other == id
    or shared_by.has(id)
    or @sky.ledger.fate_was_changed_by(id, event)
}

export fn System.time(self) -> F64 { @now }

// Returns the mass of all the bodies, which is all that was added less all that was taken out.
export fn System.mass(self) -> Int {
  claim result == mass_of(@sky.bodies)

  @total_mass
}

// Returns a separate system with the same future. Advance it to see what will become of a world.
export fn System.duplicate(self) -> System {
  claim identical(result, self)

  self
}

// Says in English what a refused call should have been given.
export table explain(refusal: Refusal) -> Text {
  :bad_gravity     => "the constant of gravity must be from 1e-30 to 1e30"
  :bad_mass        => "a mass must be at least 1"
  :bad_radius      => "a radius must be from 1e-30 to 1e30"
  :bad_position    => "a position must be within 1e30 of the origin"
  :bad_velocity    => "a speed must be at most 1e30"
  :too_much_mass   => "the total mass must fit in 63 bits"
  :bad_duration    => "a duration must be at least 0, and keep the clock within 1e30"
  :bad_step_limit  => "a step limit must be at least 1"
  :not_listed      => "an id must be in the list of bodies"
  :is_the_sun      => "the sun, or what swallowed it, must stay"
  :out_of_ids      => "a new id must fit in 63 bits"
  :never_given_out => "an id must be one that was given out"
}
