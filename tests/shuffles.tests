// Compares the family with the model while bodies are shuffled about by hand, with no gravity. That
// reaches in a few actions what a show seldom does, such as a moon that comes loose and back twice.

import math { tau }
import random
import vectors { Vec3, vec3 }
import /src/body { Body, BodyState, Id }
import /src/event { Event }
import /src/family { Family }
import ./model { Model }
import ./newton { distance_between, pull_of }

type Action =
  | add
  | place
  | swing
  | stretch
  | loosen
  | bind
  | merge
  | settle
  | remove
  | outgrow
  | put_down

// With just these, a seed that once found a bug still takes the same actions.
const first_actions: List<Action> = [
  :add,
  :place,
  :swing,
  :stretch,
  :loosen,
  :bind,
  :merge,
  :settle,
]

type Shuffle {
  rng: random.Rng,
  bodies: List<Body> = [],
  next_id: Int = 0,
  family: Family = Family(0),
  model: Model = Model {},
  // The body that has been put down since the last comparison. Any other is taken to have flown
  // there.
  moved: Id? = none,
  // The events of the latest action.
  announced: List<Event> = [],
}

fn Shuffle.act(edit self, action: Action) {
  row = @rng.below(@bodies.size)
  if row == 0 and action is not (:add | :settle | :put_down) { return }

  // Most actions are about the body's parent or its captor.
  entry = @model.entries[@bodies[row].id]
  other = @bodies[@rng.below(max(row, 1))]
  host = @bodies.first_where(body => body.id == (entry.parent else entry.captor)) else other
  offset = @bodies[row].position - host.position
  match action {
    :add => if @bodies.size < 7 { @add() }
    :place => @place(row, other)
    :swing => for _ in 0..@rng.between(1, 6) {
      Vec3 { x, y, z } = @bodies[row].position - host.position
      @bodies[row].position = host.position + vec3(0.28 * x - 0.96 * y, 0.96 * x + 0.28 * y, z)
      @compare([])
    }
    :stretch => @bodies[row].position = host.position + offset.scale(0.3 + 2.2 * @rng.float())
    :loosen => @set_speed(row, host, 1.0 + @rng.float())
    :bind => @set_speed(row, host, @rng.float())
    :merge => return @merge([])
    :outgrow => return @outgrow(@bodies[row].id, host)
    :put_down => if @bodies[row].id != @model.sun { return @put_down(row) }
    :settle => {
      @family.settle()
      @model.settle()
    }
    :remove => if @bodies[row].id != @model.sun { @model.remove(@bodies.remove(row).id) }
  }

  @compare([])
}

fn Shuffle.add(edit self) {
  mass = @rng.between(1, 10.pow(@rng.between(6, 9)))
  zero = vec3(0.0, 0.0, 0.0)
  @bodies.push(Body {
    id: @next_id,
    mass,
    radius: 1e-9,
    makeup: :solid,
    position: zero,
    velocity: zero,
  })

  @next_id += 1
  if @bodies.size > 1 {
    @place(@bodies.size - 1, @bodies[@rng.below(@bodies.size - 1)])
  }
}

fn Shuffle.place(edit self, row: Int, host: Body) {
  @bodies[row].position = host.position + @direction().scale(0.001.pow(@rng.float()))
  @set_speed(row, host, 1.2 * @rng.float())
}

// Moves a body, either a little or to beside another. It may land among mergers.
fn Shuffle.put_down(edit self, row: Int) {
  other = @bodies[(row + @rng.between(1, @bodies.size - 1)) % @bodies.size]
  if @rng.chance(0.5) {
    @place(row, other)
  } else {
    @bodies[row].position += @direction().scale(2.0 * distance_between(@bodies[row], other))
  }

  @moved = @bodies[row].id
  @model.put_down(@bodies[row].id)
  if @rng.chance(0.2) { @merge([]) } else { @compare([]) }
}

// The speed is a multiple of what it takes to escape from the host.
fn Shuffle.set_speed(edit self, row: Int, host: Body, haste: F64) {
  body = @bodies[row]
  speed = haste * (2.0 * (pull_of(host) + pull_of(body)) / distance_between(host, body)).sqrt()
  @bodies[row].velocity = host.velocity + @direction().scale(speed)
}

fn Shuffle.direction(edit self) -> Vec3<F64> {
  vec3(@rng.normal(), @rng.normal(), 0.2 * @rng.normal()).normalize_or_zero()
}

// Feeds a body a new one, which makes it about as heavy as its host, or as what has just swallowed
// that. Others may be fed at the same moment, so that several swap places at once.
fn Shuffle.outgrow(edit self, id: Int, host: Body) {
  var impacts = List<Event>(), goal = host.mass
  if @bodies.find(host) is some(row) and row > 0 and @rng.chance(0.3) {
    goal = @swallow(row, edit impacts)
  }

  for edit body in @bodies {
    if body.id != id and (body.mass >= host.mass or @rng.chance(0.7)) { continue }
    body.mass = max(body.mass + 1, goal + @rng.between(0, 2))
    impacts.push(Event { time: 0.0, body: @next_id, what: :merged_into, other: body.id })
    @next_id += 1
  }

  @bodies.sort_by(body => (-body.mass, body.id))
  @merge(impacts)
}

// Makes one merger, or several at the same moment. After earlier impacts, it may make none.
fn Shuffle.merge(edit self, earlier: [Event]) {
  var impacts = copy earlier
  while @bodies.size > 1 and (impacts.is_empty() or @rng.chance(0.3)) {
    _ = @swallow(@rng.between(1, @bodies.size - 1), edit impacts)
  }

  @compare(impacts)
}

// Merges this row into an earlier one, and returns their mass.
fn Shuffle.swallow(edit self, row: Int, edit impacts: List<Event>) -> Int {
  victim = @bodies.remove(row)
  edit survivor = @bodies[@rng.below(row)]
  survivor.mass += victim.mass
  impacts.push(Event { time: 0.0, body: victim.id, what: :merged_into, other: survivor.id })
  survivor.mass
}

fn Shuffle.compare(edit self, impacts: [Event]) {
  @bodies.sort_by(body => (-body.mass, body.id))
  states = @bodies.map(body => {
    Body { id, mass, radius, makeup, position, velocity, .. } = body
    BodyState { id, mass, radius, makeup, position, velocity }
  })

  swaps = @family.regroup(states, impacts)
  @announced = @family.observe(states.map(state => state.point(1e-9)), swaps, 0.0, @moved.take())
  expect @announced == @model.update(@bodies, impacts, 0.0)
  @model.check_tree(@family.tree(), @bodies)
  for body in @bodies {
    @model.check_standing(body.id, @family.standing(body.id) else panic("no member"), @bodies)
  }
}

fn shuffle(seed: Int, actions: [Action]) -> ignorable Shuffle {
  var state = Shuffle { rng: random.new(seed) }
  state.add()
  state.compare([])
  for _ in 0..300 { state.act(state.rng.choice(actions) else never) }
  state
}

test "the family agrees with the model, however the bodies are shuffled" (seed: u32) {
  shuffle(seed, first_actions)
  shuffle(seed, Action.all)
}

test "the family agrees with the model in a thousand fixed shuffles" {
  set_time_limit(120s)
  for seed in 0..1000 {
    shuffle(seed, first_actions)
    shuffle(seed, Action.all)
  }
}

test "a body that comes loose just after a new capture doesn't keep its old least distance" {
  // This pins the ending, since the seed has to go on playing the shuffle that found the bug.
  expect shuffle(2195321429, first_actions).bodies.map(body => (body.id, body.mass))
    == [(0, 1_817_161_546), (28, 512_448_753), (34, 1_545_263)]
}

test "the family agrees with the model in shuffles that are mostly swaps" {
  set_time_limit(120s)
  for seed in 0..1000 { shuffle(seed, [:add, :add, :place, :settle, :outgrow]) }
}

test "the family agrees with the model in shuffles that are mostly moves" {
  set_time_limit(120s)
  for seed in 0..300 {
    shuffle(seed, [:add, :swing, :loosen, :outgrow, :put_down, :put_down])
  }
}

test "a planet that has gone around the sun isn't captured by it again when its moon outgrows both" {
  var state = Shuffle { rng: random.new(0) }
  for _ in 0..3 { state.add() }
  for quarter in 0..=5 {
    angle = F64(quarter) * tau / 4.0
    for row, edit body in state.bodies {
      body.mass = 1000 - row
      body.position = vec3(angle.cos(), angle.sin(), 0.0).scale([0.0, 1.0, 1.6][row])
      body.velocity = vec3(0.0, 0.0, 0.0)
    }

    state.compare([])
  }

  expect state.family.tree().map(branch => branch.captor_row) == [none, 0, 1]
  state.bodies[2].mass += 3
  state.compare([Event { time: 0.0, body: 3, what: :merged_into, other: 2 }])
  expect state.announced.is_empty()
  expect state.family.tree().map(branch => branch.id) == [2, 0, 1]
  expect state.family.tree().map(branch => branch.captor_row) == [none, 0, 1]
}
