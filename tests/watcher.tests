// Watches the rules from outside, as the dome would, after every step, throw, removal and move.

import math { tau }
import vectors { Vec3, vec3 }
import /moons { System }
import /src/body { Body, Launch, Refusal }
import /src/event { Event, Happening }
import ./model { Model }
import ./newton
import ./scenes { run, standing }
import ./worlds { Worlds }

// A body's unbroken stay with one parent, and the angle that it has covered in that time.
data Stay { parent: Int, direction: Vec3<F64>, angle: F64 }

// Every change to the system goes through the watcher, which notes what it should do and then
// looks.
pub type Watcher {
  pub readonly system: System,
  // The kinds of event that have come up.
  pub readonly seen: Set<Happening> = Set(),
  mass: Int = 0,
  momentum: Vec3<F64> = vec3(0.0, 0.0, 0.0),
  alive: Set<Int> = Set(),
  stays: Map<Int, Stay> = Map(),
  model: Model = Model {},
  worlds: Worlds = Worlds {},
  // The last look at the system.
  pub readonly time: F64 = 0.0,
  bodies: List<Body> = [],
  // The energy just after the last throw, removal, move or impact, and the deepest that the
  // potential has been since. Each of those sets the energy to none, for the next look to measure.
  energy: F64? = none,
  depth: F64 = 0.0,
}

// Takes a system that's still at time 0.
pub fn Watcher.new(system: System) -> Watcher {
  var watcher = Watcher { system }
  for body in system.bodies() { watcher.note_throw(body) }
  watcher.look(system.bodies())
  watcher
}

pub fn Watcher.throw(edit self, launch: Launch) -> Int {
  Launch { mass, radius, makeup, position, velocity } = launch
  body = Body { id: @system.add(launch), mass, radius, makeup, position, velocity }
  @note_throw(body)
  @look(@stepped_bodies() + [body])
  body.id
}

fn Watcher.note_throw(edit self, body: Body) {
  @mass += body.mass
  @momentum += body.velocity.scale(F64(body.mass))
  @energy = none
  @alive.add(body.id)
  @worlds.throw(body)
}

// Asks to take out a body, whether or not that's allowed.
pub fn Watcher.try_removal(edit self, id: Int) {
  body = @pick_up(id, (edit system) => { _ = system.remove(id) }) else return
  expect @system.remove(id) == body.mass

  @mass -= body.mass
  @momentum -= body.velocity.scale(F64(body.mass))
  @energy = none
  _ = @alive.swap_remove(id)
  @model.remove(id)
  @worlds.remove(id, @system.time())
  @look(@stepped_bodies().filter(each => each.id != id))
}

// Asks to put a body down where this launch would start, whether or not that's allowed.
pub fn Watcher.try_move(edit self, id: Int, goal: Launch) {
  Launch { position, velocity, .. } = goal
  body = @pick_up(id, (edit system) => system.put_down(id, position, velocity)) else return
  moved = Body { ..body, position, velocity }
  (time, bodies) = (@system.time(), replaced(@system.bodies(), moved))
  @system.put_down(id, position, velocity)
  expect @system.time() == time
  if @system.tree().size == bodies.size { expect @system.bodies() == bodies }

  @momentum += (velocity - body.velocity).scale(F64(body.mass))
  @energy = none
  @model.put_down(id)
  @stays.retain((each, stay) => each != id and stay.parent != id)
  @look(replaced(@stepped_bodies(), moved))
}

fn replaced(bodies: [Body], moved: Body) -> List<Body> {
  bodies.map(body => if body.id == moved.id { moved } else { body })
}

// Returns the body if the dome may pick it up. Otherwise it expects the call to be refused for the
// right reason, and to change nothing.
fn Watcher.pick_up(self, id: Int, call: fn(edit System) fails Refusal) -> Body? {
  listed = @system.bodies().first_where(body => body.id == id)
  if listed is some(body) and id != @model.sun { return body }

  var asked = @system.duplicate()
  if listed is none {
    expect call(edit asked) fails :not_listed
  } else {
    expect call(edit asked) fails :is_the_sun
  }

  expect asked == @system
  none
}

pub fn Watcher.settle(edit self) {
  @system.settle()
  @model.settle()
}

// Takes up to this many steps, one to a frame, and expects every world's forecast to come true.
pub fn Watcher.take_steps(edit self, limit: Int) {
  start = @system.duplicate()
  @worlds.start_stories()
  var steps = 0
  while steps < limit {
    @system = one_step_later(@system) else break
    @look(@stepped_bodies())
    steps += 1
  }

  if steps > 0 { @worlds.check_forecasts(start, steps, @system) }
}

// Advances by a fraction, from 0 to 1, of the way to just before the next step.
pub fn Watcher.run_part_of_step(edit self, fraction: F64) {
  next_step_at = one_step_later(@system)?.time() else @system.time()
  run(edit @system, (next_step_at - @system.time()) * 0.99 * fraction)
}

// Returns none once the show has died down, and what's left only coasts apart in very long steps.
fn one_step_later(system: System) -> System? {
  var later = system.duplicate()
  if later.advance(20.0, 1) is :out_of_steps { later } else { none }
}

// Returns where Newton's laws have taken the bodies since the last look.
fn Watcher.stepped_bodies(self) -> List<Body> { newton.stepped(@bodies, @system.time() - @time) }

// Checks every rule. It takes the bodies as they should be now, but for any new impacts.
fn Watcher.look(edit self, take expected: List<Body>) {
  (bodies, events) = (@system.bodies(), @system.take_events())
  impacts = events.filter(event => event.what is :merged_into | :torn_into_ring_of)
  @check_story(events, impacts, bodies)
  for impact in impacts {
    @worlds.apply_impact(impact, expected)
    newton.apply_impact(edit expected, impact)
    @energy = none
  }

  for event in events[impacts.size..] { @worlds.tell(event, @model) }
  @check_reports(bodies)
  @check_motion(bodies, expected)
  @check_energy(bodies)
  @check_totals(bodies)
  for body in bodies { check_rings(body) }
  check_no_impact_is_due(bodies)
  (@time, @bodies) = (@system.time(), bodies)
}

fn Watcher.check_story(edit self, events: [Event], impacts: [Event], bodies: [Body]) {
  expect events.all(event => event.time == @system.time())
  @follow_stays(bodies)
  for event in events { @check_event(event) }
  expect events == impacts + @model.update(bodies, impacts, @system.time())

  // The model finds each parent from positions and velocities. So this also shows that a body was
  // really bound at each step of a stay.
  @model.check_tree(@system.tree(), bodies)

  for event in events { @check_energy_to_leave(event, bodies) }
}

fn Watcher.check_reports(self, bodies: [Body]) {
  @worlds.check(@system, bodies)
  for body in bodies {
    @model.check_standing(body.id, standing(@system.report(body.id)), bodies)
  }
}

fn Watcher.check_totals(self, bodies: [Body]) {
  expect bodies.size == @alive.size and bodies.all(body => @alive.has(body.id))
  expect bodies.sum(body => body.mass) == @mass
  var momentum = vec3(0.0, 0.0, 0.0)
  for body in bodies { momentum += body.velocity.scale(F64(body.mass)) }
  expect (momentum - @momentum).length() < 1e-12 * F64(@mass)
}

fn check_rings(body: Body) {
  expect body.rings.sum(ring => ring.mass) < body.mass
  expect body.ring_mass == body.rings.sum(ring => ring.mass)
  outer_radii = body.rings.map(ring => ring.outer_radius)
  expect body.least_outer_radius == (outer_radii.min() else F64.infinity())
  expect body.rings.all(ring => body.radius <= ring.inner_radius < ring.outer_radius)
}

fn check_no_impact_is_due(bodies: [Body]) {
  for row, body in bodies {
    expect newton.tearer(body, bodies) is none
    expect bodies[..row].all(other => {
      (other.position - body.position).length() > other.radius + body.radius
    })
  }
}

// A pebble could be flung anywhere without showing in the total energy. So each body has to gain
// just the speed that the others' pulls give it, in a step that has an impact too.
fn Watcher.check_motion(self, bodies: [Body], expected: [Body]) {
  duration = @system.time() - @time
  for body in bodies {
    twin = expected.first_where(each => each.id == body.id) else panic("a body came from nowhere")
    tolerance = 1e-5 * newton.pulls_on(body, @bodies) * duration
    expect (body.velocity - twin.velocity).length()
      < tolerance + 1e-14 * (1.0 + body.velocity.length())

    // The duration is only known as precisely as the clock.
    rounding = 1e-14 * (1.0 + body.position.length() + body.velocity.length() * @time)
    expect (body.position - twin.position).length() < tolerance * duration + rounding
    expect body.mass == twin.mass and body.radius.is_near(twin.radius, 1e-15)
    expect body.makeup == twin.makeup and body.age.is_near(twin.age, 1e-14 * (1.0 + @time))
  }
}

// Small errors in each step mustn't add up either.
fn Watcher.check_energy(edit self, bodies: [Body]) {
  energy = newton.energy(bodies)
  if @energy is none { (@energy, @depth) = (energy, 0.0) }
  @depth = max(@depth, -newton.potential_energy(bodies))
  expect @energy is some(first) and energy.is_near(first, 1e-7 * @depth)
}

fn Watcher.follow_stays(edit self, bodies: [Body]) {
  var stays = Map<Int, Stay>()
  for row, branch in @system.tree() {
    parent = bodies[branch.parent_row else continue]
    expect parent.mass >= bodies[row].mass
    direction = (bodies[row].position - parent.position).normalize_or_zero()
    var angle = 0.0
    if @stays.get(branch.id) is some(stay) and stay.parent == parent.id {
      angle = stay.angle + 2.0 * ((direction - stay.direction).length() / 2.0).asin()
    }

    stays[branch.id] = Stay { parent: parent.id, direction, angle }
  }

  @stays = stays
}

fn Watcher.check_event(edit self, event: Event) {
  @seen.add(event.what)
  expect @alive.has(event.body) and @alive.has(event.other) and event.body != event.other
  stay = @stays.get(event.body)
  match event.what {
    :merged_into | :torn_into_ring_of => _ = @alive.swap_remove(event.body)
    :captured_by => expect stay is some(it) and it.parent == event.other and it.angle > tau - 1e-9
    :escaped_from => expect stay?.parent != event.other
    :left_system_of => expect stay is none
  }
}

// A world that's said to be leaving the system has to have the energy to get all the way out.
fn Watcher.check_energy_to_leave(self, event: Event, bodies: [Body]) {
  rest = @model.suns_tree(bodies)
  is_said_to_be_leaving =
    event.what is :left_system_of or (event.what is :escaped_from and event.other == rest[0].id)
  if is_said_to_be_leaving and not @stays.has(event.body) {
    leaver = @model.household(event.body, bodies)
    expect newton.energy_to_spare(leaver, rest) >= 0.0
  }
}
