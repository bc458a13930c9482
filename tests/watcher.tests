// Watches the rules from outside, as the dome would, after every step, throw, removal and move.

import math { tau }
import vectors { Vec3, vec3 }
import /moons { System }
import /src/body { Body, Launch }
import /src/event { Event, Happening }
import ./model { Model }
import ./newton
import ./scenes { standing }
import ./worlds { Worlds }

// A body's unbroken stay with one parent, and the angle that it has covered in that time.
pub data Stay { parent: Int, direction: Vec3<F64>, angle: F64 }

pub data Watcher {
  mass: Int = 0,
  momentum: Vec3<F64> = vec3(0.0, 0.0, 0.0),
  alive: Set<Int> = Set(),
  stays: Map<Int, Stay> = Map(),
  seen: Set<Happening> = Set(),
  model: Model = Model {},
  worlds: Worlds = Worlds {},
  // The last look at the system.
  time: F64 = 0.0,
  bodies: List<Body> = [],
  // The energy just after the last throw, removal, move or impact, and the deepest that the
  // potential has been since.
  energy: F64 = 0.0,
  depth: F64 = 0.0,
}

// Call this after every step, and after every throw or removal with the bodies that came or went.
// After a move, pass the body as it was picked up and as it was put down.
pub fn Watcher.watch(
  edit self,
  edit system: System,
  thrown: [Body] = [],
  removed: [Body] = [],
  moved: (Body, Body)? = none,
) {
  for body in thrown {
    @mass += body.mass
    @momentum += body.velocity.scale(F64(body.mass))
    @alive.add(body.id)
    @worlds.throw(body)
  }

  for body in removed {
    @mass -= body.mass
    @momentum -= body.velocity.scale(F64(body.mass))
    _ = @alive.swap_remove(body.id)
    @model.remove(body.id)
    @worlds.remove(body.id, system.time())
  }

  if moved is some((picked_up, put_down)) {
    @momentum += (put_down.velocity - picked_up.velocity).scale(F64(picked_up.mass))
    @model.put_down(picked_up.id)
    @stays.retain((id, stay) => id != picked_up.id and stay.parent != picked_up.id)
  }

  bodies = system.bodies()
  events = system.take_events()
  impacts = events.filter(event => event.what is :merged_into | :torn_into_ring_of)
  expect events.all(event => event.time == system.time())
  @follow_stays(system, bodies)
  for event in events { @check_event(event) }
  expect events == impacts + @model.update(bodies, impacts, system.time())

  // The model finds each parent from positions and velocities. So this also shows that a body was
  // really bound at each step of a stay.
  @model.check_tree(system.tree(), bodies)

  for event in events { @check_energy_to_leave(event, bodies) }

  duration = system.time() - @time
  var expected = newton.stepped(@bodies, duration) + thrown
  expected.retain(body => not removed.any(gone => gone.id == body.id))
  if moved is some((_, put_down)) {
    expected = expected.map(body => if body.id == put_down.id { put_down } else { body })
  }

  for impact in impacts {
    @worlds.apply_impact(impact, expected)
    newton.apply_impact(edit expected, impact)
  }

  for event in events[impacts.size..] { @worlds.tell(event, @model) }
  @worlds.check(system, bodies)
  for body in bodies {
    @model.check_standing(body.id, standing(system.report(body.id)), bodies)
  }

  @check_motion(bodies, expected, duration)
  @check_energy(
    bodies,
    is_fresh_start: thrown.size + removed.size + impacts.size > 0 or moved is not none,
  )
  (@time, @bodies) = (system.time(), bodies)

  expect bodies.size == @alive.size and bodies.all(body => @alive.has(body.id))
  expect bodies.sum(body => body.mass) == @mass
  var momentum = vec3(0.0, 0.0, 0.0)
  for row, body in bodies {
    momentum += body.velocity.scale(F64(body.mass))
    expect body.rings.sum(ring => ring.mass) < body.mass
    expect body.ring_mass == body.rings.sum(ring => ring.mass)
    outer_radii = body.rings.map(ring => ring.outer_radius)
    expect body.least_outer_radius == (outer_radii.min() else F64.infinity())
    expect body.rings.all(ring => body.radius <= ring.inner_radius < ring.outer_radius)
    expect newton.tearer(body, bodies) is none
    expect bodies[..row].all(other => {
      (other.position - body.position).length() > other.radius + body.radius
    })
  }

  expect (momentum - @momentum).length() < 1e-12 * F64(@mass)
}

// A pebble could be flung anywhere without showing in the total energy. So each body has to gain
// just the speed that the others' pulls give it, in a step that has an impact too.
fn Watcher.check_motion(self, bodies: [Body], expected: [Body], duration: F64) {
  for body in bodies {
    twin = expected.first_where(each => each.id == body.id) else panic("a body came from nowhere")
    tolerance = 1e-5 * newton.pulls_on(body, @bodies) * duration
    expect (body.velocity - twin.velocity).length()
      < tolerance + 1e-14 * (1.0 + body.velocity.length())

    // The duration is only known as precisely as the clock.
    rounding = 1e-14 * (1.0 + body.position.length() + body.velocity.length() * @time)
    expect (body.position - twin.position).length() < tolerance * duration + rounding
    expect body.mass == twin.mass and body.radius.is_near(twin.radius, 1e-15)
    expect body.makeup == twin.makeup and body.age.is_near(twin.age, 1e-14 * (1.0 + @time))
  }
}

// Small errors in each step mustn't add up either.
fn Watcher.check_energy(edit self, bodies: [Body], is_fresh_start: Bool) {
  energy = newton.energy(bodies)
  if is_fresh_start { (@energy, @depth) = (energy, 0.0) }
  @depth = max(@depth, -newton.potential_energy(bodies))
  expect energy.is_near(@energy, 1e-7 * @depth)
}

fn Watcher.follow_stays(edit self, system: System, bodies: [Body]) {
  var stays = Map<Int, Stay>()
  for row, branch in system.tree() {
    parent = bodies[branch.parent_row else continue]
    expect parent.mass >= bodies[row].mass
    direction = (bodies[row].position - parent.position).normalize_or_zero()
    var angle = 0.0
    if @stays.get(branch.id) is some(stay) and stay.parent == parent.id {
      angle = stay.angle + 2.0 * ((direction - stay.direction).length() / 2.0).asin()
    }

    stays[branch.id] = Stay { parent: parent.id, direction, angle }
  }

  @stays = stays
}

fn Watcher.check_event(edit self, event: Event) {
  @seen.add(event.what)
  expect @alive.has(event.body) and @alive.has(event.other) and event.body != event.other
  stay = @stays.get(event.body)
  match event.what {
    :merged_into | :torn_into_ring_of => _ = @alive.swap_remove(event.body)
    :captured_by => expect stay is some(it) and it.parent == event.other and it.angle > tau - 1e-9
    :escaped_from => expect stay?.parent != event.other
    :left_system_of => expect stay is none
  }
}

// A world that's said to be leaving the system has to have the energy to get all the way out.
fn Watcher.check_energy_to_leave(self, event: Event, bodies: [Body]) {
  rest = @model.suns_tree(bodies)
  is_said_to_be_leaving =
    event.what is :left_system_of or (event.what is :escaped_from and event.other == rest[0].id)
  if is_said_to_be_leaving and not @stays.has(event.body) {
    leaver = @model.household(event.body, bodies)
    expect newton.energy_to_spare(leaver, rest) >= 0.0
  }
}

// Returns none once the show has died down, and what's left only coasts apart in very long steps.
pub fn one_step_later(system: System) -> System? {
  var later = system.duplicate()
  if later.advance(20.0, 1) is :out_of_steps { later } else { none }
}

// Takes up to this many steps, one to a frame, and expects every world's forecast to come true.
pub fn Watcher.take_steps(edit self, edit system: System, limit: Int) {
  start = system.duplicate()
  @worlds.start_stories()
  var steps = 0
  while steps < limit {
    system = one_step_later(system) else break
    @watch(edit system)
    steps += 1
  }

  if steps > 0 { @worlds.check_forecasts(start, steps, system) }
}

pub fn Watcher.throw(edit self, edit system: System, launch: Launch) -> Int {
  Launch { mass, radius, makeup, position, velocity } = launch
  id = system.add(launch)
  @watch(edit system, [Body { id, mass, radius, makeup, position, velocity }])
  id
}

// Asks to take out a body, whether or not that's allowed.
pub fn Watcher.try_removal(edit self, edit system: System, id: Int) {
  before = system.duplicate()
  listed = system.bodies().first_where(body => body.id == id)
  if listed is some(body) and id != @model.sun {
    expect system.remove(id) == body.mass
    @watch(edit system, removed: [body])
  } else {
    if listed is none {
      expect system.remove(id) fails :not_listed
    } else {
      expect system.remove(id) fails :is_the_sun
    }

    expect system == before
  }
}

// Asks to put a body down where this launch would start, whether or not that's allowed.
pub fn Watcher.try_move(edit self, edit system: System, id: Int, goal: Launch) {
  Launch { position, velocity, .. } = goal
  before = system.duplicate()
  listed = system.bodies().first_where(body => body.id == id)
  if listed is some(body) and id != @model.sun {
    system.put_down(id, position, velocity)
    expect system.time() == before.time()
    put_down = Body { ..body, position, velocity }
    if system.tree().size == before.tree().size {
      expect system.bodies()
        == before.bodies().map(each => if each.id == id { put_down } else { each })
    }

    @watch(edit system, moved: (body, put_down))
  } else {
    if listed is none {
      expect system.put_down(id, position, velocity) fails :not_listed
    } else {
      expect system.put_down(id, position, velocity) fails :is_the_sun
    }

    expect system == before
  }
}
