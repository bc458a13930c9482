// Runs whole shows of random throws, and watches the rules from outside, as the dome would.

import math { tau }
import random
import vectors { Vec3, vec3 }
import /moons { System }
import /src/body { Body, Launch, Makeup }
import /src/event { Event, Happening }
import ./model { Model }
import ./newton
import ./scenes { giant, gravity_constant, run, standing, sun_mass, sun_with, world }
import ./worlds { Worlds }

// A body's unbroken stay with one parent, and the angle that it has covered in that time.
data Stay { parent: Int, direction: Vec3<F64>, angle: F64 }

type Watcher {
  mass: Int = 0,
  momentum: Vec3<F64> = vec3(0.0, 0.0, 0.0),
  alive: Set<Int> = Set(),
  stays: Map<Int, Stay> = Map(),
  seen: Set<Happening> = Set(),
  model: Model = Model {},
  worlds: Worlds = Worlds {},
  // The last look at the system.
  time: F64 = 0.0,
  bodies: List<Body> = [],
  // The energy just after the last throw, removal, move or impact, and the deepest that the
  // potential has been since.
  energy: F64 = 0.0,
  depth: F64 = 0.0,
}

// Call this after every step, and after every throw or removal with the bodies that came or went.
// After a move, pass the body as it was picked up and as it was put down.
fn Watcher.watch(
  edit self,
  edit system: System,
  thrown: [Body] = [],
  removed: [Body] = [],
  moved: (Body, Body)? = none,
) {
  for body in thrown {
    @mass += body.mass
    @momentum += body.velocity.scale(F64(body.mass))
    @alive.add(body.id)
    @worlds.throw(body)
  }

  for body in removed {
    @mass -= body.mass
    @momentum -= body.velocity.scale(F64(body.mass))
    _ = @alive.swap_remove(body.id)
    @model.remove(body.id)
    @worlds.remove(body.id, system.time())
  }

  if moved is some((picked_up, put_down)) {
    @momentum += (put_down.velocity - picked_up.velocity).scale(F64(picked_up.mass))
    @model.put_down(picked_up.id)
    @stays.retain((id, stay) => id != picked_up.id and stay.parent != picked_up.id)
  }

  bodies = system.bodies()
  events = system.take_events()
  impacts = events.filter(event => event.what is :merged_into | :torn_into_ring_of)
  expect events.all(event => event.time == system.time())
  @follow_stays(system, bodies)
  for event in events { @check_event(event) }
  expect events == impacts + @model.update(bodies, impacts, system.time())

  // The model finds each parent from positions and velocities. So this also shows that a body was
  // really bound at each step of a stay.
  @model.check_tree(system.tree(), bodies)

  for event in events { @check_energy_to_leave(event, bodies) }

  duration = system.time() - @time
  var expected = newton.stepped(@bodies, duration) + thrown
  expected.retain(body => not removed.any(gone => gone.id == body.id))
  if moved is some((_, put_down)) {
    expected = expected.map(body => if body.id == put_down.id { put_down } else { body })
  }

  for impact in impacts {
    @worlds.apply_impact(impact, expected)
    newton.apply_impact(edit expected, impact)
  }

  for event in events[impacts.size..] { @worlds.tell(event, @model) }
  @worlds.check(system, bodies)
  for body in bodies {
    @model.check_standing(body.id, standing(system.report(body.id)), bodies)
  }

  @check_motion(bodies, expected, duration)
  @check_energy(
    bodies,
    is_fresh_start: thrown.size + removed.size + impacts.size > 0 or moved is not none,
  )
  (@time, @bodies) = (system.time(), bodies)

  expect bodies.size == @alive.size and bodies.all(body => @alive.has(body.id))
  expect bodies.sum(body => body.mass) == @mass
  var momentum = vec3(0.0, 0.0, 0.0)
  for row, body in bodies {
    momentum += body.velocity.scale(F64(body.mass))
    expect body.rings.sum(ring => ring.mass) < body.mass
    expect body.ring_mass == body.rings.sum(ring => ring.mass)
    outer_radii = body.rings.map(ring => ring.outer_radius)
    expect body.least_outer_radius == (outer_radii.min() else F64.infinity())
    expect body.rings.all(ring => body.radius <= ring.inner_radius < ring.outer_radius)
    expect newton.tearer(body, bodies) is none
    expect bodies[..row].all(other => {
      (other.position - body.position).length() > other.radius + body.radius
    })
  }

  expect (momentum - @momentum).length() < 1e-12 * F64(@mass)
}

// A pebble could be flung anywhere without showing in the total energy. So each body has to gain
// just the speed that the others' pulls give it, in a step that has an impact too.
fn Watcher.check_motion(self, bodies: [Body], expected: [Body], duration: F64) {
  for body in bodies {
    twin = expected.first_where(each => each.id == body.id) else panic("a body came from nowhere")
    tolerance = 1e-5 * newton.pulls_on(body, @bodies) * duration
    expect (body.velocity - twin.velocity).length()
      < tolerance + 1e-14 * (1.0 + body.velocity.length())

    // The duration is only known as precisely as the clock.
    rounding = 1e-14 * (1.0 + body.position.length() + body.velocity.length() * @time)
    expect (body.position - twin.position).length() < tolerance * duration + rounding
    expect body.mass == twin.mass and body.radius.is_near(twin.radius, 1e-15)
    expect body.makeup == twin.makeup and body.age.is_near(twin.age, 1e-14 * (1.0 + @time))
  }
}

// Small errors in each step mustn't add up either.
fn Watcher.check_energy(edit self, bodies: [Body], is_fresh_start: Bool) {
  energy = newton.energy(bodies)
  if is_fresh_start { (@energy, @depth) = (energy, 0.0) }
  @depth = max(@depth, -newton.potential_energy(bodies))
  expect energy.is_near(@energy, 1e-7 * @depth)
}

fn Watcher.follow_stays(edit self, system: System, bodies: [Body]) {
  var stays = Map<Int, Stay>()
  for row, branch in system.tree() {
    parent = bodies[branch.parent_row else continue]
    expect parent.mass >= bodies[row].mass
    direction = (bodies[row].position - parent.position).normalize_or_zero()
    var angle = 0.0
    if @stays.get(branch.id) is some(stay) and stay.parent == parent.id {
      angle = stay.angle + 2.0 * ((direction - stay.direction).length() / 2.0).asin()
    }

    stays[branch.id] = Stay { parent: parent.id, direction, angle }
  }

  @stays = stays
}

fn Watcher.check_event(edit self, event: Event) {
  @seen.add(event.what)
  expect @alive.has(event.body) and @alive.has(event.other) and event.body != event.other
  stay = @stays.get(event.body)
  match event.what {
    :merged_into | :torn_into_ring_of => _ = @alive.swap_remove(event.body)
    :captured_by => expect stay is some(it) and it.parent == event.other and it.angle > tau - 1e-9
    :escaped_from => expect stay?.parent != event.other
    :left_system_of => expect stay is none
  }
}

// A world that's said to be leaving the system has to have the energy to get all the way out.
fn Watcher.check_energy_to_leave(self, event: Event, bodies: [Body]) {
  rest = @model.suns_tree(bodies)
  is_said_to_be_leaving =
    event.what is :left_system_of or (event.what is :escaped_from and event.other == rest[0].id)
  if is_said_to_be_leaving and not @stays.has(event.body) {
    leaver = @model.household(event.body, bodies)
    expect newton.energy_to_spare(leaver, rest) >= 0.0
  }
}

fn scatter(edit rng: random.Rng, size: F64) -> Vec3<F64> {
  vec3(rng.normal(), rng.normal(), 0.2 * rng.normal()).scale(size)
}

// Aims a throw near one of the bodies, at about the speed of an orbit there.
fn random_throw(edit rng: random.Rng, system: System) -> Launch {
  bodies = system.bodies()
  target = bodies[rng.below(min(bodies.size, 3))]
  distance = 0.3 * (F64(target.mass) / F64(sun_mass)).cbrt() * (0.1 + rng.float())
  mass = rng.between(1, 10.pow(rng.between(1, 7)))
  Launch {
    mass,
    radius: 5e-5 * F64(mass).cbrt(),
    makeup: if rng.chance(0.5) { :loose } else { :solid },
    position: target.position + scatter(edit rng, distance),
    velocity: target.velocity
      + scatter(edit rng, 0.6 * (gravity_constant * F64(target.mass) / distance).sqrt()),
  }
}

// Aims a throw into one of the bodies or into a close orbit, so that rings are made, covered and
// swallowed, often several at one moment.
fn close_throw(edit rng: random.Rng, system: System) -> Launch {
  bodies = system.bodies()
  target = bodies[rng.between(min(1, bodies.size - 1), bodies.size - 1)]
  is_hit = rng.chance(0.4)
  heft = if rng.chance(0.25) { 1.0 + 3.0 * rng.float() } else { 0.001.pow(rng.float()) }
  mass = (F64(target.mass) * heft).ceil().to_int() else panic("a mass is too large")
  radius = target.radius * if is_hit { 3.0 * rng.float() + 0.1 } else { heft.cbrt() }
  distance = (target.radius + radius) * (0.4 * rng.float() + if is_hit { 0.5 } else { 1.05 })
  speed = (gravity_constant * F64(target.mass + mass) / distance).sqrt()
  outward = scatter(edit rng, 1.0).normalize_or_zero()
  Launch {
    mass,
    radius,
    makeup: if rng.chance(0.7) { :loose } else { :solid },
    position: target.position + outward.scale(distance),
    velocity: target.velocity + vec3(-outward.y, outward.x, 0.0).scale(speed),
  }
}

// Returns none once the show has died down, and what's left only coasts apart in very long steps.
fn one_step_later(system: System) -> System? {
  var later = system.duplicate()
  if later.advance(20.0, 1) is :out_of_steps { later } else { none }
}

// Takes up to this many steps, one to a frame, and expects every world's forecast to come true.
fn Watcher.take_steps(edit self, edit system: System, limit: Int) {
  start = system.duplicate()
  @worlds.start_stories()
  var steps = 0
  while steps < limit {
    system = one_step_later(system) else break
    @watch(edit system)
    steps += 1
  }

  if steps > 0 { @worlds.check_forecasts(start, steps, system) }
}

fn Watcher.throw(edit self, edit system: System, launch: Launch) -> Int {
  Launch { mass, radius, makeup, position, velocity } = launch
  id = system.add(launch)
  @watch(edit system, [Body { id, mass, radius, makeup, position, velocity }])
  id
}

// Asks to take out a body, whether or not that's allowed.
fn Watcher.try_removal(edit self, edit system: System, id: Int) {
  before = system.duplicate()
  listed = system.bodies().first_where(body => body.id == id)
  if listed is some(body) and id != @model.sun {
    expect system.remove(id) == body.mass
    @watch(edit system, removed: [body])
  } else {
    if listed is none {
      expect system.remove(id) fails :not_listed
    } else {
      expect system.remove(id) fails :is_the_sun
    }

    expect system == before
  }
}

// Asks to put a body down where this launch would start, whether or not that's allowed.
fn Watcher.try_move(edit self, edit system: System, id: Int, goal: Launch) {
  Launch { position, velocity, .. } = goal
  before = system.duplicate()
  listed = system.bodies().first_where(body => body.id == id)
  if listed is some(body) and id != @model.sun {
    system.put_down(id, position, velocity)
    expect system.time() == before.time()
    put_down = Body { ..body, position, velocity }
    if system.tree().size == before.tree().size {
      expect system.bodies()
        == before.bodies().map(each => if each.id == id { put_down } else { each })
    }

    @watch(edit system, moved: (body, put_down))
  } else {
    if listed is none {
      expect system.put_down(id, position, velocity) fails :not_listed
    } else {
      expect system.put_down(id, position, velocity) fails :is_the_sun
    }

    expect system == before
  }
}

// Moves a body on each of a few frames, which each have some steps and a part of one.
fn Watcher.drag(edit self, edit system: System, edit rng: random.Rng, id: Int, is_pile_up: Bool) {
  for _ in 0..rng.between(1, 4) {
    @try_move(edit system, id, aim(edit rng, system, is_pile_up))
    @take_steps(edit system, rng.below(20))
    run_part_of_step(edit system, edit rng)
  }
}

fn aim(edit rng: random.Rng, system: System, is_pile_up: Bool) -> Launch {
  if is_pile_up { close_throw(edit rng, system) } else { random_throw(edit rng, system) }
}

fn run_part_of_step(edit system: System, edit rng: random.Rng) {
  next_step_at = one_step_later(system)?.time() else system.time()
  run(edit system, (next_step_at - system.time()) * 0.99 * rng.float())
}

fn watch_show(
  seed: Int,
  steps_per_throw: Int,
  has_removals: Bool = false,
  is_pile_up: Bool = false,
  has_moves: Bool = false,
) -> Watcher {
  var rng = random.new(seed), system = sun_with([Launch { ..giant(), radius: 0.003 }])
  var watcher = Watcher {}
  watcher.watch(edit system, system.bodies())
  for _ in 0..8 {
    id = watcher.throw(edit system, aim(edit rng, system, is_pile_up))

    // Few throws are both captured and lost again, so this is what makes escapes common.
    if rng.chance(0.3) {
      system.settle()
      watcher.model.settle()
    }

    watcher.take_steps(edit system, steps_per_throw)

    // The next throw, removal or move comes between two steps.
    run_part_of_step(edit system, edit rng)
    if has_moves {
      watcher.drag(edit system, edit rng, rng.between(0, id), is_pile_up)
    }

    if has_removals and rng.chance(0.6) { watcher.try_removal(edit system, rng.between(0, id)) }
  }

  watcher
}

test "the rules hold in a random show" (seed: u32) { _ = watch_show(seed, 150) }

test "the rules hold in a random show where worlds are taken out" (seed: u32) {
  _ = watch_show(seed, 150, has_removals: true)
}

test "the rules hold in a pile-up of rings and mergers" (seed: u32, has_removals: Bool) {
  _ = watch_show(seed, 20, has_removals, is_pile_up: true)
}

test "the rules hold in a random show where worlds are moved" (seed: u32, has_removals: Bool) {
  _ = watch_show(seed, 100, has_removals, has_moves: true)
}

test "the rules hold in a pile-up where worlds are moved" (seed: u32, has_removals: Bool) {
  _ = watch_show(seed, 20, has_removals, is_pile_up: true, has_moves: true)
}

test "the rules hold for worlds that pass a heavy planet at about escape speed" (seed: u32) {
  var rng = random.new(seed), watcher = Watcher {}
  var system =
    sun_with([Launch { ..giant(), mass: rng.between(1, 300) * sun_mass / 1000, radius: 0.003 }])
  watcher.watch(edit system, system.bodies())
  for _ in 0..3 {
    position = scatter(edit rng, 0.4)
    speed = (0.95 + 0.15 * rng.float()) * (2.0 / position.length()).sqrt()
    velocity = scatter(edit rng, 1.0).normalize_or_zero().scale(speed)
    mass = 10.pow(rng.between(0, 8))
    _ = watcher.throw(edit system, Launch {
      mass,
      radius: 0.003,
      makeup: :solid,
      position,
      velocity,
    })
  }

  if rng.chance(0.5) {
    system.settle()
    watcher.model.settle()
  }

  watcher.take_steps(edit system, 600)
}

test "the rules hold for loose moons that are inside several Roche limits at once" (seed: u32) {
  var rng = random.new(seed), watcher = Watcher {}
  var system = sun_with([giant(), world(100_000, 1.04, 0.0, 0.0, 1.16)])
  watcher.watch(edit system, system.bodies())
  for _ in 0..8 {
    // Roche's limits for this are 2.4 from the sun, 0.24 from the planet and 0.11 from its moon.
    launch = Launch { ..random_throw(edit rng, system), mass: 1, radius: 0.001, makeup: :loose }
    _ = watcher.throw(edit system, launch)
    watcher.take_steps(edit system, 50)
  }
}

// A seed that once found a bug has to go on playing the same show, so this pins how that ends.
fn expect_ending(watcher: Watcher, time: F64, mass: Int) {
  expect watcher.time.is_near(time, 1e-5) and watcher.mass == mass
}

test "the rules hold in a show where a moon was once counted twice" {
  expect_ending(watch_show(3311021025, 150), 8.36173, 1_006_252_427)
}

test "the rules hold in a pile-up where the strongest tide is taken out, and the next tears a moon" {
  watcher = watch_show(2262945483, 20, has_removals: true, is_pile_up: true)
  expect_ending(watcher, 1.07045, 1_001_023_382)
}

test "the rules hold in long shows, which have every kind of event" {
  set_time_limit(120s)
  var seen = Set<Happening>()
  for seed in 0..40 { seen.add_all(watch_show(seed, 1000).seen) }
  expect seen == Set.of(Happening.all)
}

test "a look ahead comes true in a random show, whatever the frames and step limits" (seed: u32) {
  var rng = random.new(seed), system = sun_with([Launch { ..giant(), radius: 0.003 }])
  for throw in 0..6 {
    id = system.add(random_throw(edit rng, system))
    forecast = system.forecast(id, 0.5, 1_000_000)
    waiting = system.duplicate().take_events().size
    var ahead = system.duplicate()
    run(edit ahead, 0.5)

    // These times are exact in binary, so both clocks end at the same one.
    frames = 1 << rng.between(1, 8)
    for frame in 1..=frames {
      end = 0.5 * (F64(throw) + F64(frame) / F64(frames))
      while system.advance(end - system.time(), rng.between(1, 20)) is :out_of_steps {}
    }

    expect system == ahead
    expect forecast.time == system.time() and forecast.report == system.report(id)
    events = system.duplicate().take_events()
    expect forecast.story == events[waiting..].filter(event => forecast.story.has(event))
  }
}

test "a random show plays the same however late it begins, and stops when it's paused" (seed: u32) {
  // At the latest, the clock can't show any time between the show's start and its end.
  var rng = random.new(seed), early = sun_with([]), late = sun_with([])
  start = F64(1 << rng.between(0, 51))
  run(edit late, start)
  for _ in 0..4 {
    launch = random_throw(edit rng, early)
    expect late.add(launch) == early.add(launch)
  }

  run(edit early, 0.5)
  while late.advance(start + 0.5 - late.time(), rng.between(1, 20)) is :out_of_steps {
    before = late.duplicate()
    expect late.advance(0.0, 1) == :arrived and late == before
  }

  expect late.time() == start + 0.5 and late.tree() == early.tree()
  (bodies, events) = (early.bodies(), early.take_events())
  for row, body in late.bodies() {
    expect (body.position - bodies[row].position).length() < 1e-9
  }

  late_events = late.take_events()
  expect late_events.size == events.size
  for i, event in late_events {
    expect event == Event { ..events[i], time: event.time }
    expect (event.time - start).is_near(events[i].time, 2.0 * start * F64.epsilon())
  }
}

table Extreme | value: F64 {
  tiny        | 1e-30
  small       | 1e-9
  one         | 1.0
  large       | 1e9
  huge        | 1e30
}

table Heft  | mass: Int {
  least     | 1
  some_more | 1_000_000
  most      | 1_000_000_000_000_000_000
}

data WildThrow {
  heft: Heft,
  radius: Extreme,
  makeup: Makeup,
  x: Extreme?,
  vx: Extreme?,
  is_sideways: Bool,
  wait: Extreme,
}

type WildThrows = List<WildThrow> where it.size <= 8

fn WildThrow.launch(self) -> Launch {
  speed = @vx?.value else 0.0
  Launch {
    mass: @heft.mass,
    radius: @radius.value,
    makeup: @makeup,
    position: vec3(@x?.value else 0.0, 0.0, 0.0),
    velocity: if @is_sideways { vec3(0.0, speed, 0.0) } else { vec3(-speed, 0.0, 0.0) },
  }
}

fn expect_finite_after(edit system: System, wait: F64) {
  _ = system.advance(wait, 200)
  expect system.tree().all(branch => 0.0 <= branch.circuit <= 1.0)
  for body in system.bodies() {
    expect body.position.is_finite() and body.velocity.is_finite() and body.radius.is_finite()
    expect body.rings.all(ring => ring.normal.is_finite() and ring.outer_radius.is_finite())
    if standing(system.report(body.id)).orbit is some(orbit) {
      expect 0.0 <= orbit.nearest <= orbit.farthest
      expect orbit.farthest.is_finite() and orbit.period.is_finite()
    }
  }
}

fn wild_show(gravity: Extreme, throws: WildThrows) -> System {
  origin = vec3(0.0, 0.0, 0.0)
  sun = Launch { mass: 1000, radius: 1e-30, makeup: :loose, position: origin, velocity: origin }
  var system = System(gravity.value, sun)
  for throw in throws {
    _ = system.add(throw.launch())
    expect_finite_after(edit system, throw.wait.value / 10.0)
  }

  system
}

test "the wildest throws leave every number finite" (gravity: Extreme, throws: WildThrows) {
  _ = wild_show(gravity, throws)
}

test "the wildest moves leave every number finite" (
  gravity: Extreme,
  throws: WildThrows,
  moves: WildThrows,
) {
  var system = wild_show(gravity, throws)
  for turn, move in moves {
    Launch { position, velocity, .. } = move.launch()
    tree = system.tree()
    system.put_down(tree[turn % tree.size].id, position, velocity) catch :is_the_sun { continue }

    // These waits are shorter, to keep the clock within its limit.
    expect_finite_after(edit system, move.wait.value / 100.0)
  }
}
