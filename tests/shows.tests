// Plays whole shows of random throws before the watcher.

import random
import /moons { System }
import /src/body { Launch }
import /src/event { Happening }
import ./scenes { giant, sun_mass, sun_with, world }
import ./throws { close_throw, random_throw, scatter }
import ./watcher { Watcher }

// Moves a body on each of a few frames, which each have some steps and a part of one.
fn drag(edit watcher: Watcher, edit rng: random.Rng, id: Int, is_pile_up: Bool) {
  for _ in 0..rng.between(1, 4) {
    watcher.try_move(id, aim(edit rng, watcher.system, is_pile_up))
    watcher.take_steps(rng.below(20))
    watcher.run_part_of_step(rng.float())
  }
}

fn aim(edit rng: random.Rng, system: System, is_pile_up: Bool) -> Launch {
  if is_pile_up { close_throw(edit rng, system) } else { random_throw(edit rng, system) }
}

fn watch_show(
  seed: Int,
  steps_per_throw: Int,
  has_removals: Bool = false,
  is_pile_up: Bool = false,
  has_moves: Bool = false,
) -> Watcher {
  var rng = random.new(seed)
  var watcher = Watcher(sun_with([Launch { ..giant(), radius: 0.003 }]))
  for _ in 0..8 {
    id = watcher.throw(aim(edit rng, watcher.system, is_pile_up))

    // Few throws are both captured and lost again, so this is what makes escapes common.
    if rng.chance(0.3) { watcher.settle() }

    watcher.take_steps(steps_per_throw)

    // The next throw, removal or move comes between two steps.
    watcher.run_part_of_step(rng.float())
    if has_moves { drag(edit watcher, edit rng, rng.between(0, id), is_pile_up) }

    if has_removals and rng.chance(0.6) { watcher.try_removal(rng.between(0, id)) }
  }

  watcher
}

test "the rules hold in a random show" (seed: u32) { _ = watch_show(seed, 150) }

test "the rules hold in a random show where worlds are taken out" (seed: u32) {
  _ = watch_show(seed, 150, has_removals: true)
}

test "the rules hold in a pile-up of rings and mergers" (seed: u32, has_removals: Bool) {
  _ = watch_show(seed, 20, has_removals, is_pile_up: true)
}

test "the rules hold in a random show where worlds are moved" (seed: u32, has_removals: Bool) {
  _ = watch_show(seed, 100, has_removals, has_moves: true)
}

test "the rules hold in a pile-up where worlds are moved" (seed: u32, has_removals: Bool) {
  _ = watch_show(seed, 20, has_removals, is_pile_up: true, has_moves: true)
}

test "the rules hold for worlds that pass a heavy planet at about escape speed" (seed: u32) {
  var rng = random.new(seed)
  heavy = Launch { ..giant(), mass: rng.between(1, 300) * sun_mass / 1000, radius: 0.003 }
  var watcher = Watcher(sun_with([heavy]))
  for _ in 0..3 {
    position = scatter(edit rng, 0.4)
    speed = (0.95 + 0.15 * rng.float()) * (2.0 / position.length()).sqrt()
    velocity = scatter(edit rng, 1.0).normalize_or_zero().scale(speed)
    mass = 10.pow(rng.between(0, 8))
    _ = watcher.throw(Launch { mass, radius: 0.003, makeup: :solid, position, velocity })
  }

  if rng.chance(0.5) { watcher.settle() }

  watcher.take_steps(600)
}

test "the rules hold for loose moons that are inside several Roche limits at once" (seed: u32) {
  var rng = random.new(seed)
  var watcher = Watcher(sun_with([giant(), world(100_000, 1.04, 0.0, 0.0, 1.16)]))
  for _ in 0..8 {
    // Roche's limits for this are 2.4 from the sun, 0.24 from the planet and 0.11 from its moon.
    launch = Launch {
      ..random_throw(edit rng, watcher.system),
      mass: 1,
      radius: 0.001,
      makeup: :loose,
    }

    _ = watcher.throw(launch)
    watcher.take_steps(50)
  }
}

// A seed that once found a bug has to go on playing the same show, so this pins how that ends.
fn expect_ending(watcher: Watcher, time: F64, mass: Int) {
  expect watcher.time.is_near(time, 1e-5) and watcher.system.mass() == mass
}

test "the rules hold in a show where a moon was once counted twice" {
  expect_ending(watch_show(3311021025, 150), 8.36173, 1_006_252_427)
}

test "the rules hold in a pile-up where the strongest tide is taken out, and the next tears a moon" {
  watcher = watch_show(2262945483, 20, has_removals: true, is_pile_up: true)
  expect_ending(watcher, 1.07045, 1_001_023_382)
}

test "the rules hold in long shows, which have every kind of event" {
  set_time_limit(120s)
  var seen = Set<Happening>()
  for seed in 0..40 { seen.add_all(watch_show(seed, 1000).seen) }
  expect seen == Set.of(Happening.all)
}
