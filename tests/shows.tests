// Plays whole shows of random throws before the watcher.

import random
import /moons { System }
import /src/body { Launch }
import /src/event { Happening }
import ./scenes { heavy_sun_planet, heavy_sun_mass, heavy_sun_with, tiny_world }
import ./throws { close_throw, random_throw, scatter }
import ./watcher { Watcher }

// What the dome may do after each throw's steps, to any world that it has thrown so far.
type Interlude = drag | removal

// Plays eight throws. Each one, and each place that a drag goes through, is drawn by `aim`.
fn watch_show(
  seed: Int,
  aim: fn(edit random.Rng, System) -> Launch,
  steps_per_throw: Int,
  interludes: [Interlude] = [],
) -> ignorable Watcher {
  var rng = random.new(seed)
  var watcher = Watcher(heavy_sun_with([Launch { ..heavy_sun_planet(), radius: 0.003 }]))
  for _ in 0..8 {
    last_id = watcher.throw(aim(edit rng, watcher.system))

    // Few throws are both captured and lost again, so this is what makes escapes common.
    if rng.chance(0.3) { watcher.settle() }

    watcher.take_steps(steps_per_throw)

    // The next throw, removal or move comes between two steps.
    watcher.run_part_of_step(rng.float())
    for interlude in interludes {
      match interlude {
        :drag => drag(edit watcher, edit rng, rng.between(0, last_id), aim)
        :removal => if rng.chance(0.6) { watcher.try_removal(rng.between(0, last_id)) }
      }
    }
  }

  watcher
}

// Moves a body on each of a few frames, which each have some steps and a part of one.
fn drag(
  edit watcher: Watcher,
  edit rng: random.Rng,
  id: Int,
  aim: fn(edit random.Rng, System) -> Launch,
) {
  for _ in 0..rng.between(1, 4) {
    watcher.try_move(id, aim(edit rng, watcher.system))
    watcher.take_steps(rng.below(20))
    watcher.run_part_of_step(rng.float())
  }
}

test "the rules hold in a random show" (seed: u32) { watch_show(seed, random_throw, 150) }

test "the rules hold in a random show where worlds are taken out" (seed: u32) {
  watch_show(seed, random_throw, 150, [:removal])
}

test "the rules hold in a pile-up of rings and mergers" (seed: u32) {
  watch_show(seed, close_throw, 20)
  watch_show(seed, close_throw, 20, [:removal])
}

test "the rules hold in a random show where worlds are moved" (seed: u32) {
  watch_show(seed, random_throw, 100, [:drag])
  watch_show(seed, random_throw, 100, [:drag, :removal])
}

test "the rules hold in a pile-up where worlds are moved" (seed: u32) {
  watch_show(seed, close_throw, 20, [:drag])
  watch_show(seed, close_throw, 20, [:drag, :removal])
}

test "the rules hold for worlds that pass a heavy planet at about escape speed" (seed: u32) {
  var rng = random.new(seed)
  heavy = Launch {
    ..heavy_sun_planet(),
    mass: rng.between(1, 300) * heavy_sun_mass / 1000,
    radius: 0.003,
  }

  var watcher = Watcher(heavy_sun_with([heavy]))
  for _ in 0..3 {
    position = scatter(edit rng, 0.4)
    speed = (0.95 + 0.15 * rng.float()) * (2.0 / position.length()).sqrt()
    velocity = scatter(edit rng, 1.0).normalize_or_zero().scale(speed)
    mass = 10.pow(rng.between(0, 8))
    _ = watcher.throw(Launch { mass, radius: 0.003, makeup: :solid, position, velocity })
  }

  if rng.chance(0.5) { watcher.settle() }

  watcher.take_steps(600)
}

test "the rules hold for loose moons that are inside several Roche limits at once" (seed: u32) {
  var rng = random.new(seed)
  var watcher =
    Watcher(heavy_sun_with([heavy_sun_planet(), tiny_world(100_000, 1.04, 0.0, 0.0, 1.16)]))
  for _ in 0..8 {
    // Roche's limits for this are 2.4 from the sun, 0.24 from the planet and 0.11 from its moon.
    launch = Launch {
      ..random_throw(edit rng, watcher.system),
      mass: 1,
      radius: 0.001,
      makeup: :loose,
    }

    _ = watcher.throw(launch)
    watcher.take_steps(50)
  }
}

// A seed that once found a bug has to go on playing the same show, so this pins how that ends.
fn expect_ending(watcher: Watcher, time: F64, mass: Int) {
  expect watcher.time.is_near(time, 1e-5) and watcher.system.mass() == mass
}

test "the rules hold in a show where a moon was once counted twice" {
  expect_ending(watch_show(3311021025, random_throw, 150), 8.36173, 1_006_252_427)
}

test "the rules hold in a pile-up where the strongest tide is taken out, and the next tears a moon" {
  expect_ending(watch_show(2262945483, close_throw, 20, [:removal]), 1.07045, 1_001_023_382)
}

test "the rules hold in long shows, which have every kind of event" {
  set_time_limit(120s)
  var seen = Set<Happening>()
  for seed in 0..40 { seen.add_all(watch_show(seed, random_throw, 1000).seen) }
  expect seen == Set.of(Happening.all)
}
