// Plays random shows at other frame rates, and late on the clock, which mustn't change them.

import random
import /src/body { Launch }
import /src/event { Event }
import ./scenes { heavy_sun_planet, run, heavy_sun_with }
import ./throws { random_throw }

test "a look ahead comes true in a random show, whatever the frames and step limits" (seed: u32) {
  var rng = random.new(seed)
  var system = heavy_sun_with([Launch { ..heavy_sun_planet(), radius: 0.003 }])
  for throw in 0..6 {
    id = system.add(random_throw(edit rng, system))
    forecast = system.forecast(id, 0.5, 1_000_000)
    waiting = system.duplicate().take_events().size
    var ahead = system.duplicate()
    run(edit ahead, 0.5)

    // These times are exact in binary, so both clocks end at the same one.
    frames = 1 << rng.between(1, 8)
    for frame in 1..=frames {
      end = 0.5 * (F64(throw) + F64(frame) / F64(frames))
      while system.advance(end - system.time(), rng.between(1, 20)) is :out_of_steps {}
    }

    expect system == ahead
    expect forecast.time == system.time() and forecast.report == system.report(id)
    events = system.duplicate().take_events()
    expect forecast.story == events[waiting..].filter(event => forecast.story.has(event))
  }
}

test "a random show plays the same however late it begins, and stops when it's paused" (seed: u32) {
  // At the latest, the clock can't show any time between the show's start and its end.
  var rng = random.new(seed), early = heavy_sun_with([]), late = heavy_sun_with([])
  start = F64(1 << rng.between(0, 51))
  run(edit late, start)
  for _ in 0..4 {
    launch = random_throw(edit rng, early)
    expect late.add(launch) == early.add(launch)
  }

  run(edit early, 0.5)
  while late.advance(start + 0.5 - late.time(), rng.between(1, 20)) is :out_of_steps {
    before = late.duplicate()
    expect late.advance(0.0, 1) == :arrived and late == before
  }

  expect late.time() == start + 0.5 and late.tree() == early.tree()
  (bodies, events) = (early.bodies(), early.take_events())
  for row, body in late.bodies() {
    expect (body.position - bodies[row].position).length() < 1e-9
  }

  late_events = late.take_events()
  expect late_events.size == events.size
  for i, event in late_events {
    expect event == Event { ..events[i], time: event.time }
    expect (event.time - start).is_near(events[i].time, 2.0 * start * F64.epsilon())
  }
}
