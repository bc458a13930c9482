# Throw In Another Moon
A library for a planetarium's C program. It steps a small planetary system under mutual gravity, with shorter steps for close passes. It merges bodies that collide, tears loose moons into rings, keeps a family tree of what orbits what, and reports captures and escapes for the presenter to narrate. When twins or nested suns swap places as the heaviest, it keeps quiet. It can tell a visitor what became of their world, and what will, and it lets them pick the world up for another go.

## Build it and run the demo
    stet release moons.stet --lib c -o out
    cc -O2 -iquote out hosts/c/dome.c out/libmoons.a -pthread -lm -o out/dome
    out/dome

The demo throws six worlds into a solar system, takes out one that slows the show, and fetches back one that has left. It tells each visitor a forecast, and ends with their reports. All that it prints is in [hosts/c/dome.txt](hosts/c/dome.txt), which includes:

    A visitor throws Bully near Earth.
      The forecast up to day 2923:
        day 2561: Bully is captured by the Sun
        By then, Bully goes around the Sun every 368.4 days, at 145 to 156 million km.
      day 2216: the Moon escapes from Earth

## Call it
This asks what will become of a world, without moving the show on. Compile it as you did the demo.

```c
#include "moons.h"
#include <stdio.h>

int main(void) {
  moons_Launch sun = {.mass = 1000000, .radius = 0.005};
  moons_SystemOrRefusal made = moons_System_new(1e-6, &sun);
  if (made.kind != moons_SystemOrRefusal_ok) return 1;

  moons_Launch world = {.mass = 3, .radius = 1e-4, .position = {1, 0, 0}, .velocity = {0, 1, 0}};
  moons_IntOrRefusal id = moons_System_add(&made.ok, &world);
  if (id.kind != moons_IntOrRefusal_ok) return 1;

  moons_ForecastOrRefusal forecast = moons_System_forecast(&made.ok, id.ok, 10, 100000);
  if (forecast.kind != moons_ForecastOrRefusal_ok) return 1;

  moons_EventList story = forecast.ok.story;
  for (size_t i = 0; i < story.size; i++) {
    if (story.data[i].what == moons_Happening_captured_by)
      printf("captured at time %.1f\n", story.data[i].time);  // captured at time 6.3
  }

  moons_Fate fate = forecast.ok.report.fate;
  if (fate.kind == moons_Fate_still_a_world && fate.still_a_world.orbit.is_some)
    printf("its year is %.2f\n", fate.still_a_world.orbit.value.period);  // its year is 6.28

  moons_drop_Forecast(&forecast.ok);
  moons_drop_System(&made.ok);
}
```

| `moons_System_…` | What it does |
|-|-|
| `new(G, sun)` | Starts a system. The units are yours, as long as G matches them and masses are whole numbers. |
| `add(launch)` | Throws in a body, and returns its id. |
| `remove(id)` | Takes a body out with its rings, and returns its mass. Its moons stay. The sun is refused. |
| `put_down(id, position, velocity)` | Moves a body there, as the same world. Its rings come along, and its moons stay. Call it once, or on every frame of a drag. The sun is refused. |
| `settle()` | Takes the present tree as old news. Call it after adding the show's own planets. |
| `advance(duration, step_limit)` | Moves time on. If the steps run out first, it says so, and the clock stops where they reached. |
| `bodies()` | Lists each body's position, velocity, mass, size, rings and age, heaviest first. |
| `tree()` | Lists, in the same rows, what each is bound to, what has captured it, and how much of a circuit it has made. |
| `take_events()` | Hands over the mergers, breakups, captures, escapes and departures since the last call. |
| `report(id)` | Gives the mass that any world was thrown in with, and its fate: still a world, with its orbit; in a body's globe; in a ring; or taken out. |
| `forecast(id, duration, step_limit)` | Gives what `advance` would lead to: whether it arrives, the time, the world's report then, and the events of its story. |
| `duplicate()` | Copies the system. The copy's future is exactly the original's, until the next throw, removal or move. |
| `time()`, `mass()` | Return the clock and the total mass. |

A bad number is refused, and `moons_explain` says why. Free each list, text, forecast and system with its `moons_drop_…` function, and don't use a system from one thread while another changes it. out/moons.h documents every type, and [NOTES.md](NOTES.md) has the exact rules for each event.

A world with no parent gets no farewell from the system while the system as a whole holds it. No rule can always be right about that, so a world can still come back unannounced, and even get a second goodbye.

A move doesn't count toward a capture, an escape or a goodbye: each circuit and least distance that involves the body starts again. A body that had left no longer has, and can leave again. A move takes about as long as a step, however many rings the body has.

An orbit takes about 360 steps, and the fastest orbit sets the pace for all, so take out a world whose orbit is too tight. On one core, a step took about 4 µs with 10 bodies, 30 µs with 30, and 340 µs with 100 (hosts/c/crowd.c).

Worlds that are gone don't slow a step or a throw, even as rings. Throwing in 100,000, reporting on each and then advancing by 1,000 took about 0.1 s (hosts/c/long_day.c). 100,000 pebbles that made the sun grow into 50,000 rings took 0.05 s, against 0.04 s with no rings (hosts/c/old_rings.c). Each world is remembered for as long as the system lives, and `forecast` and `duplicate` copy those records, which then took under 10 ms.

## What could surprise you
- **Worlds that have left slow every step until they're taken out.** They're still listed, and still pull. Call `remove` on each, and on its moons, once nobody wants it back.
- **A breakup moves the ring's owner to the pair's center of mass, even onto another body.** The two then merge. Whatever orbits the owner stays behind.
- **A bad makeup that's caught on a heap still loses the system.** `moons_TRY` saves the dome, but the next call with that heap gives `moons_HEAP_LOST`. So only ever pass solid or loose.

## What's proved
These rules are proved of the library's own record of the bodies and the clock. `bodies()` is proved to hand over the right ids and the right total mass. The rest of what it lists, such as each body's own mass, rings and position, is only tested, and so is `time()`.

- **Mass.** The listed bodies' masses always add up to exactly what was thrown in, less what `remove` returned, through every merger, breakup and move. Each body outweighs its rings.
- **Every world is accounted for.** Each listed body weighs exactly its own thrown mass, plus those of the worlds that the reports put in it. Each ring weighs exactly what the worlds in it did. A report says "still a world" for exactly the listed bodies, and any holder or ring that it names is listed. Two things are only tested: that the mass goes to the right body or ring, and that a report's thrown mass is the one from that world's own launch.
- **Forecasts.** One `advance` by the same duration and step limit gives exactly the forecast's progress, time and report. The story, and that it comes true at other frame rates, are only tested. The compiler checks that `report` and `forecast` can't change the system.
- **No loops.** The tree has the same rows as the list of bodies, and each parent and captor is an earlier row. No two bodies share an id, and each throw gets a new one. That the rows are heaviest first is only tested.
- **Removals.** `remove` returns the body's mass, and keeps the waiting events. A body that's gone, however it went, is never listed again. That the other bodies stay as they were, and that its captives are freed quietly, is only tested.
- **Moves.** `put_down` keeps the total mass, the clock and the waiting events, and uses no id. Unless there's an impact, the body gets the given position and velocity, and nothing else about any body changes. No move announces a capture of that body, or by it. Just after it, the body's report can only say that it has left if that very call announced a goodbye. That it keeps its captor and its captives, that least distances start again, that it can leave again, and that its moons keep their goodbyes, are only tested.
- **Captures.** A capture is announced only when the body has completed a circuit of its parent. The tree gave it that parent after every step, throw, removal and move of that circuit, right up to the event's time, and neither of the two was moved on the way. Two things are only tested: deciding what a body is bound to, and measuring the circuit, which includes that a complete one is 360 degrees.
- **Refusals.** A refused call changes nothing, and each call accepts exactly what's listed here. Which body has become the sun, and any reason for a refusal that isn't given here, are only tested.
  - `new` and `add`: numbers within the limits in NOTES.md.
  - `advance`: a duration of at least 0 that keeps the clock within its limit, and a step limit of at least 1.
  - `remove`: any listed id but the sun's.
  - `put_down`: the same ids, with a position and a velocity within the limits. It gives its four reasons in the order that NOTES.md has.
  - `report`: any id that was given out. Any other is refused as never given out.
  - `forecast`: ids as for `report`, and numbers as for `advance`.
- **No hangs.** `add`, `remove`, `put_down`, `advance`, `report` and `forecast` always end, and `advance` and `forecast` take no more steps than their limit. `advance` either moves the clock on by the whole duration, or takes all those steps and says so. How much time they cover isn't proved, and a very tight orbit can all but stop the show until it's taken out.
- **No crashes.** No call can panic, so no index, sum or missing body can abort the dome.

Running out of memory still aborts it. So does passing an enum value that the header doesn't list, which is checked at run time.

## What's only tested
All the physics is, and so are escapes, departures, swaps of a body and its captor, a report's parent, captor, orbit and times, that no event is missed, and that results don't depend on the frame rate.
- **Orbits** are compared with Kepler's laws and the published end of Burrau's three-body problem.
- **Staged scenes** cover each event and its time, collisions at any speed, and each ring's size and mass. They also check that the closest passes either merge or keep their energy to within 5%, and that a pebble near a planet merges only if it touches, however long the show has run.
- **Drags** around the sun or a moon have to earn no capture, and a drag outward has to leave just what one move would.
- **Twins and nested suns.** Random double suns, double planets and up to six equal suns in nested pairs are fed pebbles, and only the pebbles' own impacts may be told.
- **Second goes.** A world that's fetched back to a random place has to have the same report and story as a new throw.
- **Random shows**, some with removals and moves, are watched after every step for lost mass or momentum, drifting energy, overlaps, missed breakups, rings that don't go to the strongest tide, and farewells to worlds that lack the energy to get away. Each body's age is followed through its impacts, and its motion is compared with a second integrator (tests/newton.tests). Others are run at random frame rates, and have to match their look ahead exactly. Others start very late on the clock, and have to play as they do from time 0.
- **A plain model** (tests/model.tests) works out the tree, the captures, the swaps, the escapes and the departures from positions and velocities alone. The library has to agree with it at every step of the watched shows, and while bodies are moved about by hand.
- **A second model** (tests/worlds.tests) follows each world through every impact and removal. Every world's report has to agree with the two models at every step of the watched shows, and its forecast with what then happens, story and all. Some of those shows are pile-ups of rings and mergers.
- **Extreme throws and moves** have to leave every number finite.
- **The C callers** in hosts/c/ run as tests too, and check that old worlds and rings don't slow the show.
