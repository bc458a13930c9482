# Throw In Another Moon
This is a library for a planetarium show in which visitors fling new worlds into a solar system and ask what will become of them. The dome's C program draws the sky and reads the controls. It gives the library each world's mass, size and velocity, and the library works out the rest.

The library steps the bodies under their mutual gravity, with shorter steps for close passes. It merges bodies that collide, tears loose moons into rings, and keeps a family tree of what orbits what. It hands the presenter an event for each merger, breakup, capture and escape, and a goodbye for each world that leaves the system. It can also tell a visitor what has become of their world and what will, and it lets them pick the world up for another go.

## Run the demo
These commands build the library into out/, and run a small dome that prints what the presenter would say.

    stet release moons.stet --lib c -o out
    cc -O2 -iquote out hosts/c/dome.c out/libmoons.a -pthread -lm -o out/dome
    out/dome

The demo throws six worlds into a solar system, takes out one that slows the show, and fetches back one that has left. All that it prints is in [hosts/c/dome.txt](hosts/c/dome.txt).

## Run a show of your own
Start a system with its sun, add the show's own planets, and settle them. Then add each visitor's world as it's thrown. On every frame, advance the clock, draw the bodies and narrate the events. The units are yours, as long as G matches them and masses are whole numbers.

This show has one planet, and a visitor gives it a moon. Save it as show.c, and compile it as you did the demo.

```c
#include "moons.h"
#include <stdio.h>

int main(void) {
  moons_Launch sun = {.mass = 1000000, .radius = 0.005};
  moons_SystemOrRefusal made = moons_System_new(1e-6, &sun);
  if (made.kind != moons_SystemOrRefusal_ok) return 1;
  moons_System *system = &made.ok;

  moons_Launch planet = {.mass = 1000, .radius = 1e-4, .position.x = 1, .velocity.y = 1};
  if (moons_System_add(system, &planet).kind != moons_IntOrRefusal_ok) return 1;
  moons_System_settle(system);

  moons_Launch moon = {.mass = 1, .radius = 1e-4, .position.x = 1.01, .velocity.y = 1.316};
  moons_IntOrRefusal thrown = moons_System_add(system, &moon);
  if (thrown.kind != moons_IntOrRefusal_ok) return 1;

  moons_ForecastOrRefusal forecast = moons_System_forecast(system, thrown.ok, 1, 100000);
  if (forecast.kind != moons_ForecastOrRefusal_ok) return 1;
  moons_Fate fate = forecast.ok.report.fate;
  if (fate.kind == moons_Fate_still_a_world && fate.still_a_world.orbit.is_some)
    printf("Your world will go around once every %.2f.\n", fate.still_a_world.orbit.value.period);
  moons_drop_Forecast(&forecast.ok);

  for (int frame = 0; frame < 100; frame++) {
    if (moons_System_advance(system, 0.01, 2000).kind != moons_ProgressOrRefusal_ok) return 1;

    moons_BodyList bodies = moons_System_bodies(system);
    // A real dome would draw the bodies here.
    moons_drop_BodyList(&bodies);

    moons_EventList events = moons_System_take_events(system);
    for (size_t i = 0; i < events.size; i++) {
      moons_Event event = events.data[i];
      if (event.what == moons_Happening_captured_by)
        printf("At %.2f, body %d captures body %d.\n", event.time, (int)event.other, (int)event.body);
    }
    moons_drop_EventList(&events);
  }

  moons_drop_System(system);
}
```

It prints this:

```text
Your world will go around once every 0.20.
At 0.20, body 1 captures body 2.
```

These are the calls that a show can make.

| `moons_System_…` | What it does |
|-|-|
| `new(G, sun)` | It starts a system at time 0. The sun's id is 0. |
| `add(launch)` | It throws in a body, and returns its id. |
| `settle()` | It takes the present tree as old news, so that the show's own planets aren't announced as captures. |
| `advance(duration, step_limit)` | It runs the show for that long. If the steps run out first, it says so, and the clock stops where they reached. |
| `bodies()` | It lists each body's position, velocity, mass, size, rings and age, heaviest first. |
| `tree()` | It lists, in the same rows, each body's parent, which it's bound to now, its captor, and how much of a circuit it has made. |
| `take_events()` | It hands over the events since the last call. |
| `remove(id)` | It takes out any body but the sun, with its rings, and returns its mass. Its moons stay. |
| `put_down(id, position, velocity)` | It moves any body but the sun, with its rings. Its moons stay. Call it once, or on every frame of a drag. |
| `report(id)` | It gives the mass that any world was thrown in with, and says whether that's still a world, in a body's globe, in a ring, or taken out. |
| `forecast(id, duration, step_limit)` | It says what `advance` would lead to: whether it arrives, the time, the world's report then, and the events of its story. |
| `duplicate()` | It copies the system. The copy has exactly the original's future, until the next throw, removal or move. |
| `time()`, `mass()` | They return the clock and the total mass. |

A bad number is refused, and `moons_explain` says why. Free each list, text, forecast and system with its `moons_drop_…` function, and don't use a system from one thread while another changes it. The header out/moons.h documents every type, and [NOTES.md](NOTES.md) has the exact rules.

## What could surprise you
- **Worlds that have left slow every step until they're taken out.** They're still listed, and they still pull. Call `remove` on each, and on its moons, once nobody wants it back.
- **A breakup shifts the ring's owner to the pair's center of mass, even onto another body.** The two then merge. Whatever orbits the owner stays behind.
- **A bad makeup that's caught on a heap still loses the system.** A makeup that's neither solid nor loose aborts the dome, unless the call is inside `moons_TRY`. That saves the dome, but the next call with that heap gives `moons_HEAP_LOST`. So only ever pass solid or loose.

**A world can come back unannounced,** and even get a second goodbye. One with no parent isn't said to be leaving while the system as a whole holds it, but no rule can always be right about that.

## How fast it is
An orbit takes about 360 steps, and the fastest orbit sets the pace for all. A very tight one can all but stop the show until you take that world out. On one core, a step took about 4 µs with 10 bodies, 30 µs with 30, and 340 µs with 100 (hosts/c/crowd.c). A move takes about as long as a step, however many rings the body has.

Worlds that have merged, become rings or been taken out don't slow a step or a throw. On average, a planet that grows only pays for the rings that it covers (hosts/c/old_rings.c). Throwing in 100,000 worlds, reporting on each and then advancing by 1,000 took about 0.1 s (hosts/c/long_day.c). Each world is remembered for as long as the system lives, and `forecast` and `duplicate` copy those records, which then took under 10 ms.

## What's proved
`stet prove` shows that these rules hold for every input. They're proved of the library's own record of the bodies and the clock. `bodies()` is proved to hand over the right ids and the right total mass.

- **No mass is lost.** The listed bodies' masses always add up to exactly what was thrown in, less what `remove` returned. Each body outweighs its rings, and each ring has some mass.
- **Every world is accounted for.** Each listed body weighs exactly its own thrown mass, plus those of the worlds that the reports put in it. Each ring weighs exactly what the worlds in it did. A report says "still a world" for exactly the listed bodies, and any holder or ring that it names is listed.
- **The tree has no loops.** It has the same rows as the list of bodies, and each parent and captor is an earlier row. No two bodies share an id, and each throw gets a new one.
- **A capture takes a full circuit.** It's announced only when the body has completed a circuit of its parent. The tree gave it that parent after every step, throw, removal and move of that circuit, right up to the event's time, and neither of the two was moved on the way.
- **A forecast comes true.** One `advance` by the same duration and step limit gives exactly the forecast's progress, time and report. The compiler checks that `report` and `forecast` can't change the system.
- **A removal is for good.** `remove` returns the body's mass, and keeps the waiting events. A body that's gone, however it went, is never listed again.
- **A move earns nothing.** `put_down` keeps the total mass, the clock and the waiting events, and uses no id. Unless there's an impact, the body gets the given position and velocity, and nothing else about any body changes. No move announces a capture of that body, or by it. Just after it, the body's report can only say that it has left if that very call announced a goodbye.
- **A refused call changes nothing,** and each call accepts exactly what it should.
  - `new` and `add` accept numbers within the limits in NOTES.md.
  - `advance` accepts a duration of at least 0 that keeps the clock within its limit, and a step limit of at least 1.
  - `remove` accepts any listed id but the sun's.
  - `put_down` accepts the same ids, with a position and a velocity within the limits. It gives its four reasons in the order that NOTES.md has.
  - `report` accepts any id that was given out, and refuses any other as never given out.
  - `forecast` accepts the ids that `report` does, and the numbers that `advance` does.
- **The show can't hang.** `add`, `remove`, `put_down`, `advance`, `report` and `forecast` always end, and `advance` and `forecast` take no more steps than their limit. `advance` either runs for the whole duration, or takes all those steps and says so.
- **No call can panic,** so no index, sum or missing body can abort the dome. Running out of memory still aborts it, and so does passing an enum value that the header doesn't list.

## What's only tested
The rest is checked by `stet test --scripts`, and isn't proved.

- **All the physics** is only tested, including how much time the steps cover, and that results don't depend on the frame rate.
- **In the tree,** only tests check what a body is bound to, and how a circuit is measured, including that a complete one is 360 degrees.
- **Among the events,** only tests check escapes and goodbyes, that none is missed, and that a body swaps places quietly with a captor that it outgrows.
- **In what the dome reads,** only tests check `time()`, that the rows are heaviest first, and the rest of what `bodies()` lists, such as each body's own mass, rings and position.
- **In a report,** only tests check the parent, captor, orbit and times, that mass goes to the right body or ring, and that the thrown mass is the one from that world's own launch.
- **In a forecast,** only tests check the story, and that it comes true at other frame rates.
- **After a removal,** only tests check that the other bodies stay as they were, and that its captives are freed quietly.
- **After a move,** only tests check that the body keeps its captor and captives, that least distances start again, that it can leave again, and that its moons keep their goodbyes.
- **In a refusal,** only tests check which body has become the sun, and any reason that isn't named above.

The tests go about that in several ways.

- Orbits are compared with Kepler's laws, and with the published end of Burrau's three-body problem.
- Staged scenes cover each event and its time, collisions at any speed, each ring's size and mass, drags and second goes. The closest passes have to merge or keep their energy to within 5%. Twins and up to six nested suns are fed pebbles, and only the pebbles' own impacts may be told.
- Random shows are watched after every step (tests/watcher.tests) for lost mass or momentum, drifting energy, overlaps, missed or misplaced breakups, and worlds that are said to leave without the energy to get away.
- Three slow, plain models have to agree with the library all through those shows. One works out the motion (tests/newton.tests), one the tree and its events (tests/model.tests), and one each world's report and forecast (tests/worlds.tests).
- Other shows are played at random frame rates or very late on the clock, and have to come out the same. Extreme throws and moves have to leave every number finite.
- The example above and the C programs in hosts/c/ run as tests too. Two of those check that old worlds and rings don't slow the show.
