# Throw In Another Moon
A library for a planetarium's C program. It steps a small planetary system under mutual gravity, with shorter steps for close passes. It merges bodies that collide, tears loose moons into rings, keeps a family tree of what orbits what, and reports captures and escapes for the presenter to narrate.

## Build it and run the demo
    stet release moons.stet --lib c -o out
    cc -O2 -iquote out hosts/c/dome.c out/libmoons.a -pthread -lm -o out/dome
    out/dome

The demo throws five worlds into a solar system. All that it prints is in [hosts/c/dome.txt](hosts/c/dome.txt), which includes:

    A visitor throws Snowball near Saturn.
      day  737: Snowball is torn into a ring around Saturn
    A visitor throws Bully near Earth.
      day 2216: the Moon escapes from Earth

## Call it
This asks what will become of a world, without moving the show on. Compile it as you did the demo.

```c
#include "moons.h"
#include <stdio.h>

int main(void) {
  moons_Launch sun = {.mass = 1000000, .radius = 0.005};
  moons_SystemOrRefusal made = moons_System_new(1e-6, &sun);
  if (made.kind != moons_SystemOrRefusal_ok) return 1;

  moons_Launch world = {.mass = 3, .radius = 1e-4, .position = {1, 0, 0}, .velocity = {0, 1, 0}};
  if (moons_System_add(&made.ok, &world).kind != moons_IntOrRefusal_ok) return 1;

  moons_System future;
  moons_System_duplicate(&made.ok, &future);
  if (moons_System_advance(&future, 10, 100000).kind != moons_ProgressOrRefusal_ok) return 1;

  moons_EventList events = moons_System_take_events(&future);
  for (size_t i = 0; i < events.size; i++) {
    if (events.data[i].what == moons_Happening_captured_by)
      printf("captured at time %.1f\n", events.data[i].time);  // captured at time 6.3
  }

  moons_drop_EventList(&events);
  moons_drop_System(&future);
  moons_drop_System(&made.ok);
}
```

| `moons_System_…` | What it does |
|-|-|
| `new(G, sun)` | Starts a system. The units are yours, as long as G matches them and masses are whole numbers. |
| `add(launch)` | Throws in a body, and returns its id. |
| `settle()` | Takes the present tree as old news. Call it after adding the show's own planets. |
| `advance(duration, step_limit)` | Moves time on. If the steps run out first, it says so, and the clock stops where they reached. |
| `bodies()` | Lists each body's position, velocity, mass, size and rings, heaviest first. |
| `tree()` | Lists, in the same rows, what each is bound to, what has captured it, and how much of a circuit it has made. |
| `take_events()` | Hands over the mergers, breakups, captures, escapes and departures since the last call. |
| `duplicate()` | Copies the system. The copy's future is exactly the original's, until the next throw. |
| `time()`, `mass()` | Return the clock and the total mass. |

A bad number is refused, and `moons_explain` says why. Free each list, text and system with its `moons_drop_…` function, and don't use a system from one thread while another changes it. out/moons.h documents every type, and [NOTES.md](NOTES.md) has the exact rules for each event.

An orbit takes about 360 steps, and the fastest orbit sets the pace for all. On one core, a step took about 4 µs with 10 bodies, 30 µs with 30, and 340 µs with 100 (hosts/c/crowd.c).

## What's proved
- **Mass.** The listed bodies' masses always add up to exactly what was thrown in, through every merger and breakup.
- **No loops.** The tree has the same rows as the list of bodies, and each parent and captor is an earlier row.
- **Captures.** One is announced only for a body whose circuit of that same parent is complete, and a circuit starts again from nothing when the parent changes. Deciding what a body is bound to, and measuring how far it has gone around, are only tested.
- A refused `add` or `advance` changes nothing, and `advance` always ends.
- No index or whole-number sum can abort the dome.

Two things are checked at run time, and would abort the dome if a bug broke them: a body outweighs its rings, and the sun or what swallowed it is in the tree. Running out of memory aborts it too, and so does passing an enum value that the header doesn't list.

## What's only tested
All the physics is. Orbits are compared with Kepler's laws and the published end of Burrau's three-body problem. Staged scenes cover each event, including collisions at any speed, each ring's size and mass, and the same results at any frame rate. Random shows are watched after every step for lost momentum, overlaps and early captures, and extreme throws for numbers that aren't finite. The C callers in hosts/c/ run as tests too.
