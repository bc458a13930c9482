# Reviews

## 2027-01-09, after moves were added
One small bug, of speed. No wrong answer, lost mass or panic was found.

Unless it says otherwise, a scene has the ticket's units: G is 1e-6, the sun has mass 1,000,000 and radius 0.005, and other bodies are solid, with radius 1e-4.

### Bugs
**1. Old rings slow the throws that make their planet grow.**
- **Input.** G is 1e-12, and the sun has mass 1e12 and radius 0.005. Throw in N loose worlds of mass 1 and radius 1e-6, on circular orbits at distances spread evenly from 0.0052 to 0.012, from each side in turn. Each becomes a ring at once. Then time 100,000 throws of a solid pebble, with mass 1 and radius 1.5e-4, at rest at the origin. The sun grows over about a third of the rings.
- **Right answer.** About the same time for any N. NOTES.md says "Worlds that are gone don't slow a step or a throw", and README.md adds "even as rings".
- **What it did.** From C, with the release build, the pebbles took 0.03 s with no rings, 0.4 s with 25,000, 1.9 s with 50,000, 7.3 s with 100,000 and 27 s with 200,000. With 100,000 rings that's still under 0.1 ms a throw on average, so a visitor wouldn't notice.

### For the owner to decide
Each of these follows NOTES.md, but could mislead a visitor.
1. **Should a world get an escape and a goodbye when it's only unbound for a moment?** Add mass 100,000 with radius 0.001 at (1, 0) with velocity (0, 1), and mass 1 at (0.2, -0.2) with velocity (2.38, 1.17). Settle. World 2 escapes from the sun at 0.36, and leaves the system at 0.49. At 0.6 it's back in an orbit of 0.21 to 0.99, and at 2.63 it's captured again. A planet of Jupiter's mass can do half of this to a comet that comes in on a very long orbit: the comet "escapes" as it rounds the sun, and is bound again on its way out.
2. **Should a world that's fetched back too fast still be reported as having left?** This is NOTES.md's third question. After the first advance of the ticket's case 6, put body 1 down at (3, 0.5) with velocity (-2, 0), and advance 1.3. It's 0.42 from the sun, and its report says that it has left. It gets no goodbye on its way out. If a drag holds it at rest for one frame first, it does get one.
3. **Should a move crash two old worlds that don't touch, where a throw wouldn't?** In the demo's units, put two worlds of mass 1, with radii of 50 km and 10 km, on opposite sides of a circular orbit at 500 AU, and advance 1,000 years. Put the small one down 150 km from the other, heading straight away at exactly escape speed. They merge at once. A new world that's thrown the same way gets away, and so does this one if it's 0.1% faster.
4. **Should one distant planet hold up every goodbye?** Settle mass 3 at (1, 0) with velocity (0, 1), and put it down at (1000, 0) with velocity (0, 0.0316). The throw of case 6 then leaves at 721, not at 1.03.
5. **Has a new moon of a planet that has left also left?** Add mass 1,000 at (1, 0) with velocity (0, 2), advance 50, and give it a moon at a distance of 0.01. At time 100 both are 144 from the sun. The planet's report says that it has left, and the moon's says that it hasn't.

### What was tried
All of it went through the C interface of a release build.
- **Known answers.** The ticket's cases 1 and 3, the README's sample and the demo. Kepler orbits over 300 turns, with eccentricities up to 0.999999. Captures by two suns at six tilts. Nine planets and five moons for 300 years, which kept their energy to 1 part in 1e10.
- **Random shows.** About 8,000, flat and in three dimensions, with equal masses, exact escape speeds and throws onto another body's center. They had 25,000 moves, 28,000 mergers and 1,800 breakups. They checked every world's report, each body's mass, the order of rows, energy and rings, and what a move leaves alone. 68,000 forecasts came true at random frame rates and step limits.
- **Edges.** Sixty throws at one point, twelve worlds that hit the sun together, a total mass of 2^63 - 1, and hits at speeds up to 1e30.
- **Threads and memory.** Four threads forecast, reported on and copied one system, and agreed. Valgrind found no leak and no race.
- **The claims.** All of them still held in a scratch copy where `bodies` gave wrong positions and ring names, `time` gave double the clock, and half a turn counted as a circuit. README.md now names those gaps.

## 2027-01-09, a second look at the same code
One small bug, in which body gets a ring. No lost mass or panic was found. The units are as above, and so is the code, so the first review's bug and questions still stand.

### Bugs
**1. A loose moon of a planet can become a ring of the sun.**
- **Input.** Add mass 1,000 with radius 0.005 at (1, 0) with velocity (0, 1). Add a loose moon of mass 1 and radius 0.005 at (1.02, 0) with velocity (0, 1.224). That's a circular orbit of the planet, inside the Roche limits of both the planet (0.12) and the sun (1.22).
- **Right answer.** 2 is torn into a ring of 1, from 0.015 to 0.025, as it is when the same pair is in orbit at 1.5. NOTES.md lets either body tear it, and doesn't say which gets the ring. But SPEC.md breaks up "loose moons that stray too near a planet", the planet's tide there is over 100 times the sun's, and the rubble is held by the planet. A solid moon that's thrown the same way has parent 1, and is still in that orbit at time 50.
- **What it did.** 2 is torn into a ring of 0, from 1.015 to 1.225, and the planet gets nothing. Putting the moon down there does the same. It takes a moon that's drawn large, or a planet near the sun: the ticket's loose moon, of mass 8 and radius 0.0004, goes to the sun from a planet at 0.04, and to the planet at 0.052.

### For the owner to decide
1. **Should three equal suns keep quiet, as twins do?** Add two more suns, of mass 1,000,000 and radius 0.005, at (0.95, 0) with velocity (0, -0.504) and at (1.05, 0) with velocity (0, 3.968). Add mass 1 at (6.667, 0) with velocity (0, 1.862). Settle, and drop mass 1 on body 2. No orbit changes, yet 0 is captured by 2 at 3.63, and the planet escapes from 0 and is captured by 2 at 52.7. A pebble on either other sun tells only its own crash. This follows NOTES.md, where a body only swaps with its own captor, but these are the false stories that swaps were added to stop.
2. **Should a breakup make the body that gets the ring jump?** It goes at once to the pair's center of mass, and whatever orbits it stays behind. NOTES.md doesn't mention this. Add mass 3 at (0.1, 0) with velocity (0, 3.162), and then a loose world of mass 100,000 and radius 0.25 at (1.1, 0) with velocity (0, 1). The sun gets the ring, jumps to (0.1, 0), and swallows the planet at time 0. A planet can lose an inner moon to such a jump too.
3. **Should worlds that have left go on slowing the show?** They stay listed, as NOTES.md says, so they pile up over a day, and the step limit doesn't show it. One year of a lone planet took 0.0002 s. It took 0.07 s after 100 worlds had left, 0.6 s after 300, and 6 s after 1,000. The dome can take each out after its goodbye, but README.md doesn't suggest that, and its "Worlds that are gone don't slow a step" could be read as covering them.
4. **Should a bad makeup inside `moons_TRY` cost the whole show?** NOTES.md offers `moons_TRY` as the way to survive one. With a heap, the dome survives but the system doesn't: the next call gives `moons_HEAP_LOST`. With NULL for the heap, the show ran on.

### What was tried
All of it went through the C interface of a release build.
- **Other units.** 2,500 random shows in three dimensions, with moves, removals and settling, were each played six more ways: mirrored, or with lengths scaled by 2^-84 to 2^90, times by 2^-90 to 2^90 and masses by up to 2^39. All 17,000 events came in the same order, at exactly the scaled times, and the positions, rings and orbits matched.
- **Captures, measured from outside.** In 12,000 shows among real planets, most with added stars, each of 22,000 captures came after at least 360 degrees of travel around an unchanged parent. In 35 the orbit was so disturbed that this came to under 355 degrees about its average axis. A world was also bounced along the axis of two suns.
- **Long runs.** Orbits with eccentricities from 0 to 0.99 kept their distances and periods to five digits over 100,000 turns. Memory stayed at 2 MB through those, and through a drag of 10 million frames.
- **The dome's own settings.** One show gave the same bits with other rounding modes, flush to zero, floating-point traps, and a thread with a 96 KB stack. The header compiles as C99 and as C++.
