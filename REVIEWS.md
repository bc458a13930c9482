# Reviews

## 2027-01-09, after moves were added
One small bug, of speed. No wrong answer, lost mass or panic was found.

Unless it says otherwise, a scene has the ticket's units: G is 1e-6, the sun has mass 1,000,000 and radius 0.005, and other bodies are solid, with radius 1e-4.

### Bugs
**1. Old rings slow the throws that make their planet grow.**
- **Input.** G is 1e-12, and the sun has mass 1e12 and radius 0.005. Throw in N loose worlds of mass 1 and radius 1e-6, on circular orbits at distances spread evenly from 0.0052 to 0.012, from each side in turn. Each becomes a ring at once. Then time 100,000 throws of a solid pebble, with mass 1 and radius 1.5e-4, at rest at the origin. The sun grows over about a third of the rings.
- **Right answer.** About the same time for any N. NOTES.md says "Worlds that are gone don't slow a step or a throw", and README.md adds "even as rings".
- **What it did.** From C, with the release build, the pebbles took 0.03 s with no rings, 0.4 s with 25,000, 1.9 s with 50,000, 7.3 s with 100,000 and 27 s with 200,000. With 100,000 rings that's still under 0.1 ms a throw on average, so a visitor wouldn't notice.

### For the owner to decide
Each of these follows NOTES.md, but could mislead a visitor.
1. **Should a world get an escape and a goodbye when it's only unbound for a moment?** Add mass 100,000 with radius 0.001 at (1, 0) with velocity (0, 1), and mass 1 at (0.2, -0.2) with velocity (2.38, 1.17). Settle. World 2 escapes from the sun at 0.36, and leaves the system at 0.49. At 0.6 it's back in an orbit of 0.21 to 0.99, and at 2.63 it's captured again. A planet of Jupiter's mass can do half of this to a comet that comes in on a very long orbit: the comet "escapes" as it rounds the sun, and is bound again on its way out.
2. **Should a world that's fetched back too fast still be reported as having left?** This is NOTES.md's third question. After the first advance of the ticket's case 6, put body 1 down at (3, 0.5) with velocity (-2, 0), and advance 1.3. It's 0.42 from the sun, and its report says that it has left. It gets no goodbye on its way out. If a drag holds it at rest for one frame first, it does get one.
3. **Should a move crash two old worlds that don't touch, where a throw wouldn't?** In the demo's units, put two worlds of mass 1, with radii of 50 km and 10 km, on opposite sides of a circular orbit at 500 AU, and advance 1,000 years. Put the small one down 150 km from the other, heading straight away at exactly escape speed. They merge at once. A new world that's thrown the same way gets away, and so does this one if it's 0.1% faster.
4. **Should one distant planet hold up every goodbye?** Settle mass 3 at (1, 0) with velocity (0, 1), and put it down at (1000, 0) with velocity (0, 0.0316). The throw of case 6 then leaves at 721, not at 1.03.
5. **Has a new moon of a planet that has left also left?** Add mass 1,000 at (1, 0) with velocity (0, 2), advance 50, and give it a moon at a distance of 0.01. At time 100 both are 144 from the sun. The planet's report says that it has left, and the moon's says that it hasn't.

### What was tried
All of it went through the C interface of a release build.
- **Known answers.** The ticket's cases 1 and 3, the README's sample and the demo. Kepler orbits over 300 turns, with eccentricities up to 0.999999. Captures by two suns at six tilts. Nine planets and five moons for 300 years, which kept their energy to 1 part in 1e10.
- **Random shows.** About 8,000, flat and in three dimensions, with equal masses, exact escape speeds and throws onto another body's center. They had 25,000 moves, 28,000 mergers and 1,800 breakups. They checked every world's report, each body's mass, the order of rows, energy and rings, and what a move leaves alone. 68,000 forecasts came true at random frame rates and step limits.
- **Edges.** Sixty throws at one point, twelve worlds that hit the sun together, a total mass of 2^63 - 1, and hits at speeds up to 1e30.
- **Threads and memory.** Four threads forecast, reported on and copied one system, and agreed. Valgrind found no leak and no race.
- **The claims.** All of them still held in a scratch copy where `bodies` gave wrong positions and ring names, `time` gave double the clock, and half a turn counted as a circuit. README.md now names those gaps.
