# Notes

## Open questions
SPEC.md is a brief, so these were decided without the owner.
- **Is a loose world torn apart when it only flies past a planet?** Here it isn't. It has to be bound to the planet, since otherwise its rubble would fly on and leave no ring.
- **Does the tree show a new parent before the capture is announced?** Here it does, so that a new world has a place in the tree at once. Each body also names its announced captor, for a dome that would rather draw that.
- **Are rings made of bodies?** Here they aren't. A ring is a band that its planet carries, and it pulls as part of that planet.

## Rules that must always hold
1. No mass is ever lost or invented. The total, in whole units, survives every merger and breakup.
2. The tree of orbits never contains a loop, and never names a body that's gone.
3. A capture is announced only after a body has stayed bound to its new parent for a full circuit.
4. Worlds never pass through each other, however fast they're thrown, and a close pass doesn't fling them off with energy from nowhere.
5. What becomes of a world doesn't depend on the dome's frame rate, so a look ahead comes true.
6. A wild throw can't crash or hang the show. A bad number is refused and changes nothing.
