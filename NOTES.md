# Notes

## Rules that must always hold
1. No mass is ever lost or invented. Through every merger, breakup and move, the listed masses add up to exactly what was thrown in, less what was taken out.
2. The tree of orbits never contains a loop, and never names a body that's gone, however it went.
3. A capture is announced only after a body has stayed bound to its new parent for a full circuit.
4. Worlds never pass through each other, however fast they're thrown, and a close pass doesn't fling them off with energy from nowhere.
5. What becomes of a world doesn't depend on the dome's frame rate, so a look ahead or a forecast comes true exactly, if the dome only advances meanwhile.
6. A wild throw can't crash or hang the show. A bad number is refused and changes nothing.
7. Every world is accounted for. Each listed body's mass is exactly the thrown masses of itself and the worlds that it holds, and each ring's is exactly those of the worlds in it.
8. Asking for a report or a forecast never changes the show.
9. No goodbye from before a move counts for the moved body.
10. A world with no parent gets no farewell from the system while the system as a whole holds it.
11. Among settled equal suns in nested pairs, a pebble on any one brings no event but its own crash.

## Other rules
**Weight and parents**
- Of two equal masses, the older body counts as the heavier.
- A body's parent is the lightest heavier body that has it within its Hill radius and below escape speed. A body can have none.
- A body is judged together with its own moons, and a parent with its nearer satellites, so double planets and double suns keep a steady tree. Of two satellites at the same distance, the heavier counts as the nearer.
- Parents depend only on where the bodies are and how they move, and not on earlier parents.
- The tree shows a new parent at once, before the capture is announced. Each body also names its captor.
- The tree and the events are worked out at the end of each step, and at each throw, removal and move, and an event has that time. Positions are for the exact present, so they can be up to a step newer.
- Steps that are too short for a double to add to the clock still count. An event's time is rounded up to a double, and the clock is rounded down if the steps run out among such short ones.

**Captures and escapes**
- A full circuit is 360 degrees around the parent, in either direction. Turning back undoes it, and any change of parent, however brief, starts it again. So does any move of the body or its parent, however small.
- A body that comes back to its captor without having escaped isn't announced again.
- Only a captured body can escape. It has escaped when it's outside its captor's branch of the tree, and has either doubled its least distance since it came loose or completed a circuit of something else.
- A body has left the system when it has no parent or captor, the sun doesn't orbit it, it has doubled its least distance since it came loose, and it's farther out than every captured body of the system. Its moons go with it unannounced. It's still listed, and still pulls.
- Besides that, a body with no parent only escapes from the root of the sun's tree, or gets a goodbye, while it's too fast for that whole tree to hold. Take the body with its moons, as mass m at their center of mass. Let M be the tree's mass, and S the sum, over the tree's bodies, of mass divided by distance from that center. It's too fast if its speed relative to the tree's center of mass is at least the square root of 2GS(1 + m/M).
- A goodbye waits only for captured worlds. So a world can get its goodbye, and then hit a distant planet that's still on its first circuit. But it waits for all of them, so one distant planet holds up every goodbye.
- Worlds that have left slow every step until they're taken out.
- The distances for a goodbye are from the root of the sun's tree, which is the sun unless it orbits something heavier. When that root changes, each least distance starts again.
- A moon that left with its planet isn't announced if it later comes loose. One that only joined the planet afterward is. A body can leave again only if it has been moved, or bound into the system again.
- Whatever swallows a body inherits its captives, and the sun's role if it was the sun, with no further event. A loose captive's least distance starts again, from its new captor.

**Swaps**

When the impacts of one moment leave a body heavier than its captor, the two swap places. It may have outgrown that one's captor too, and so on up, and each of those is an old captor. The tree is worked out as usual, and any change of parent starts a circuit again. Then, with no event:
- Each old captor counts as captured by the grown body, if it's in the grown body's branch.
- So does each other captive of an old captor that's inside the grown body's branch and outside that old captor's.
- The grown body counts as captured by whatever had captured the topmost old captor, if it's in that one's branch. Otherwise it's freed.
- A body that has made a full circuit of its captor, and is still bound to it, isn't handed over. One that's handed over sooner, and goes on to finish that circuit, is announced as captured by the same body as before.
- A body that outgrows its captor and swallows it at the same moment takes its place, as a grown body does.
- If an old captor was swallowed at the same moment by the grown body or by a lower old captor, the chain goes on from the swallowed one's captor. If anything else swallowed it, the chain goes on from the swallower's.
- If two swaps at one moment would each hand over a body, it goes to the nearer up the tree. Each swap goes by the captors from before any of them.

**Mergers**
- Bodies merge when they touch at the end of a step. A graze shallower than about 0.01% of their combined radii can be missed.
- Bodies also count as touching where a double can no longer follow them. Say that they're R from the origin, and that the semi-major axis of their orbit around each other is A. That's when they're closer than 1e-13 R, 1e-11 A or the square root of 1e-13 R A.
- They can't have fallen together from much farther than the cube root of G M t², where M is their two masses and t is the younger one's age. That stands in for A if it's less, or if A is over a million times the pair's distance, and so can't be measured.
- So two worlds that are flung out side by side merge, once they're 1e13 times farther from the origin than from each other.
- A pass that only just misses those limits can change the pair's energy by a few percent.
- The heavier keeps its id, its age and its makeup, and gets the mass, momentum and volume of both. The lighter's rings fall into it, as does any part of its own that it grows over.

**Rings**
- Of the bodies with more mass than a loose one, including the sun, only the one with the strongest tide may tear it. A tide is the globe's mass over the cube of the distance. A tie goes to the heavier.
- The loose body is torn apart inside that one's fluid Roche limit, if it's bound to it and isn't going to hit it. One that only flies past isn't torn apart.
- A ring is a band that its planet carries, and it pulls as part of that planet. A planet's rings are listed oldest first.
- The ring lies in the plane of the moon's orbit. It runs from the moon's closest approach out to the circular orbit of the same angular momentum, or to Roche's limit if that's nearer, with the moon's radius added on each side.
- Roche's limit is worked out from the masses of the two globes, without their rings. A torn moon's own rings become part of the ring that it makes.
- A breakup moves the ring's owner to the pair's center of mass, even onto another body. Whatever orbits it stays behind.
- A body's mass includes its rings. Other bodies pass through a ring freely.

**Taking a body out**
- The dome can take out any listed body but the sun, at the present time, and is given its mass. Its rings go with it, and its id is never used again.
- Every other body stays, its moons too, with its present position and velocity. Impacts, the tree and events are then worked out as at a throw.
- A removal is no event, and the body's captives are freed with no event. Events that the dome hasn't yet taken stay, even if they name the body.
- The sun, or what swallowed it, is refused, even while it orbits something heavier. An id that isn't listed is refused for a different reason. A refusal changes nothing.

**Moving a body**
- The dome can put any listed body but the sun down at a new position and velocity, at the present time, as often as it likes.
- The body keeps its id, mass, size, makeup, rings and age, and the worlds that it holds. It keeps its captor and its captives until they escape.
- Every other body keeps its present position and velocity, its moons too. Impacts, the tree and events are then worked out as at a throw. Only the place where it's put down counts, and not the way there.
- A body that had left no longer has, wherever it's put down, though its moons still have. If it has no captor, it can leave as a new throw would. If it has one, it has to escape from that first, so a moon that left with its planet and is flung again by itself can get its goodbye much later than a new throw.
- A move is no event. Events that the dome hasn't yet taken stay.
- The body loses the part of a circuit that it had made, even if it keeps its parent, and so do its moons.
- Each least distance that's measured to or from the body starts again. That's its own from its captor and from the system, those of its captives, and everyone's from the system if it's the root of the sun's tree. So a move is never what doubles a loose body's distance.
- The body's age still counts toward where a double can no longer follow it. So an old world that's put down beside another, far out and at just about escape speed, can merge with it where a new throw would get away.
- A move is refused for the first of these that applies: an id that isn't listed, the sun or what swallowed it, a position that a throw would refuse, and a velocity that a throw would refuse. A refusal changes nothing.

**Reports**
- Any id that was ever given out has a report, with the mass that it was thrown in with. Any other id is refused, for a reason of its own.
- A listed body is still a world. Its parent and captor are the tree's. It has left if it had a goodbye, or shared its planet's, and hasn't been moved or bound into the system since. So a new moon of a planet that has left hasn't left itself.
- If it has a parent, its orbit is the one by which the tree found it bound, at that same moment: with its moons, around its parent with the nearer satellites, between the two centers of mass. The nearest distance may lie inside the parent.
- A world that's exactly at the center of mass of two suns has an orbit whose distances and period are all 0.
- Any other world is in the globe or a ring of its holder, which is the listed body that has its mass, or else was taken out, by itself or with its holder. A ring is named by the moon that it was made from.
- The time at which a world stopped being listed never changes. It's rounded as an event's is, for a removal too.
- All that a body held goes into the globe of what it merges into, or into the ring that it's torn into. A ring's worlds fall into the globe when their planet grows over the whole ring, but not over a part.
- Worlds that are gone don't slow a step or a throw, even one that makes a planet grow over its rings. On average, that only pays for the rings that it covers.

**Forecasts**
- A forecast gives what advancing by its duration and step limit would: whether it arrived, the time reached, the world's report then, and its story. It refuses an id that was never given out, and after that whatever advancing would.
- While the world is listed, its story has each event that names it on either side, and the goodbye of any body above it in the tree. So the sun's has every goodbye.
- "Above it" goes by parents at that moment, so a world that has come loose from its captor doesn't get that captor's goodbye.
- After that, it has only the impacts that move the world to another holder, or out of its ring. Of several mergers at one moment, the one that moves it out is the first to leave the whole ring covered.
- The events are in the order in which the dome would get them. Those from before the call are left out, even if the dome hasn't taken them.

**Limits**
- G and radii are from 1e-30 to 1e30. Distances from the origin and speeds at a throw or a move, and the clock, are at most 1e30. A mass is at least 1, and the total is under 2^63. Mass that was taken out doesn't count.
- A throw is refused once every id below 2^63 has been used.
- A makeup that's neither solid nor loose is the caller's bug. It aborts the dome, unless the call is inside `moons_TRY`. A bad makeup that's caught on a heap still loses the system.
