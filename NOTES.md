# Notes

## Rules that must always hold
1. No mass is ever lost or invented. Through every merger, breakup and move, the listed masses add up to exactly what was thrown in, less what was taken out.
2. The tree of orbits never contains a loop, and never names a body that's gone, however it went.
3. A capture is announced only after a body has stayed bound to its new parent for a full circuit.
4. Worlds never pass through each other, however fast they're thrown, and a close pass doesn't fling them off with energy from nowhere.
5. What becomes of a world doesn't depend on the dome's frame rate, so a look ahead or a forecast comes true exactly, if the dome only advances meanwhile.
6. A wild throw can't crash or hang the show. A bad number is refused and changes nothing.
7. Every world is accounted for. Each listed body's mass is exactly the thrown masses of itself and the worlds that it holds, and each ring's is exactly those of the worlds in it.
8. Asking for a report or a forecast never changes the show.
9. No goodbye from before a move counts for the moved body.
10. While the system as a whole holds a world with no parent, that world gets no goodbye, and doesn't escape from the system's root.
11. Among settled equal suns in nested pairs, a pebble on any one brings no event but its own crash.

## Other rules
A *move* is a call of `put_down`, and a *goodbye* is the event that a body has left the system. The *system* is the tree that the sun is in. Its *root* is the sun, unless that orbits something heavier.

**Time**
- Impacts, the tree and events are worked out at the end of each step, and at each throw, removal and move, and an event has that time. Positions are for the exact present, so they can be up to a step newer.
- Steps that are too short for a double to add to the clock still count. The time of an event or a removal is rounded up to a double, and the clock is rounded down if the steps run out among such short ones.

**Weight and parents**
- Of two equal masses, the older body counts as the heavier.
- A body's parent is the lightest heavier body that has it within its Hill radius and below escape speed. A body can have none. Earlier parents don't matter, and the tree shows a new one at once, before any capture is announced.
- A body is judged together with its own moons, and a parent with its nearer satellites, so double planets and double suns keep a steady tree. Of two satellites at the same distance, the heavier counts as the nearer.

**Captures and escapes**
- A full circuit is 360 degrees around the parent, in either direction. Turning back undoes it, and any change of parent, however brief, starts it again.
- A body that comes back to its captor without having escaped isn't announced again.
- Only a captured body can escape. It has escaped when it's outside its captor's branch of the tree, and has either doubled its least distance since it came loose or completed a circuit of something else.
- A body with no parent is too fast for the system to hold if its speed relative to the system's center of mass is at least the square root of 2GS(1 + m/M). It's taken with its moons, as mass m at their center of mass. M is the system's mass, and S is the sum, over the system's bodies, of mass divided by distance from that center. That's the test for rule 10.
- Whatever swallows a body inherits its captives, and the sun's role if it was the sun, with no further event. A loose captive's least distance starts again, from its new captor.

**Goodbyes**
- A body gets a goodbye when it has no parent or captor, the sun doesn't orbit it, it's too fast for the system to hold, it has doubled its least distance since it came loose, and it's farther out than every captured body of the system.
- Those distances are from the system's root. When the root changes, each least distance starts again.
- A goodbye waits only for captured worlds, so a world can get one and then hit a distant planet that's still on its first circuit. But it waits for all of them, so one distant planet holds up every goodbye.
- A body has left from the moment of its goodbye, which its moons of that moment share unannounced, until it's itself moved or bound into the system. It gets no other goodbye meanwhile, even if it comes loose from its planet. A moon that joins the planet afterward hasn't left, and can get its own.

**Swaps**

When the impacts of one moment leave a body heavier than its captor, the two swap places. It may have outgrown that one's captor too, and so on up, and each of those is an old captor. Then, by the new tree and with no event:
- Each old captor counts as captured by the grown body, if it's in the grown body's branch.
- So does each other captive of an old captor that's inside the grown body's branch and outside that old captor's.
- The grown body counts as captured by whatever had captured the topmost old captor, if it's in that one's branch. Otherwise it's freed.
- A body that has made a full circuit of its captor, and is still bound to it, isn't handed over. One that's handed over sooner, and goes on to finish that circuit, is announced as captured by the same body as before.
- If an old captor is swallowed at the same moment by the grown body or by a lower old captor, the swallower takes its place, and the chain goes on from the swallowed one's captor. If anything else swallows it, the chain goes on from the swallower's.
- If two swaps at one moment would each hand over a body, it goes to the nearer up the tree. Each swap goes by the captors from before any of them.

**Mergers**
- Bodies merge when they touch at the end of a step. A graze shallower than about 0.01% of their combined radii can be missed.
- Bodies also count as touching where a double can no longer follow them. Say that they're R from the origin, and that the semi-major axis of their orbit around each other is A. That's when they're closer than 1e-13 R, 1e-11 A or the square root of 1e-13 R A. So two worlds that are flung out side by side merge, once they're 1e13 times farther from the origin than from each other. A pass that only just misses those limits can change the pair's energy by a few percent.
- They can't have fallen together from much farther than the cube root of G M t², where M is their two masses and t is the younger one's age. That stands in for A if it's less, or if A is over a million times the pair's distance, and so can't be measured. Age runs on through a move, so an old world that's put down beside another, far out and at just about escape speed, can merge with it where a new throw would get away.
- The heavier keeps its id, its age and its makeup, and gets the mass, momentum and volume of both. The lighter's rings fall into it, as does any part of its own that it grows over.

**Rings**
- Of the bodies with more mass than a loose one, including the sun, only the one with the strongest tide may tear it. A tide is the globe's mass over the cube of the distance. A tie goes to the heavier.
- The loose body is torn apart inside that one's fluid Roche limit, if it's bound to it and isn't going to hit it. The limit is worked out from the masses of the two globes, without their rings.
- A ring is a band that its planet carries. It counts in that planet's mass and pulls as part of it, and other bodies pass through it freely. A planet's rings are listed oldest first.
- The ring lies in the plane of the moon's orbit. It runs from the moon's closest approach out to the circular orbit of the same angular momentum, or to Roche's limit if that's nearer, with the moon's radius added on each side. The moon's own rings become part of it.

**Removals and moves**
- Each happens at the present time, and is no event. A removed body's captives are freed with no event, and its id is never used again. For a move, only the place where the body is put down counts, and not the way there.
- Each is refused for the first of these that applies: an id that isn't listed, and the sun or what swallowed it, even while that orbits something heavier. A move is then refused for a position, and then a velocity, that a throw would refuse.
- A move, however small, starts again all that's measured to or from the body. That's its own circuit and its moons', its least distances from its captor and from the system, its captives' from it, and everyone's from the system if it's the root.
- A moved body keeps its captor and its captives until there's an escape. With no captor, it can leave as a new throw would. With one, it has to escape first, so a moon that left with its planet and is flung again by itself can get its goodbye much later than a new throw.

**Reports**
- A listed body's parent and captor are the tree's. If it has a parent, its orbit is the one by which the tree found it bound, at that same moment: with its moons, around its parent with the nearer satellites, between the two centers of mass. The nearest distance may lie inside the parent.
- A world that's exactly at the center of mass of two suns has an orbit whose distances and period are all 0.
- Any other world is in the globe or a ring of its holder, which is the listed body that has its mass, or else was taken out, by itself or with its holder. A ring is named by the moon that it was made from. The time at which the world stopped being listed never changes.
- All that a body held goes into the globe of what it merges into, or into the ring that it's torn into. A ring's worlds fall into the globe when their planet grows over the whole ring, but not over a part.

**Forecasts**
- A forecast refuses an id that was never given out, and after that whatever advancing would.
- While the world is listed, its story has each event that names it on either side, and the goodbye of any body above it in the tree. So the sun's has every goodbye. "Above it" goes by parents at that moment, so a world that has come loose from its captor doesn't get that captor's goodbye.
- After that, its story has only the impacts that give the world another holder, or end its ring. Of several mergers at one moment, the one that ends the ring is the first to leave it wholly covered.
- The events are in the order in which the dome would get them. Those from before the call are left out, even if the dome hasn't taken them.

**Limits**
- G and radii are from 1e-30 to 1e30. Distances from the origin and speeds at a throw or a move, and the clock, are at most 1e30. A mass is at least 1, and the total is under 2^63. Mass that was taken out doesn't count.
- A throw is refused once every id below 2^63 has been used.
