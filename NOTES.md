# Notes

## Rules that must always hold
1. No car is ever sent the wrong way down a one-way street or through a banned turn, and no legal turn is overlooked.
2. A segment is called trapped exactly when no car can drive along it on a trip from the main network and back. Each trapped segment is in exactly one reported pocket, and no other segment is in any.
3. Two nearby pickup points that aren't trapped make a detour exactly when the shortest legal drive between them, in either direction, is over `--detour`.
4. Every suggested repair has been tried on the map: it does what the report says, and traps nothing that was fine.
5. No suggested join links roads on different levels, merely cuts a corner, or breaks either limit beside a bridge or a tunnel. README.md gives the limits, and no other join is dropped for them.
6. No suggested join is longer than both `--gap` and `--reach`. `--reach` changes only the repair line of a pocket that meets the main network nowhere and has no other repair, whole or partial, and only if it's more than `--gap`.
7. If one reversed direction or one missing join would free a whole pocket and trap nothing else, the report names a repair that frees all of it. With `--before`, that's asked only of new pockets. A join that rule 5 forbids doesn't count, and one that's longer than `--gap` counts only where `--reach` looks for one.
8. Nothing new passes as standing. With `--before`, exit 0 means that no pickup point is lost, whatever is trapped was trapped before, and every detour is standing. So no drive over `--detour` between nearby points has grown by more than a tenth, except that a trapped point's drives aren't compared.
9. Every named undo has been tried, frees all that's newly trapped in its pocket or leaves its detour standing or no detour at all, and traps nothing that was fine. None that would is left out.

## Other rules
These add to what SPEC.md and README.md say.

### Reading a map
- A line ends with LF, CR LF or a bare CR.
- A map is refused at the first mistake that's found, looking at junctions, then segments, bans and pickup points, and at MAP before EARLIER. It's also refused if it has no segments, or none of a metre or more, as when its coordinates are degrees.
- A ban that a one-way street makes pointless is accepted, since that street may be the mistake.
- A pickup point is never refused for being far from the segment that it names.

### Findings
- In a tie for the main network, the one that comes first in the file wins. If no car can drive in a circuit, there's none, and every segment is trapped.
- A pickup point can be served from either side of a two-way street. Distances between points are measured from their places on their segments, and as seen from above, whatever the levels.
- Each segment's length, each gap, and each pickup point's distance from its segment is rounded down to the centimetre before it's added or compared.
- Pockets are listed in the order of the file, and detours with the longest first.

### Repairs
- Making a one-way segment two-way isn't a repair, and junctions that a segment already links aren't joined, even if they're 0 m apart. So a cul-de-sac whose only entrance was marked one-way gets no repair, however short that segment is.
- A segment that a join cuts in two counts as freed only if both parts are.
- *Bridges.* A junction where the level changes is never joined, so a side street that ends exactly at a bridge's foot gets no repair. Roads on one level may be joined right beside the foot, but not on the stretch where they stay close after one passes over the other, however long it is. With a `--gap` as wide as a block, that stretch can take in all the streets that are connected to them. For the limit on ways that change level, a way may double back, and may change anywhere that two segments run together. Going up to a bridge and down to a third road is two changes, even if all three cross at one point.
- *Fallbacks.* A gap's preferred join is the first kind, in README.md's order, that's within `--gap` and uses no junction where the level changes. It stays so even if it cuts a corner or breaks a limit beside a bridge, and the gap's other joins are its fallbacks. Those that are named come in the usual order, in place of any partial repairs. A fallback is never a partial repair, unless it's also a pocket's far join.
- *Far joins.* If the nearest place on a segment is a junction where the level changes, or a join to it breaks a limit beside a bridge, no other place on that segment is tried.

### Undos
- A two-way segment that's only written the other way round isn't altered, and nor is one that only changes its level.
- A restored segment gets its earlier level back, and is measured between its junctions where MAP has them. It keeps its place in MAP's order, or comes last if MAP lacks it, which matters only in a tie for the main network.
- An undo is still named if a segment that it adds to MAP is itself trapped, or if it causes a detour between other points.
- A new ban is one whose three names made no ban in EARLIER, even if it's on an added segment.
