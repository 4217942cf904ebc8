# Notes

## Open questions about the spec
- With `--before`, exit 0 is to mean that no drive over `--detour` between nearby points has grown by more than a tenth. A trapped point makes no detour, so drives to or from a point that's trapped in both maps aren't compared. Should they be, where a car can make them?

## Rules that must always hold
1. No car is ever sent the wrong way down a one-way street or through a banned turn, and no legal turn is overlooked.
2. A segment is called trapped exactly when no car can drive along it on a trip from the main network and back.
3. Each trapped segment is in exactly one reported pocket, and no other segment is in any.
4. Roads on different levels are never suggested as a missing join. No suggested join breaks either of README.md's two limits beside a bridge or a tunnel, and no other join is dropped for them.
5. Every suggested repair has been tried on the map: it does what the report says, and traps nothing that was fine.
6. If one reversed direction or one missing join would free a whole pocket and trap nothing else, the report names a repair that frees all of it. With `--before`, that's asked only of new pockets. A join that's longer than `--gap` counts only where `--reach` looks for one, and one that rule 4 or 8 forbids doesn't count.
7. Two nearby pickup points are reported exactly when the shortest legal drive between them is huge.
8. No suggested join merely cuts a corner between roads that already meet. README.md gives the limits.
9. Nothing new passes as standing. With `--before`, exit 0 means that no pickup point is lost, whatever is trapped was trapped before, and every detour is standing, so no drive over `--detour` between nearby points that are fine has grown by more than a tenth.
10. Every named undo has been tried, frees all that's newly trapped in its pocket or leaves its detour standing or no detour at all, and traps nothing that was fine. None that would is left out.
11. Without `--before`, nothing is compared: every finding is reported in full, and any finding means exit 1.
12. No suggested join is longer than both `--gap` and `--reach`.
13. `--reach` changes only the repair line of a pocket that meets the main network nowhere and has no other repair, whole or partial. If it's no more than `--gap`, as with `--reach 0`, it changes nothing.

## Other rules
- A map is a text file of straight segments between named junctions, in metres on a flat grid.
- A car may turn round only at a dead end, unless that is banned. Otherwise most banned turns could be undone at the next junction, and the traps that they cause would be missed.
- A pocket is cut off from the main network, which is the largest set of segments that a car can keep driving round. There's no depot.
- "Nearby", "huge" and "almost join" are 150 m, 1,500 m and 5 m, and each has an option.
- Making a one-way segment two-way isn't a repair. A cul-de-sac whose only entrance was marked one-way gets none, even if that segment is shorter than `--gap`.
- A detour's repair has to halve the drive as well as bring it within `--detour`. So a join that takes it from 2,080 m to 1,280 m isn't named.
- A repair may cause a new detour between other points, with no warning. The next run reports it.
- A pickup point stands on the segment that it names, however far away that is, and is never refused for it. With `--before`, a point that was as far away in EARLIER isn't lost, and nor is one that EARLIER lacks.
- A junction where the level changes is never part of a suggested join, since a road under a short bridge can pass close to its foot. Roads on one level may be joined right beside the foot, if neither passes over the other there. So a side street that ends exactly at the foot gets no repair.
- Roads that cross or touch on different levels aren't joined anywhere on the stretch where they stay within `--gap` of each other, even if it's long and both are on one level for part of it. With a `--gap` as wide as a block, that stretch can take in all the streets that are connected to them.
- A way that changes level may double back, and may change anywhere along a stretch where two segments run together. Going from one road up to a bridge and down to another is two changes, even if all three cross at one point.
- A gap's preferred join is between two junctions if they're within `--gap` and the level changes at neither, else from a junction to the side of a segment, else at a crossing. Its other joins of those kinds are fallbacks, even if the preferred one would only cut a corner, or breaks a limit beside a bridge.
- A junction is joined to the side of a segment only where it's square to it, and never by a slanting link.
- Fallbacks are tried only for a pocket or a detour that would get no plain `repair`. Each that frees the whole pocket or mends the detour is named, in the usual order and in place of any partial repairs. A fallback is never a partial repair, unless it's also the far join of a pocket that has no other.
- A far join, which is one that `--reach` finds, runs from a dead end of the pocket to the nearest place on a segment that's fine. If that place is a junction where the level changes, or the join breaks a limit beside a bridge, no other place on that segment is tried.
- For a far join, the stretch where roads on different levels aren't joined is measured by `--reach` in place of `--gap`. So a wider `--reach` can take away the join of a pocket that passes over or under another road.
- Far joins tie if they're as long to the centimetre. The dead end whose junction comes first in the file then wins, and then the segment that does.
- Junctions that a segment already links aren't joined, even if they're 0 m apart.
- A segment that a join cuts in two counts as freed only if both parts are.
- A segment is fine if either of its directions is in the main network, and a pickup point can be served from either side of a two-way street.
- The main network's size is its number of segments. In a tie, the one that comes first in the file wins. If no car can drive in a circuit, there's none, and every segment is trapped.
- A ban that a one-way street makes pointless is accepted, since that street may be the mistake.
- Distances are measured from a pickup point's place on its segment, and as seen from above, whatever the levels.
- Lengths and gaps are rounded down to the centimetre, each segment by itself.
- Pockets are listed in the order of the file, and detours with the longest first.
- A line ends with LF, CR LF or a bare CR.
- A map is refused at the first mistake that's found, looking at junctions, then segments, bans and pickup points. It's also refused if it has no segments, or none of a metre or more, as when its coordinates are degrees.
- With `--before`, MAP is read first, so it's the one that's refused if both maps are bad.
- A two-way segment that's only written the other way round isn't altered, and nor is one that only changes its level. A restored segment gets its earlier level back.
- A restored segment is measured between its junctions where MAP has them. It keeps its place in MAP's order, or comes last if MAP lacks it, which matters only in a tie for the main network.
- A restored segment that MAP lacks may itself be trapped, and the undo is still named. So is an undo that causes a detour between other points.
- A pickup point's distance from its segment is rounded down to the centimetre in each map, before the two are compared.
- A new ban is one whose three names made no ban in EARLIER, even if it's on an added segment.
