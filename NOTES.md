# Notes

## Open questions about the spec
- **Where may a car turn round?** The spec doesn't say. Here it may only at a dead end, unless that is banned. If U-turns were allowed everywhere, most banned turns could be undone at the next junction, and the traps that they cause would be missed.
- **What is a pocket cut off from?** The spec names no depot. Here it's the main network: the largest set of segments that a car can keep driving round.
- **What do maps look like?** The spec gives no format. Here it's a text file with straight segments between named junctions, and coordinates in metres on a flat grid.
- **What are "nearby", "huge" and "almost join"?** Here they're 150 m, 1,500 m and 5 m, and each has an option.
- **May roads be joined right beside the foot of a bridge?** Here they may, if both are on one level, neither passes over the other there, and the join is to the road itself and not to the junction where the level changes. So a side street that ends exactly at the foot gets no repair.
- **Can roads that already meet have a missing join?** Here they can, unless one segment links the two junctions. So if two streets each have a junction 3 m from their corner, a join between those is offered, though it only cuts the corner and gets round a turn that's banned there. Ruling that out would also hide a real gap at the far end of a lay-by that stays within `--gap` of its road.
- **Is making a one-way segment two-way a repair?** The spec lists only reversals and joins, so here it isn't. A cul-de-sac whose only entrance was marked one-way gets no repair, even if that segment is shorter than `--gap`.
- **When is a detour mended?** Here a repair has to halve the drive as well as bring it within `--detour`. So a join that takes it from 2,080 m to 1,280 m isn't named, though the next run wouldn't report the detour.
- **May a repair cause a new detour between other points?** Here it may, with no warning, as when the bridge that's reversed was another pair's short way. The next run reports it.
- **Should a pickup point that's far from its segment be refused?** Here it isn't, however far, and it counts as standing on that segment. So a mistyped segment goes unnoticed, and two back-to-back doors 10 m apart aren't nearby if their streets are 200 m apart.

## Rules that must always hold
1. No car is ever sent the wrong way down a one-way street or through a banned turn, and no legal turn is overlooked.
2. A segment is called trapped exactly when no car can drive along it on a trip from the main network and back.
3. Each trapped segment is in exactly one reported pocket, and no other segment is in any.
4. Roads on different levels are never suggested as a missing join, and nor is a bridge's approach with the road that passes under it.
5. Every suggested repair has been tried on the map: it does what the report says, and traps nothing that was fine.
6. If one reversed direction or one missing join would reconnect a pocket and trap nothing else, the report names it. The rules below say which joins count.
7. Two nearby pickup points are reported exactly when the shortest legal drive between them is huge.

## Other rules
- A junction where the level changes is never part of a suggested join. A road under a short bridge can pass close to its foot.
- Roads that cross or touch on different levels aren't joined anywhere on the stretch where they stay within `--gap` of each other, even if it's long and both are on one level for part of it. With a `--gap` as wide as a block, that stretch can take in all the streets that are connected to them.
- A gap is suggested once: between two junctions if they're within `--gap` and the level changes at neither, else from a junction to the side of a segment, else at a crossing. Only that join is tried, even where it would take away a dead end that cars need and the next kind wouldn't. Junctions that a segment already links aren't joined.
- A segment that a join cuts in two counts as freed only if both parts are.
- A segment is fine if either of its directions is in the main network, and a pickup point can be served from either side of a two-way street.
- The main network's size is its number of segments. In a tie, the one that comes first in the file wins. If no car can drive in a circuit, there's none, and every segment is trapped.
- A ban that a one-way street makes pointless is accepted, since that street may be the mistake.
- Distances are measured from a pickup point's place on its segment, and as seen from above, whatever the levels.
- Lengths and gaps are rounded down to the centimetre, each segment by itself.
- Pockets are listed in the order of the file, and detours with the longest first.
- A line ends with LF, CR LF or a bare CR.
- A map is refused at the first mistake that's found, looking at junctions, then segments, bans and pickup points. It's also refused if it has no segments, or none of a metre or more, as when its coordinates are degrees.
