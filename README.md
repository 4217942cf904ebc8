# Street Map Trap Finder

Finds pickup points that cars can't reach or leave because of mistaken one-way streets, turn bans
and roads that almost join.

## Maps

A map is a text file with one thing on each line, in any order. `#` starts a comment.

    junction NAME X Y
    segment NAME FROM TO one-way|two-way [level N]
    ban SEGMENT onto SEGMENT at JUNCTION
    pickup NAME X Y on SEGMENT

- A name is one word. X and Y are metres on a flat grid such as UTM, up to 10,000,000 either side of
  0, and are rounded to the centimetre.
- A segment is a straight line between two junctions, so draw a bend as several. A one-way segment
  runs from FROM to TO. The level is 0 unless you give one, such as 1 for a bridge or -1 for a tunnel.
- Segments connect only where they name the same junction. Their levels may differ there, as at the
  foot of a bridge.
- A pickup point stands at the nearest place on its segment.

## What it finds

A car obeys one-way streets and banned turns, and turns round only at a dead end, where
`ban X onto X at J` can forbid that too. The *main network* is the largest set of segments that a
car can keep driving round. A segment is *trapped* if no trip from the main network and back can use
it, in either direction.

**Pockets.** Trapped segments that meet away from the main network make one pocket. It has no exit,
no entrance, neither, or *no way through*, which means that the cars that get in can't reach the way
out. The report lists its segments and pickup points, each junction where it meets the main network,
and the banned turns that touch it.

**Detours.** Two pickup points make a detour if they're within `--near` metres of each other, but the
shortest legal drive in either direction is over `--detour` metres. The report gives the route, and
the one-way streets and banned turns that close the short way. A trapped point is only listed in its
pocket.

**Repairs.** Each one is made on a copy of the map, which is then checked afresh. It's suggested only
if it works and traps nothing that was fine. If no single change frees a whole pocket, those that
free the most of it are listed as *partial repairs*. A detour's repair brings both drives within
`--detour`, and to half of the longer one or less. Repairs are tested one at a time, so make one and run
the check again.

A repair either reverses a one-way segment or makes a *missing join*: a short two-way link between
roads on the same level that cross, or come within `--gap` metres of each other.
