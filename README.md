# Street Map Trap Finder

This command checks a street map for pickup points that cars can't reach or leave, because of mistaken
one-way streets, turn bans and roads that almost join. It's for dispatchers who see absurd arrival
estimates after their map has been edited.

It reports *pockets*, which are streets that a car can't get into and out of, and *detours*, which are
nearby pickup points that are a long drive apart. For each, it names any single repair that it has
tried and found to work.

## Checking a map

From the top of this project, build the command and give it a map:

    stet build -o tmp/trapfinder
    tmp/trapfinder examples/riverside.map

That prints:

    Pocket 1: no way through
      segments: mill-1, mill-2, mill-3
      pickup point: clinic, on mill-2 (no entrance or exit)
      boundary at market: inside mill-1; outside high-1, high-2
      boundary at church: inside mill-3; outside high-2, high-3
      repair: reverse mill-2, to run from mill to forge

    Pocket 2: no entrance or exit
      segments: orchard
      pickup point: care-home, on orchard (no entrance or exit)
      boundary: none, as it meets the main network nowhere
      repair: join orchard at orchard-top to high-3 at (600, 0), 1.5 m away

    Pocket 3: no entrance or exit
      segments: flyover
      boundary: none, as it meets the main network nowhere
      no single reversed direction or missing join mends it

    Detour 1: station to ferry
      120 m apart, but 2,080 m by road, and 160 m back
      route: quay, new-bridge, high-3, high-2, high-1
      boundary: the short way goes against one-way old-bridge-1
      repair: reverse old-bridge-1, to run from quay-west to west (the longer drive becomes 160 m)
      repair: reverse old-bridge-2, to run from quay-west to west (the longer drive becomes 160 m)

    Checked 12 segments and 4 pickup points, and found 3 pockets and 1 detour.

Make one of the repairs in the map, and then run the check again.

## Checking an edit

After each edit, give the earlier map too. The report then shows what the edit broke and how to undo
it, and gives just a line to each fault that was there already.

    tmp/trapfinder examples/riverside-edited.map --before examples/riverside.map

That prints:

    Standing pocket 2: orchard
    Standing pocket 3: flyover
    Gone pocket: mill-1, mill-2, mill-3

    Pocket 1: no way through
      segments: high-1, high-3, quay, new-bridge, old-bridge-1, old-bridge-2
      pickup point: ferry, on high-1 (no way through)
      pickup point: station, on quay (no exit)
      boundary at market: inside high-1; outside high-2, mill-1
      boundary at church: inside high-3; outside high-2, mill-3
      banned turn: new-bridge onto high-3 at east
      repair: reverse old-bridge-1, to run from quay-west to west
      repair: reverse old-bridge-2, to run from quay-west to west
      newly trapped segments: high-1, high-3, quay, new-bridge, old-bridge-1, old-bridge-2
      newly trapped pickup points: ferry, station
      undo: lift the ban new-bridge onto high-3 at east

    Checked 12 segments and 4 pickup points, and found 3 pockets and 0 detours.
    Since the earlier map: 1 new, 2 standing, 1 gone.

Here one edit mended Mill Lane, but a new ban trapped much of the town, so that ban should be lifted.

## Options and exit codes

The command is `trapfinder MAP`, with any of these options. Give `-` as MAP or as EARLIER, but not
both, to read that map from standard input.

| Option | Default | Meaning |
|-|-|-|
| `--before EARLIER` | | Show what's new since an earlier map, and which edit to undo. |
| `--gap METRES` | 5 | Roads this close almost join. |
| `--reach METRES` | 25 | How far to look for a join if a pocket meets the main network nowhere. |
| `--near METRES` | 150 | Pickup points this close are nearby. |
| `--detour METRES` | 1500 | A longer drive between nearby points is a detour. |

It exits with 0 if the map is clean, and with 1 if it found something. With `--before`, it exits with 1
if anything is new, and else with 0, whatever is still wrong. It exits with 2 for a bad map or option,
and with 3 if the report couldn't be written. A closed pipe, as with `| head`, ends it with 141.

## Writing a map

A map is a text file with one thing on each line, in any order. `#` starts a comment.

    junction NAME X Y
    segment NAME FROM TO one-way|two-way [level N]
    ban SEGMENT onto SEGMENT at JUNCTION
    pickup NAME X Y on SEGMENT

- A name is one word. X and Y are metres on a flat grid such as UTM, up to 10,000,000 either side of
  0, and are rounded to the centimetre.
- A segment is a straight line between two junctions, so draw a bend as several. A one-way segment
  runs from FROM to TO. The level is 0 unless you give one, such as 1 for a bridge or -1 for a tunnel.
- Segments connect only where they name the same junction. Their levels may differ there, as at the
  foot of a bridge.
- A pickup point stands at the nearest place on its segment.

## What to watch for

- A road that stops well short of the others may get a *far join*, of up to `--reach` metres. One
  distant flyover can take that join away, even at the default `--reach`. A smaller `--reach` may
  find it.
- A far join can run over another pocket.
- The main network's size counts segments, so a finely traced close can outweigh a small town. The town
  is then reported as the pocket.
- A repair can cause a new detour between other points, which only the next run reports.
- A city can take from half a minute to two minutes if thousands of its roads stop short, it was
  imported twice, or its one-way streets point at random.

## What's proved

These rules are proved for every map, once it has been read. The proofs are about runs that finish, so
they don't rule out a crash, and they trust the claims of Stet's own libraries. They take the map, the
measurements on it and the options as given.

- *Turns.* A car is allowed every legal turn, and no other. It never goes against a one-way street,
  takes a banned turn or turns round away from a dead end.
- *Pockets.* Each trapped segment is in exactly one pocket, and no other segment is in any. "Trapped"
  and "main network" are defined under [How a map is checked](#how-a-map-is-checked), as are the limits
  on joins.
- *Boundaries.* A pocket has the right label for its entrances and exits. Its boundary is just the
  junctions where it meets a segment that's fine, with all the segments inside and outside at each.
- *A pocket's repairs.* Making one, and no other change, traps nothing that was fine, and frees just
  as many of that pocket's segments as it says.
- *Levels.* No suggested repair joins segments that are on different levels.
- *Bridges.* No suggested join breaks the limit on loose ends, or the one on ways that change level.
- *Corners.* No suggested join that's over 0 m long breaks the limits on cutting a corner.
- *Lengths.* A suggested join is within `--gap`, or within `--reach` if its pocket meets the main
  network nowhere.
- *Far joins.* None is added if `--reach` is no more than `--gap`, or to a pocket that meets the main
  network or has a repair already.
- *The report,* without `--before`. Each finding has one paragraph, with one line for each of its own
  repairs. A pocket's paragraph names all of its segments, and a repair that leaves any of them
  trapped isn't called a plain `repair`.
- *The exit code.* Apart from `--help`, it's 0 or 1 only after the report has been printed to its end.
  It's 0 only if nothing was found, or with `--before`, if nothing that was found is new.
- *What's new.* There's a new pocket exactly when some segment or pickup point is newly trapped, and a
  new pocket lists just what's newly trapped in it. If nothing is new, each detour that was found was
  one in EARLIER too, and each of its two drives is within `--detour`, or has grown by a tenth at most.
- *Lost pickup points.* If nothing is new, none is lost.
- *Undos.* Each named undo was tried on a copy of the map, where it trapped nothing that was fine. A
  pocket's undo freed all that's newly trapped in it.

The search for routes is checked on every run: each route is legal and as long as it says, or else the
program stops. Given that, these are proved too:

- A detour's route is a legal drive between its two pickup points, and is over `--detour`. A car can
  drive back in the length that it gives.
- The signs that a detour names are just those broken by one drive that's within `--detour`.
- A detour's repair traps nothing, and lets a car drive each way in no more than the length that it
  gives. That's within `--detour`, and at most half of the detour's route.
- On the copy for a detour's undo, either the points are no longer nearby, or a car can drive each way
  within `--detour`, or within a tenth more than their detour's drive that way in EARLIER.

## What's only tested

Reading the map, and where a pickup point stands on its segment, are tested by examples. The rest of
this list is also compared with a slow, plain model, on generated maps of up to 18 segments.

- *Measuring.* Tests check which gaps and crossings there are, where a join's ends lie and how long it
  is, and where two segments cross or touch. They also check how far apart two pickup points are, and
  how far each is from its segment.
- *Options.* Tests check that the options reach the checks, and that MAP and EARLIER aren't mixed up.
- *Pockets.* Tests check which trapped segments share a pocket, and which pickup points it lists.
- *Detours.* Tests check that a route is the shortest, and so which pairs are detours, that none is
  overlooked, and how long the drive back is. They check that a detour names signs whenever there's a
  short way.
- *Repairs.* Tests check that none is missed, and that the partial repairs are the best ones. They
  check that a gap's other joins are named only for a finding with no plain repair, and that one is a
  partial repair only as a far join.
- *Bridges and corners.* Tests check the rule on the stretch where roads stay close, and that no good
  join is dropped as a corner or for the limits beside a bridge.
- *Far joins.* Tests check that a pocket gets one if there is one, that it gets just one, and which.
  They check that `--reach` changes nothing else.
- *What's new.* Tests check that no standing detour is called new, that no point is wrongly called
  lost, what's gone, and a detour's earlier drives.
- *Undos.* Tests check which edits there are, that each copy has just that edit undone, and that no
  undo is left out. The model undoes each edit in the map's text, and reads that afresh.
- *The report.* Tests check all the rest of what it prints, and the whole report with `--before`. That
  includes the streets and places that a repair's line names.

The scripts in test/ run the built command on cities of up to about 100,000 segments. One plants
mistakes, makes the suggested repairs and checks that the map comes out clean. The others try wrong
exports, gaps beside junctions, roads that stop short, thousands of loose ends, and 100 edits at once.

To run all of these checks, use `stet prove --thorough` and then `stet test --thorough --scripts`.

## How a map is checked

This section and the next give the exact rules. NOTES.md has a few finer ones.

A car obeys one-way streets and banned turns, and turns round only at a dead end, where
`ban X onto X at J` can forbid that too. The *main network* is the largest set of segments that a
car can keep driving round. A segment is *trapped* if no trip from the main network and back can use
it, in either direction. If a car can't turn round anywhere on a ring road, its two directions are
separate circuits, and only one is the main network.

**Pockets.** Trapped segments that meet away from the main network make one pocket. It has no exit,
no entrance, neither, or *no way through*, which means that the cars that get in can't reach the way
out. The report lists its segments and pickup points, each junction where it meets the main network,
and the banned turns that touch it.

**Detours.** Two pickup points make a detour if they're within `--near` metres of each other, but the
shortest legal drive in either direction is over `--detour` metres. The report gives the route, and
the one-way streets and banned turns that close the short way. A trapped point is only listed in its
pocket.

**Repairs.** Each one is made on a copy of the map, which is then checked afresh. It's suggested only
if it works and traps nothing that was fine. If no single change frees a whole pocket, those that
free the most of it are listed as *partial repairs*. A detour's repair brings both drives within
`--detour`, and to half of the longer one or less. Repairs are tested one at a time, so make one and run
the check again.

**Missing joins.** A repair either reverses a one-way segment or makes a *missing join*: a short
two-way link between roads on the same level that cross, or come within `--gap` metres of each other.
Roads that cross or touch on different levels aren't joined on the stretch from there where they stay
within `--gap` of each other. A map can't always say what's a bridge's approach, so every join, even
one that's 0 m long, also has to keep two limits:
- A *loose end* is a dead end of a segment whose level isn't 0. No join is suggested if a loose end on
  another level is within `--gap` of either of its ends, or within the join's own length if that's
  more.
- Where segments on different levels cross or touch without sharing a junction, imagine that a car
  could change between them. No join is suggested if some way between its ends that changes at exactly
  one such place is 20 times `--gap` or less, which is 100 m by default. That way is measured as for
  corners, below.

Beyond those limits, an approach can still be joined to the road that passes under its bridge, as when
the bridge is long, or the approach stops well short of it. So check any join beside a bridge or a
tunnel by eye. The limits can also rule out a join that's really missing there.

Two places aren't joined if the roads already link them closely, since that would only cut a corner,
and perhaps get round a banned turn. The way between them is measured along the segments, on any
level, ignoring one-way signs and bans. These limits are a guess at what the map's author meant:

| The join | Isn't suggested if the way is at most | By default |
|-|-|-|
| has a dead end, which is a junction that just one segment names, at either end | 2 times `--gap` | 10 m |
| has no dead end | 20 times `--gap` | 100 m |

A join that's 0 m long, as where roads cross, is exempt.

A gap is usually suggested once: between two junctions if it can be, else from a junction to the side
of a segment, else at a crossing. If that leaves a finding with no plain `repair`, the gap's other
joins are tried too, and each one that frees the whole pocket or mends the detour is named.

A junction is joined to the side of a segment only where it's square to it. So a lane that begins
level with a dead end, or just past it, can only be joined to that dead end. If cars need to turn
there, no repair is named, though a slanting link to the street a metre further back would work.

**Roads that stop further short.** If a pocket meets the main network nowhere, and has no repair of
the kinds above, whole or partial, it may get a *far join* of up to `--reach` metres:

    repair: join orchard at orchard-top to high-3 at (600, 0), 8 m away

That runs from one of its dead ends to the nearest place on a segment that's fine. It's tried like any
other repair, and follows the same rules on levels and bridges. The stretch where two roads stay close
is measured by `--reach` for it, but the two limits are still set by `--gap`. Just one is named, of
those that keep the rules: the shortest that frees the whole pocket, or else, as a partial repair, the
shortest that frees some of it. In a tie, the dead end whose junction comes first in the file wins,
and then the segment that does. If `--reach` is no more than `--gap`, none is looked for.

Keep `--reach` below the width of a block. A wider one can rule out every join for a pocket that
passes over or under another road, and one of many kilometres can run out of memory if that pocket
is a whole district.

## How an edit is checked

Both maps are checked with the same options, and their parts are matched by name.

| Finding | Is *new* | Is *gone* |
|-|-|-|
| Pocket | if it holds a *newly trapped* segment or pickup point: one that EARLIER didn't have trapped | if none of its segments is trapped now |
| Detour | unless its two points made one in EARLIER, and neither direction's drive is both over `--detour` and more than a tenth longer than it was | if its points no longer make one, and neither is trapped now, or lost |

A finding that isn't new is *standing*. It keeps its number, but gets just one line, so run without
`--before` to see its repairs. A new detour also gives its points' longer drive in EARLIER, unless
either was missing or trapped. Each direction is compared with the same direction in EARLIER. If the
longer drive has grown by a tenth at most, and the detour is new all the same, it gives the shorter
drive in EARLIER too. A trapped point makes no detour, so its drives aren't compared.

**Lost pickup points.** A pickup point of EARLIER is *lost* if MAP lacks it, or if its coordinates are
more than 25 m further from its named segment than they were in EARLIER:

    Lost pickup point: clinic is missing
    Lost pickup point: ferry is 130 m from high-1

These lines come after the new findings, in EARLIER's order. Each counts as one new, and gets no undo.
A point is lost even if that was meant, so removing or renaming one on purpose exits with 1 too.

**Undos.** Two kinds of edit can be undone:
- *A changed street is restored.* A segment of EARLIER is *altered* if the map lacks it, or changes
  its junctions or the directions that cars may take. Altered segments are one street where they met
  at a junction that no third segment named. Restoring it puts back those segments, any of their
  junctions that the map lacks, and EARLIER's bans that name them. A ban that then doesn't fit is
  dropped, and pickup points stand at the nearest place again. It may put back a ramp or a bridge.
- *A new ban is lifted.*

Each is tried alone, on a copy of the map. It's named if it traps nothing that was fine, and frees
all that's newly trapped in the pocket, or leaves the detour standing or no detour at all.

Added segments, moved junctions and renamings aren't undone. A renamed segment counts as one that was
removed and another that was added, so it's newly trapped if it's trapped at all, and restoring it
puts the old one back beside it.

## How long it takes

A clean map of 100,000 segments takes about half a second. Each repair that's tried checks the whole
map again, so on four cores that map takes about 1 s with 90 pockets, and 15 s with 900. Each detour
is searched for by itself, and 10,000 of them along a river take about half a minute.

With `--before`, a map of that size with 100 edits takes about 4 s, however many pockets are
standing. Each undo that's tried checks the whole map again, so that grows with the number of edits
near a new finding. Long detours are slow to find: with 460 of up to 17 km, it takes 11 s.
