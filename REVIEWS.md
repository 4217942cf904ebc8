# Reviews

## 2027-01-07, at abf58ed

### Bug: a bridge's approach is joined to the road below, if the gap is at the bridge's foot

The south approach ends exactly at the foot of the bridge, but names a junction of its own there:

    junction west -500 0
    junction east 500 0
    junction north 0 200
    junction foot-n 0 10
    junction foot-s 0 -10
    junction lane-top 0 -10
    junction farm 0 -200
    segment bypass west east two-way
    segment link west north two-way
    segment north-approach north foot-n two-way
    segment bridge foot-n foot-s two-way level 1
    segment south-approach lane-top farm two-way

**The right answer,** with the default options, is `no single reversed direction or missing join
mends it`, as `--reach 0` gives. The bridge is on another level, and the bypass passes under it.
NOTES.md's rule 4 says that a bridge's approach is never joined to the road that passes under it, and
README.md says so too, "however close it comes", and for far joins as well.

**The program prints** a join that runs along under the bridge:

    repair: join south-approach at lane-top to bypass at (0, 0), 10 m away

Once that's made, the map is called clean. So the real gap is hidden, and cars are sent through a
junction that doesn't exist. The same happens if the approach stops 1.5 m or 8 m short of the foot,
with a tunnel in place of the bridge, and with `--before`. With `foot-s` and `lane-top` both at
(0, -4), it happens with `--reach 0` too.

### Gaps for the owner to decide

README.md or NOTES.md allows each of these, but a user could be hurt by it.

1. **One distant flyover takes away a far join, at the default `--reach`.** This service road stops
   8 m short of the high street, 800 m from the flyover that it passes under. It's told that no join
   mends it, yet `--reach 10` names the 8 m join. Should looking further ever find less?

       junction west 0 0
       junction slip 900 0
       junction east 1000 0
       junction away 900 -300
       junction a 100 -8
       junction b 950 -20
       segment high-1 west slip two-way
       segment high-2 slip east two-way
       segment flyover slip away two-way level 1
       segment service a b two-way

2. **A map that was all traced to the kerb is now slow by default.** On a grid with closes that stop
   8 m short, about 100,000 segments in all, 10,000 closes took 31 s on four cores and 32,000 took
   78 s. With `--reach 0`, each took 0.2 s. Nothing is printed meanwhile.
3. **`--before` passes an edit that ruins a detour's short direction.** Two points were 2,080 m apart
   by road one way, and 160 m back over a one-way bridge. Deleting the bridge makes it 2,080 m both
   ways. That's `Standing detour 1` and exit 0, since only the longer drive is compared.
4. **`--before` passes a map that's cut short.** The first 12 lines of examples/riverside.map, checked
   against the whole file, give `0 new, 0 standing, 4 gone` and exit 0. Three of the four pickup points
   have vanished, and their findings read as if they'd been mended.
5. **A wide `--reach` takes a lot of memory.** A cut-off district of 32,000 segments with a flyover
   took 131 MB at `--reach 2000`, and 749 MB and 11 s at 4000. The option allows 20,000,000.

### What else was tried, and held

- 12,000 random split towns, against a separate model: what's trapped, each pocket's repairs made and
  checked again, and that only a pocket's "no single…" line differs from `--reach 0`. On the 8,000
  with one level, also which far join is named. Each town also had one edit checked with `--before`.
- 3,000 random grids with one-way streets and bans: which pairs are detours, their lengths, and the
  reversals that mend them.
- Odd numbers and option values, names in other scripts, the corners of the grid, and the largest
  `--gap`, `--near` and `--reach`.
- An empty file, a folder, a link, a map given twice over, the report piped back in, and a full disk.

## 2027-01-07, a second review, at 977c798

### Bug: a road that bends after passing under a bridge is joined to the bridge's approach

Unlike in the bug above, the bridge is connected to both of its approaches. The lane passes under it,
and then turns to run along the foot of the embankment:

    junction town 0 400
    junction foot-n 0 10
    junction foot-s 0 -10
    junction farm 0 -200
    junction yard -300 0
    junction under 6 0
    junction bend 4 -20
    junction barn 60 -200
    segment north-approach town foot-n two-way
    segment bridge foot-n foot-s two-way level 1
    segment south-approach foot-s farm two-way
    segment lane-1 yard under two-way
    segment lane-2 under bend two-way
    segment lane-3 bend barn two-way

**The right answer,** with the default options, is `no single reversed direction or missing join
mends it`, which the program gives if `under` is at (5, 0). Neither road ends anywhere near the other.
NOTES.md's rule 4 says that a bridge's approach is never joined to the road that passes under it, and
README.md adds "however close it comes on the way". NOTES.md's later line, on the stretch where two
roads stay within `--gap`, doesn't cover this map. If the owner meant no more than that line, then
rule 4 and README.md promise too much.

**The program prints** a join 10 m from the bridge's foot:

    repair: join lane-2/lane-3 at bend to south-approach at (0, -20), 4 m away

Once that's made, the map is called clean. The same join is named with a tunnel in place of the bridge,
and as a detour's repair if a long road links `yard` to `town`. Far joins do it too: without `lane-3`,
and with `under` at (26, 0) and `bend` at (20, -20), the lane is joined to the approach 20 m away.

### Gaps for the owner to decide

README.md or NOTES.md allows each of these, but a user could be hurt by it. The first two start from
examples/riverside.map.

1. **A finely traced close can become the main network.** Draw Orchard Close as ten segments along the
   same line. The whole town is then a pocket, and the care home, which is really cut off, isn't
   mentioned. Adding `ban new-bridge onto high-3 at east` to that map passes `--before` with exit 0,
   though on the original it gives exit 1. Should size be measured in metres?
2. **A pickup point that names the wrong segment hides its finding.** Split `high-1` at (150, 0), and
   let the east part keep the name. The ferry silently moves 130 m, and `--before` says `Gone detour:
   station to ferry`, though no road has changed. Should a point that's far from its segment be flagged?
3. **A far join can run right over another pocket.** A close stops 8 m short of the high street, and
   also has a 1 m break 12 m further in. Its inner part gets a plain `repair`: a 21 m join to the high
   street, on top of the outer part. The break isn't mentioned.
4. **A repair can cause a huge detour, with no warning.** A banned turn makes cars turn round at a dead
   end, and a 1 km track begins 2 m beyond it. The suggested join takes the turning place away. Two
   points 50 m apart, which were no detour, are then 2,321 m apart by road.
5. **Two kinds of bad export are far slower than README.md's 15 s for 900 pockets.** Each map had about
   100,000 segments, and ran on four cores. A town imported twice under different names took 107 s,
   for one pocket with 25,600 repair lines. A grid whose segments were all one-way, in random
   directions, took 85 s for 727 pockets.

### What else was tried, and held

- About 40,000 pairs of random towns with `--before`, against a separate model. Each had up to six
  edits, including renamed, moved, split and rewired parts, and half had their lines shuffled. The exit
  code, the new and gone detours, and every finding's undos and their order all agreed.
- On those towns, some 20,000 printed repairs were made in the map and checked by the model, among them
  3,700 joins for detours. Each did what it said.
- A city of 100,000 segments with 50,000 pickup points, with 3,000 at one address, with a 10 km dual
  carriageway closed by one reversed segment, and with every segment renumbered or made one-way since
  EARLIER. None took over 5 s.
- Names with joiners, soft hyphens and no-break spaces, a Latin-1 comment, both maps through pipes,
  standard input given under two names, and a closed standard output.
