# Reviews

## 2027-01-07, at abf58ed

### Bug: a bridge's approach is joined to the road below, if the gap is at the bridge's foot

The south approach ends exactly at the foot of the bridge, but names a junction of its own there:

    junction west -500 0
    junction east 500 0
    junction north 0 200
    junction foot-n 0 10
    junction foot-s 0 -10
    junction lane-top 0 -10
    junction farm 0 -200
    segment bypass west east two-way
    segment link west north two-way
    segment north-approach north foot-n two-way
    segment bridge foot-n foot-s two-way level 1
    segment south-approach lane-top farm two-way

**The right answer,** with the default options, is `no single reversed direction or missing join
mends it`, as `--reach 0` gives. The bridge is on another level, and the bypass passes under it.
NOTES.md's rule 4 says that a bridge's approach is never joined to the road that passes under it, and
README.md says so too, "however close it comes", and for far joins as well.

**The program prints** a join that runs along under the bridge:

    repair: join south-approach at lane-top to bypass at (0, 0), 10 m away

Once that's made, the map is called clean. So the real gap is hidden, and cars are sent through a
junction that doesn't exist. The same happens if the approach stops 1.5 m or 8 m short of the foot,
with a tunnel in place of the bridge, and with `--before`. With `foot-s` and `lane-top` both at
(0, -4), it happens with `--reach 0` too.

### Gaps for the owner to decide

README.md or NOTES.md allows each of these, but a user could be hurt by it.

1. **One distant flyover takes away a far join, at the default `--reach`.** This service road stops
   8 m short of the high street, 800 m from the flyover that it passes under. It's told that no join
   mends it, yet `--reach 10` names the 8 m join. Should looking further ever find less?

       junction west 0 0
       junction slip 900 0
       junction east 1000 0
       junction away 900 -300
       junction a 100 -8
       junction b 950 -20
       segment high-1 west slip two-way
       segment high-2 slip east two-way
       segment flyover slip away two-way level 1
       segment service a b two-way

2. **A map that was all traced to the kerb is now slow by default.** On a grid with closes that stop
   8 m short, about 100,000 segments in all, 10,000 closes took 31 s on four cores and 32,000 took
   78 s. With `--reach 0`, each took 0.2 s. Nothing is printed meanwhile.
3. **`--before` passes an edit that ruins a detour's short direction.** Two points were 2,080 m apart
   by road one way, and 160 m back over a one-way bridge. Deleting the bridge makes it 2,080 m both
   ways. That's `Standing detour 1` and exit 0, since only the longer drive is compared.
4. **`--before` passes a map that's cut short.** The first 12 lines of examples/riverside.map, checked
   against the whole file, give `0 new, 0 standing, 4 gone` and exit 0. Three of the four pickup points
   have vanished, and their findings read as if they'd been mended.
5. **A wide `--reach` takes a lot of memory.** A cut-off district of 32,000 segments with a flyover
   took 131 MB at `--reach 2000`, and 749 MB and 11 s at 4000. The option allows 20,000,000.

### What else was tried, and held

- 12,000 random split towns, against a separate model: what's trapped, each pocket's repairs made and
  checked again, and that only a pocket's "no single…" line differs from `--reach 0`. On the 8,000
  with one level, also which far join is named. Each town also had one edit checked with `--before`.
- 3,000 random grids with one-way streets and bans: which pairs are detours, their lengths, and the
  reversals that mend them.
- Odd numbers and option values, names in other scripts, the corners of the grid, and the largest
  `--gap`, `--near` and `--reach`.
- An empty file, a folder, a link, a map given twice over, the report piped back in, and a full disk.
