Standing pocket 2: orchard
Standing pocket 3: flyover
Gone pocket: mill-1, mill-2, mill-3

Pocket 1: no way through
  segments: high-1, high-3, quay, new-bridge, old-bridge-1, old-bridge-2
  pickup point: ferry, on high-1 (no way through)
  pickup point: station, on quay (no exit)
  boundary at market: inside high-1; outside high-2, mill-1
  boundary at church: inside high-3; outside high-2, mill-3
  banned turn: new-bridge onto high-3 at east
  repair: reverse old-bridge-1, to run from quay-west to west
  repair: reverse old-bridge-2, to run from quay-west to west
  newly trapped segments: high-1, high-3, quay, new-bridge, old-bridge-1, old-bridge-2
  newly trapped pickup points: ferry, station
  undo: lift the ban new-bridge onto high-3 at east

Checked 12 segments and 4 pickup points, and found 3 pockets and 0 detours.
Since the earlier map: 1 new, 2 standing, 1 gone.
