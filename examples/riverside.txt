Pocket 1: no way through
  segments: mill-1, mill-2, mill-3
  pickup point: clinic, on mill-2 (no entrance or exit)
  boundary at market: inside mill-1; outside high-1, high-2
  boundary at church: inside mill-3; outside high-2, high-3
  repair: reverse mill-2, to run from mill to forge

Pocket 2: no entrance or exit
  segments: orchard
  pickup point: care-home, on orchard (no entrance or exit)
  boundary: none, as it meets the main network nowhere
  repair: join orchard at orchard-top to high-3 at (600, 0), 1.5 m away

Pocket 3: no entrance or exit
  segments: flyover
  boundary: none, as it meets the main network nowhere
  no single reversed direction or missing join mends it

Detour 1: station to ferry
  120 m apart, but 2,080 m by road, and 160 m back
  route: quay, new-bridge, high-3, high-2, high-1
  boundary: the short way goes against one-way old-bridge-1
  repair: reverse old-bridge-1, to run from quay-west to west (the longer drive becomes 160 m)
  repair: reverse old-bridge-2, to run from quay-west to west (the longer drive becomes 160 m)

Checked 12 segments and 4 pickup points, and found 3 pockets and 1 detour.
