#!/usr/bin/env python3
"""Checks the built program, $PROGRAM, on a city with roads that stop further short than --gap.

Every trial checks the whole map. So a pocket mustn't cost more than one, however many dead ends it
has and however many streets are within --reach. Each run should take a few seconds.
"""
from program import NO_REPAIR, repair_lines, report_of
from street_map import StreetMap

SIDE = 225

# A road with these bends stops 8 m short of the street that runs east from its junction.
STOPS_SHORT = [(50, 8), (50, 50)]

city, expected = StreetMap(), []
city.add_grid(SIDE, 150)
for number in range(30):
    x = 5 + 7 * number
    city.add_road(f"close{number}", x, 5, STOPS_SHORT)
    place = f"e{x}_5 at ({100 * x + 50}, 500)"
    expected.append(f"repair: join close{number}_1 at close{number}_0 to {place}, 8 m away")
    for y in range(10, 150, 10):
        city.add_road(f"lane{number}_{y}", x, y, STOPS_SHORT, kind="one-way")
        city.add_road(f"bridge{number}_{y}", x, y + 1, STOPS_SHORT, kind="two-way level 1")
        expected += [NO_REPAIR, NO_REPAIR]

# A suburb whose streets all stop 12 m short of the city. It has a second mistake, so no join frees
# all of it.
city.add_grid(SIDE, 74, prefix="s", bottom=-7400)
for x in range(SIDE):
    city.junctions[f"kerb{x}"] = (100 * x, -12)
    city.segments[f"stub{x}"] = [f"sj{x}_73", f"kerb{x}", "two-way"]
city.junctions["yard"] = (-50, -7400)
city.segments["drive"] = ["sj0_0", "yard", "one-way"]
total = 74 * (SIDE - 1) + 74 * SIDE + 1
expected.append(
    "partial repair: join e0_0/n0_0 at j0_0 to stub0 at kerb0, 12 m away"
    f" (frees {total - 1} of {total} segments)"
)

for options in [[], ["--reach", "2000"]]:
    report = report_of(f"with {options}", ["-", *options], city.text())
    assert repair_lines(report) == expected
