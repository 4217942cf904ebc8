#!/usr/bin/env python3
"""Checks the built program, $PROGRAM, on a city with thousands of ramps that lead nowhere.

Each is a loose end beside a road that stops short, so it rules out every join that's within --reach
of that road. A join mustn't be compared with all of them. Each run should take a few seconds.
"""
from program import NO_REPAIR, repair_lines, report_of
from street_map import StreetMap

SIDE = 200

city, expected = StreetMap(), []
city.add_grid(SIDE, SIDE)
for x in range(0, SIDE - 1, 2):
    for y in range(2, SIDE - 1, 2):
        city.add_road(f"close{x}_{y}", x, y, [(50, 8), (50, 30)])
        city.add_road(f"ramp{x}_{y}", x, y, [(48, 9)], start=f"j{x}_{y}", kind="two-way level 1")
        expected.append(NO_REPAIR)

    # This road has no ramp beside it, so it's still joined.
    city.add_road(f"lane{x}", x, 0, [(50, 8), (50, 30)])
    place = f"e{x}_0 at ({100 * x + 50}, 0)"
    expected.append(f"repair: join lane{x}_1 at lane{x}_0 to {place}, 8 m away")

for options in [[], ["--reach", "300"]]:
    report = report_of(f"with {options}", ["-", *options], city.text())
    assert repair_lines(report) == expected
