#!/usr/bin/env python3
"""Checks the built program, $PROGRAM, on a city with 90 pockets that no preferred join mends.

Each has a gap by a junction, and so has fallbacks. Every trial checks the whole map, so this also
prints the time, which should be about a second.
"""
from program import NO_REPAIR, repair_lines, report_of
from street_map import StreetMap

SIDE = 225

city, expected = StreetMap(), []


def add_close(name, x, y, bends):
    """Adds a close that can't be turned into, from the junction at (x, y)."""
    city.add_road(name, x, y, bends, start=f"j{x}_{y}")
    for street in [f"e{x}_{y}", f"n{x}_{y}", f"e{x - 1}_{y}", f"n{x}_{y - 1}"]:
        city.other_lines.append(f"ban {street} onto {name}_0 at j{x}_{y}")


city.add_grid(SIDE, SIDE)
for number in range(30):
    x = 5 + 7 * number

    # Every join would only cut the corner.
    add_close(f"corner{number}", x, 50, [(3, 2), (50, 50)])
    expected.append(NO_REPAIR)

    # So would the preferred one here, but the close goes on to cross the street.
    add_close(f"crossing{number}", x, 100, [(20, -15), (20, -2), (20, 60)])
    place = f"({100 * x + 20}, 10000)"
    expected.append(f"repair: join e{x}_100 at {place} to crossing{number}_2 at {place}, 0 m away")

    # This one-way street has a second mistake, as it leads nowhere.
    city.add_road(f"lane{number}", x, 150, [(3, 2), (50, 50)], kind="one-way")
    expected.append(NO_REPAIR)

report = report_of("awkward gaps", ["-"], city.text())
assert repair_lines(report) == expected, report
