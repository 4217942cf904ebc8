#!/usr/bin/env python3
"""Makes 100 edits to a city of 100,000 segments, and checks the undos that $PROGRAM names.

The city has many old faults, which mustn't slow the comparison down. A river runs across it, so
that taking bridges away makes detours.
"""
import copy
import random
import re

from program import report_of
from street_map import StreetMap, grid_points

SIDE = 225
RIVER = 112  # It runs between this row and the next.


def river_city():
    """Every eighth street crosses the river, and there are pickup points along both banks."""
    city = StreetMap()
    city.add_grid(SIDE, SIDE)
    for x, y in grid_points(SIDE, SIDE):
        if y == RIVER and x % 8 != 0:
            del city.segments[f"n{x}_{y}"]
        if x + 1 < SIDE and (y in (RIVER, RIVER + 1) or (x + y) % 5 == 0):
            city.add_pickup(x, y)
    return city


def compare(label, city, exit_code=1):
    """Returns the undos of each new finding by its title, and the last line."""
    city.save("city.map")
    report = report_of(label, ["city.map", "--before", "earlier.map"], exit_code=exit_code)
    new = [each for each in report.split("\n\n") if each.startswith(("Pocket", "Detour"))]
    undos = {each.split("\n")[0]: re.findall(r"undo: (.*)", each) for each in new}
    return undos, report.splitlines()[-1]


earlier = river_city()
blocks = [(x, y) for x in range(2, SIDE - 2, 2) for y in range(2, SIDE - 2, 2) if y != RIVER]
blocks = random.Random(1).sample(blocks, 1000)
for number, (x, y) in enumerate(blocks):
    earlier.add_loop(f"loop{number}", x, y)
    if number >= 100:
        earlier.reverse(f"loop{number}")
earlier.save("earlier.map")

undos, counts = compare("no edits", earlier, exit_code=0)
assert undos == {} and counts == "Since the earlier map: 0 new, 900 standing, 0 gone."

city, expected = copy.deepcopy(earlier), []
for number, (x, y) in enumerate(blocks[:80]):
    name = f"loop{number}"
    if number % 3 == 0:
        city.reverse(name)
        expected.append([f"restore {name}"])
    elif number % 3 == 1:
        del city.segments[name], city.segments[f"{name}_out"], city.junctions[f"{name}b"]
        expected.append([f"restore {name}, {name}_out"])
    else:
        city.other_lines.append(f"ban {name} onto {name}_out at {name}b")
        expected.append([f"lift the ban {name} onto {name}_out at {name}b"])


def check_without(label, bridges):
    edited = copy.deepcopy(city)
    for x in bridges:
        del edited.segments[f"n{x}_{RIVER}"]

    undos, _ = compare(label, edited)
    assert [each for title, each in undos.items() if "Pocket" in title] == expected
    detours = {title: each for title, each in undos.items() if "Detour" in title}
    assert len(detours) > 300
    for title, named in detours.items():
        one, other = [100 * int(x) + 50 for x in re.findall(r"p(\d+)_", title)]
        near = [x for x in bridges if abs(100 * x - one) + 100 + abs(100 * x - other) <= 1500]
        assert named == [f"restore n{x}_{RIVER}" for x in near], (title, named)


check_without("100 edits, with detours of up to 4 km", [x for x in range(0, 200, 8) if x % 40])
check_without("100 edits, with detours of up to 17 km", range(32, 192, 8))

# A wrong export changes every street, and leaves no main network.
earlier, city = river_city(), river_city()
earlier.save("earlier.map")
for segment in city.segments.values():
    segment[2] = "one-way"
assert compare("every street one-way", city)[0] == {"Pocket 1: no entrance or exit": []}
