#!/usr/bin/env python3
"""Plants mistakes in a city-sized map, and checks that the built program, $PROGRAM, finds them all.

Then it makes the suggested repairs in the map's text, and checks that the map comes out clean.
Usage: city.py [JUNCTIONS ALONG A SIDE] [MISTAKES OF EACH KIND]
"""
import random
import re
import sys

from program import report_of
from street_map import StreetMap, grid_points

SIDE = int(sys.argv[1]) if len(sys.argv) > 1 else 225
MISTAKES = int(sys.argv[2]) if len(sys.argv) > 2 else 10

city = StreetMap()


def build_streets():
    """Every third street is one-way, and every fifth junction has a pickup point."""
    city.add_grid(SIDE, SIDE)
    for x, y in grid_points(SIDE, SIDE):
        for name, row in [(f"e{x}_{y}", y), (f"n{x}_{y}", x)]:
            if name not in city.segments:
                continue
            if row % 2 == 0:
                city.reverse(name)
            if row % 3 == 1 and row < SIDE - 1:
                city.segments[name][2] = "one-way"
        if (x + y) % 5 == 0 and x + 1 < SIDE:
            city.add_pickup(x, y)
        if x % 7 == 3 and y % 7 == 3 and max(x, y) + 1 < SIDE:
            city.other_lines.append(f"ban e{x - 1}_{y} onto n{x}_{y} at j{x}_{y}")


def plant(kind, name, x, y):
    """Adds a mistake inside the block whose south-west corner is at (x, y)."""
    if kind == "reversed":
        city.add_loop(name, x, y)
        city.reverse(name)
    elif kind == "gap":
        city.add_road(name, x, y, [(50, 2), (50, 50)])
    else:
        city.add_road(name, x, y, [(50, -20), (50, 20)], kind="two-way level 1")


def check(label, exit_code):
    """Returns the paragraph of each finding."""
    city.save("city.map")
    return report_of(label, ["city.map"], exit_code=exit_code).split("\n\n")[:-1]


build_streets()
blocks = [(x, y) for x in range(2, SIDE - 2, 2) for y in range(2, SIDE - 2, 2)]
planted = []
for number, (x, y) in enumerate(random.Random(1).sample(blocks, 3 * MISTAKES)):
    kind = ["reversed", "gap", "bridge"][number % 3]
    plant(kind, f"{kind}{number}", x, y)
    planted.append((kind, f"{kind}{number}"))

findings = check("with mistakes", exit_code=1)
assert len(findings) == len(planted), findings
for (kind, name), finding in zip(planted, findings):
    repairs = re.findall(r"repair: (.*)", finding)
    if kind == "reversed":
        assert repairs == [f"reverse {name}, to run from {name}a to {name}b"], finding
        city.reverse(name)
    elif kind == "gap":
        [repair] = repairs
        match = re.fullmatch(rf"join {name}_1 at {name}_0 to (\S+) at \((\d+), (\d+)\), 2 m away", repair)
        street, cut = match[1], f"{name}_cut"
        city.junctions[cut] = (match[2], match[3])
        city.segments[f"{name}_link"] = [f"{name}_0", cut, "two-way"]

        # The banned turns are at the east ends of these streets, so the east part keeps the name.
        west = min((0, 1), key=lambda end: city.junctions[city.segments[street][end]][0])
        city.segments[f"{name}_west"] = list(city.segments[street])
        city.segments[f"{name}_west"][1 - west] = city.segments[street][west] = cut
    else:
        assert f"segments: {name}_1\n" in finding and repairs == [], finding
        del city.segments[f"{name}_1"]

assert check("repaired", exit_code=0) == []
