#!/usr/bin/env python3
"""Plants mistakes in a city-sized map, and checks that the built program, $PROGRAM, finds them all.

Then it makes the suggested repairs in the map's text, and checks that the map comes out clean.
Usage: city.py [JUNCTIONS ALONG A SIDE] [MISTAKES OF EACH KIND]
"""
import random
import re
import sys

from program import report_of

SIDE = int(sys.argv[1]) if len(sys.argv) > 1 else 225
MISTAKES = int(sys.argv[2]) if len(sys.argv) > 2 else 10

junctions, segments, other_lines = {}, {}, []


def build_grid():
    """Blocks of 100 m. Every third street is one-way, and every fifth junction has a pickup point."""
    for x in range(SIDE):
        for y in range(SIDE):
            here = f"j{x}_{y}"
            junctions[here] = (100 * x, 100 * y)
            for name, there, row in [(f"e{x}_{y}", (x + 1, y), y), (f"n{x}_{y}", (x, y + 1), x)]:
                if max(there) < SIDE:
                    ends = [here, "j%d_%d" % there][:: 1 if row % 2 else -1]
                    is_one_way = row % 3 == 1 and row < SIDE - 1
                    segments[name] = [*ends, "one-way" if is_one_way else "two-way"]
            if (x + y) % 5 == 0 and x + 1 < SIDE:
                other_lines.append(f"pickup p{x}_{y} {100 * x + 50} {100 * y} on e{x}_{y}")
            if x % 7 == 3 and y % 7 == 3 and max(x, y) + 1 < SIDE:
                other_lines.append(f"ban e{x - 1}_{y} onto n{x}_{y} at {here}")


def plant(kind, name, x, y):
    """Adds a mistake inside the block whose south-west corner is at (x, y)."""
    a, b = f"{name}a", f"{name}b"
    if kind == "reversed":
        junctions[a], junctions[b] = (100 * x + 30, 100 * y + 30), (100 * x + 70, 100 * y + 30)
        segments[f"{name}_in"] = [f"j{x}_{y}", a, "one-way"]
        segments[name] = [b, a, "one-way"]
        segments[f"{name}_out"] = [b, f"j{x + 1}_{y}", "one-way"]
    elif kind == "gap":
        junctions[a], junctions[b] = (100 * x + 50, 100 * y + 2), (100 * x + 50, 100 * y + 50)
        segments[name] = [a, b, "two-way"]
    else:
        junctions[a], junctions[b] = (100 * x + 50, 100 * y - 20), (100 * x + 50, 100 * y + 20)
        segments[name] = [a, b, "two-way level 1"]


def check(label, exit_code):
    """Returns the paragraph of each finding."""
    with open("city.map", "w") as out:
        out.writelines(f"junction {name} {x} {y}\n" for name, (x, y) in junctions.items())
        out.writelines(f"segment {name} {' '.join(rest)}\n" for name, rest in segments.items())
        out.writelines(f"{line}\n" for line in other_lines)
    return report_of(label, ["city.map"], exit_code=exit_code).split("\n\n")[:-1]


build_grid()
blocks = [(x, y) for x in range(2, SIDE - 2, 2) for y in range(2, SIDE - 2, 2)]
planted = []
for number, (x, y) in enumerate(random.Random(1).sample(blocks, 3 * MISTAKES)):
    kind = ["reversed", "gap", "bridge"][number % 3]
    plant(kind, f"{kind}{number}", x, y)
    planted.append((kind, f"{kind}{number}"))

findings = check("with mistakes", exit_code=1)
assert len(findings) == len(planted), findings
for (kind, name), finding in zip(planted, findings):
    repairs = re.findall(r"repair: (.*)", finding)
    if kind == "reversed":
        assert repairs == [f"reverse {name}, to run from {name}a to {name}b"], finding
        segments[name][:2] = [f"{name}a", f"{name}b"]
    elif kind == "gap":
        [repair] = repairs
        match = re.fullmatch(rf"join {name} at {name}a to (\S+) at \((\d+), (\d+)\), 2 m away", repair)
        street, cut = match[1], f"{name}_cut"
        junctions[cut] = (match[2], match[3])
        segments[f"{name}_link"] = [f"{name}a", cut, "two-way"]

        # The banned turns are at the east ends of these streets, so the east part keeps the name.
        west = min((0, 1), key=lambda end: junctions[segments[street][end]][0])
        segments[f"{name}_west"] = list(segments[street])
        segments[f"{name}_west"][1 - west] = segments[street][west] = cut
    else:
        assert f"segments: {name}\n" in finding and repairs == [], finding
        del segments[name]

assert check("repaired", exit_code=0) == []
