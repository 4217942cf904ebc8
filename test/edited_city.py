#!/usr/bin/env python3
"""Makes 100 edits to a city of 100,000 segments, and checks the undos that $PROGRAM names.

The city has many old faults, which mustn't slow the comparison down. A river runs across it, so
that taking bridges away makes detours.
"""
import copy
import random
import re

from program import report_of

SIDE = 225
RIVER = 112  # It runs between this row and the next.


class City:
    """Blocks of 100 m, with two-way streets, and pickup points along both banks of the river."""

    def __init__(self):
        self.junctions, self.segments, self.other_lines = {}, {}, []
        for x in range(SIDE):
            for y in range(SIDE):
                here = f"j{x}_{y}"
                self.junctions[here] = (100 * x, 100 * y)
                if x + 1 < SIDE:
                    self.segments[f"e{x}_{y}"] = [here, f"j{x + 1}_{y}", "two-way"]
                if y + 1 < SIDE and (y != RIVER or x % 8 == 0):
                    self.segments[f"n{x}_{y}"] = [here, f"j{x}_{y + 1}", "two-way"]
                if x + 1 < SIDE and (y in (RIVER, RIVER + 1) or (x + y) % 5 == 0):
                    self.other_lines.append(f"pickup p{x}_{y} {100 * x + 50} {100 * y} on e{x}_{y}")

    def add_loop(self, name, x, y):
        """Adds a one-way street through the block whose south-west corner is at (x, y)."""
        a, b = f"{name}a", f"{name}b"
        self.junctions[a] = (100 * x + 30, 100 * y + 30)
        self.junctions[b] = (100 * x + 70, 100 * y + 30)
        self.segments[f"{name}_in"] = [f"j{x}_{y}", a, "one-way"]
        self.segments[name] = [a, b, "one-way"]
        self.segments[f"{name}_out"] = [b, f"j{x + 1}_{y}", "one-way"]

    def save(self, path):
        with open(path, "w") as out:
            out.writelines(f"junction {name} {x} {y}\n" for name, (x, y) in self.junctions.items())
            out.writelines(f"segment {name} {' '.join(rest)}\n" for name, rest in self.segments.items())
            out.writelines(f"{line}\n" for line in self.other_lines)


def compare(label, city, exit_code=1):
    """Returns the undos of each new finding by its title, and the last line."""
    city.save("city.map")
    report = report_of(label, ["city.map", "--before", "earlier.map"], exit_code=exit_code)
    new = [each for each in report.split("\n\n") if each.startswith(("Pocket", "Detour"))]
    undos = {each.split("\n")[0]: re.findall(r"undo: (.*)", each) for each in new}
    return undos, report.splitlines()[-1]


earlier = City()
blocks = [(x, y) for x in range(2, SIDE - 2, 2) for y in range(2, SIDE - 2, 2) if y != RIVER]
blocks = random.Random(1).sample(blocks, 1000)
for number, (x, y) in enumerate(blocks):
    earlier.add_loop(f"loop{number}", x, y)
    if number >= 100:
        earlier.segments[f"loop{number}"][:2] = [f"loop{number}b", f"loop{number}a"]
earlier.save("earlier.map")

undos, counts = compare("no edits", earlier, exit_code=0)
assert undos == {} and counts == "Since the earlier map: 0 new, 900 standing, 0 gone."

city, expected = copy.deepcopy(earlier), []
for number, (x, y) in enumerate(blocks[:80]):
    name = f"loop{number}"
    if number % 3 == 0:
        city.segments[name][:2] = [f"{name}b", f"{name}a"]
        expected.append([f"restore {name}"])
    elif number % 3 == 1:
        del city.segments[name], city.segments[f"{name}_out"], city.junctions[f"{name}b"]
        expected.append([f"restore {name}, {name}_out"])
    else:
        city.other_lines.append(f"ban {name} onto {name}_out at {name}b")
        expected.append([f"lift the ban {name} onto {name}_out at {name}b"])


def check_without(label, bridges):
    edited = copy.deepcopy(city)
    for x in bridges:
        del edited.segments[f"n{x}_{RIVER}"]

    undos, _ = compare(label, edited)
    assert [each for title, each in undos.items() if "Pocket" in title] == expected
    detours = {title: each for title, each in undos.items() if "Detour" in title}
    assert len(detours) > 300
    for title, named in detours.items():
        one, other = [100 * int(x) + 50 for x in re.findall(r"p(\d+)_", title)]
        near = [x for x in bridges if abs(100 * x - one) + 100 + abs(100 * x - other) <= 1500]
        assert named == [f"restore n{x}_{RIVER}" for x in near], (title, named)


check_without("100 edits, with detours of up to 4 km", [x for x in range(0, 200, 8) if x % 40])
check_without("100 edits, with detours of up to 17 km", range(32, 192, 8))

# A wrong export changes every street, and leaves no main network.
earlier, city = City(), City()
earlier.save("earlier.map")
for segment in city.segments.values():
    segment[2] = "one-way"
assert compare("every street one-way", city)[0] == {"Pocket 1: no entrance or exit": []}
