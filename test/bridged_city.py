#!/usr/bin/env python3
"""Checks the built program, $PROGRAM, on a city with thousands of ramps that lead nowhere.

Each is a loose end beside a road that stops short, so it rules out every join that's within --reach
of that road. A join mustn't be compared with all of them. Each run should take a few seconds.
"""
from program import NO_REPAIR, repair_lines, report_of

SIDE = 200

lines, expected = [], []


def add_road(name, x, y, bends, start=None, level=0):
    """Adds a two-way road. Its bends are measured from the junction at (x, y)."""
    previous = start
    for number, (east, north) in enumerate(bends):
        part = f"{name}_{number}"
        lines.append(f"junction {part} {100 * x + east} {100 * y + north}")
        if previous:
            lines.append(f"segment {part} {previous} {part} two-way level {level}")
        previous = part


# Blocks of 100 m, with two-way streets.
for x in range(SIDE):
    for y in range(SIDE):
        lines.append(f"junction j{x}_{y} {100 * x} {100 * y}")
        if x + 1 < SIDE:
            lines.append(f"segment e{x}_{y} j{x}_{y} j{x + 1}_{y} two-way")
        if y + 1 < SIDE:
            lines.append(f"segment n{x}_{y} j{x}_{y} j{x}_{y + 1} two-way")

for x in range(0, SIDE - 1, 2):
    for y in range(2, SIDE - 1, 2):
        add_road(f"close{x}_{y}", x, y, [(50, 8), (50, 30)])
        add_road(f"ramp{x}_{y}", x, y, [(48, 9)], start=f"j{x}_{y}", level=1)
        expected.append(NO_REPAIR)

    # This road has no ramp beside it, so it's still joined.
    add_road(f"lane{x}", x, 0, [(50, 8), (50, 30)])
    place = f"e{x}_0 at ({100 * x + 50}, 0)"
    expected.append(f"repair: join lane{x}_1 at lane{x}_0 to {place}, 8 m away")

for options in [[], ["--reach", "300"]]:
    report = report_of(f"with {options}", ["-", *options], "\n".join(lines))
    assert repair_lines(report) == expected
