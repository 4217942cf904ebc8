#!/usr/bin/env python3
"""Checks the built program, $PROGRAM, on a city with 90 pockets that no preferred join mends.

Each has a gap by a junction, and so has fallbacks. Every trial checks the whole map, so this also
prints the time, which should be about a second.
"""
from program import NO_REPAIR, repair_lines, report_of

SIDE = 225

lines, expected = [], []


def build_grid():
    """Blocks of 100 m, with two-way streets."""
    for x in range(SIDE):
        for y in range(SIDE):
            lines.append(f"junction j{x}_{y} {100 * x} {100 * y}")
            if x + 1 < SIDE:
                lines.append(f"segment e{x}_{y} j{x}_{y} j{x + 1}_{y} two-way")
            if y + 1 < SIDE:
                lines.append(f"segment n{x}_{y} j{x}_{y} j{x}_{y + 1} two-way")


def add_close(name, x, y, bends):
    """Adds a close that can't be turned into. Its bends are measured from the junction at (x, y)."""
    previous = f"j{x}_{y}"
    for street in [f"e{x}_{y}", f"n{x}_{y}", f"e{x - 1}_{y}", f"n{x}_{y - 1}"]:
        lines.append(f"ban {street} onto {name}_0 at {previous}")
    for number, (east, north) in enumerate(bends):
        part = f"{name}_{number}"
        lines.append(f"junction {part} {100 * x + east} {100 * y + north}")
        lines.append(f"segment {part} {previous} {part} two-way")
        previous = part


build_grid()
for number in range(30):
    x = 5 + 7 * number

    # Every join would only cut the corner.
    add_close(f"corner{number}", x, 50, [(3, 2), (50, 50)])
    expected.append(NO_REPAIR)

    # So would the preferred one here, but the close goes on to cross the street.
    add_close(f"crossing{number}", x, 100, [(20, -15), (20, -2), (20, 60)])
    place = f"({100 * x + 20}, 10000)"
    expected.append(f"repair: join e{x}_100 at {place} to crossing{number}_2 at {place}, 0 m away")

    # This one-way street has a second mistake, as it leads nowhere.
    lines.append(f"junction start{number} {100 * x + 3} 15002")
    lines.append(f"junction end{number} {100 * x + 50} 15050")
    lines.append(f"segment lane{number} start{number} end{number} one-way")
    expected.append(NO_REPAIR)

report = report_of("awkward gaps", ["-"], "\n".join(lines))
assert repair_lines(report) == expected, report
