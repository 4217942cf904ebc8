#!/usr/bin/env python3
"""Checks the built program, $PROGRAM, on a city with roads that stop further short than --gap.

Every trial checks the whole map. So a pocket mustn't cost more than one, however many dead ends it
has and however many streets are within --reach. Each run should take a few seconds.
"""
from program import NO_REPAIR, repair_lines, report_of

SIDE = 225

lines, expected = [], []


def add_grid(prefix, rows, bottom):
    """Blocks of 100 m, with two-way streets."""
    for x in range(SIDE):
        for y in range(rows):
            here = f"{prefix}j{x}_{y}"
            lines.append(f"junction {here} {100 * x} {bottom + 100 * y}")
            if x + 1 < SIDE:
                lines.append(f"segment {prefix}e{x}_{y} {here} {prefix}j{x + 1}_{y} two-way")
            if y + 1 < rows:
                lines.append(f"segment {prefix}n{x}_{y} {here} {prefix}j{x}_{y + 1} two-way")


def add_road(name, x, y, ending):
    """Adds a road that stops 8 m short of the street that runs east from the junction at (x, y)."""
    lines.append(f"junction {name}a {100 * x + 50} {100 * y + 8}")
    lines.append(f"junction {name}b {100 * x + 50} {100 * y + 50}")
    lines.append(f"segment {name} {name}a {name}b {ending}")


add_grid("", 150, 0)
for number in range(30):
    x = 5 + 7 * number
    add_road(f"close{number}", x, 5, "two-way")
    place = f"e{x}_5 at ({100 * x + 50}, 500)"
    expected.append(f"repair: join close{number} at close{number}a to {place}, 8 m away")
    for y in range(10, 150, 10):
        add_road(f"lane{number}_{y}", x, y, "one-way")
        add_road(f"bridge{number}_{y}", x, y + 1, "two-way level 1")
        expected += [NO_REPAIR, NO_REPAIR]

# A suburb whose streets all stop 12 m short of the city. It has a second mistake, so no join frees
# all of it.
add_grid("s", 74, -7400)
for x in range(SIDE):
    lines.append(f"junction kerb{x} {100 * x} -12")
    lines.append(f"segment stub{x} sj{x}_73 kerb{x} two-way")
lines += ["junction yard -50 -7400", "segment drive sj0_0 yard one-way"]
total = 74 * (SIDE - 1) + 74 * SIDE + 1
expected.append(
    "partial repair: join e0_0/n0_0 at j0_0 to stub0 at kerb0, 12 m away"
    f" (frees {total - 1} of {total} segments)"
)

for options in [[], ["--reach", "2000"]]:
    report = report_of(f"with {options}", ["-", *options], "\n".join(lines))
    assert repair_lines(report) == expected
