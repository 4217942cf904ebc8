#!/usr/bin/env python3
"""Checks that the built program, $PROGRAM, takes only seconds on a city that was exported wrongly.

Such a mistake is in every line of the map. So work that's done on the whole map for each street,
each gap or each pocket takes minutes here, though city.py wouldn't notice it.
"""
from program import report_of
from street_map import StreetMap

SIDE = 224


def streets(blocks):
    """Yields the name and the ends of each segment of a grid, cut every `blocks` blocks of 100 m."""
    for row in range(SIDE + 1):
        for start in range(0, SIDE, blocks):
            across, low, high = 100 * row, 100 * start, 100 * (start + blocks)
            yield f"e{row}_{start}", (low, across), (high, across)
            yield f"n{row}_{start}", (across, low), (across, high)


def export(direction, blocks, is_joined, addresses):
    city = StreetMap()
    for name, start, end in streets(blocks):
        ends = ["j%d_%d" % start, "j%d_%d" % end] if is_joined else [f"{name}a", f"{name}b"]
        city.junctions.update(zip(ends, [start, end]))
        city.segments[name] = [*ends, direction]
        for number in range(addresses):
            city.other_lines.append(f"pickup {name}_{number} {end[0]} {end[1]} on {name}")
    return city


def check(mistake, direction, blocks=1, is_joined=False, addresses=0):
    city = export(direction, blocks, is_joined, addresses)
    report = report_of(mistake, ["-"], city.text())

    # A two-way street that meets no other is a circuit, and the first one is the main network.
    trapped = len(city.segments) - (direction == "two-way")
    assert report.count("\n  segments: ") == (1 if is_joined else trapped)
    assert report.count("\n  pickup point: ") == addresses * trapped


check("no street meets another", "two-way")
check("no street meets another, and each has many addresses", "two-way", addresses=4)
check("long streets cross without meeting", "two-way", blocks=2)
check("every street runs east or north", "one-way", is_joined=True)
check("every street is one-way, and meets no other", "one-way")
check("long one-way streets cross without meeting", "one-way", blocks=2)
