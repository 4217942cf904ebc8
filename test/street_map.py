"""Builds the city-sized maps of the scripts beside this file."""
from pathlib import Path


class StreetMap:
    def __init__(self):
        self.junctions = {}  # name: (x, y)
        self.segments = {}  # name: [from, to, the rest of its line]
        self.other_lines = []

    def add_grid(self, columns, rows, prefix="", bottom=0):
        """Adds blocks of 100 m. From junction jX_Y, two-way street eX_Y runs east and nX_Y north."""
        for x, y in grid_points(columns, rows):
            here = f"{prefix}j{x}_{y}"
            self.junctions[here] = (100 * x, bottom + 100 * y)
            if x + 1 < columns:
                self.segments[f"{prefix}e{x}_{y}"] = [here, f"{prefix}j{x + 1}_{y}", "two-way"]
            if y + 1 < rows:
                self.segments[f"{prefix}n{x}_{y}"] = [here, f"{prefix}j{x}_{y + 1}", "two-way"]

    def add_road(self, name, x, y, bends, start=None, kind="two-way"):
        """Adds a road through bends that are measured from jX_Y, beginning at `start` if it's given.

        The junction at bend N is NAME_N, and so is the segment that leads to it.
        """
        previous = start
        for number, (east, north) in enumerate(bends):
            part = f"{name}_{number}"
            self.junctions[part] = (100 * x + east, 100 * y + north)
            if previous:
                self.segments[part] = [previous, part, kind]
            previous = part

    def add_loop(self, name, x, y):
        """Adds a one-way street through the block whose south-west corner is jX_Y."""
        a, b = f"{name}a", f"{name}b"
        self.junctions[a] = (100 * x + 30, 100 * y + 30)
        self.junctions[b] = (100 * x + 70, 100 * y + 30)
        self.segments[f"{name}_in"] = [f"j{x}_{y}", a, "one-way"]
        self.segments[name] = [a, b, "one-way"]
        self.segments[f"{name}_out"] = [b, f"j{x + 1}_{y}", "one-way"]

    def add_pickup(self, x, y):
        """Adds pickup point pX_Y, halfway along eX_Y."""
        self.other_lines.append(f"pickup p{x}_{y} {100 * x + 50} {100 * y} on e{x}_{y}")

    def reverse(self, name):
        start, end, kind = self.segments[name]
        self.segments[name] = [end, start, kind]

    def text(self):
        junctions = [f"junction {name} {x} {y}" for name, (x, y) in self.junctions.items()]
        segments = [f"segment {name} {' '.join(rest)}" for name, rest in self.segments.items()]
        return "\n".join(junctions + segments + self.other_lines)

    def save(self, path):
        Path(path).write_text(self.text())


def grid_points(columns, rows):
    return [(x, y) for x in range(columns) for y in range(rows)]
