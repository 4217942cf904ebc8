#!/usr/bin/env python3
"""Checks that the built program, $PROGRAM, takes only seconds on a city that was exported wrongly."""
import os
import subprocess
import time

SIDE = 225
TIME_LIMIT = 60

# Every street is one-way, and has junctions of its own, so that none meets another.
with open("city.map", "w") as out:
    for x in range(SIDE):
        for y in range(SIDE):
            for name, (to_x, to_y) in [(f"e{x}_{y}", (x + 1, y)), (f"n{x}_{y}", (x, y + 1))]:
                out.write(f"junction {name}a {100 * x} {100 * y}\n")
                out.write(f"junction {name}b {100 * to_x} {100 * to_y}\n")
                out.write(f"segment {name} {name}a {name}b one-way\n")

started = time.time()
command = [os.environ["PROGRAM"], "city.map"]
result = subprocess.run(command, capture_output=True, text=True, timeout=TIME_LIMIT)
assert result.returncode == 1 and "found 101,250 pockets" in result.stdout, result.stderr
print(f"{time.time() - started:.1f} s")
