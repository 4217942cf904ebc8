"""Runs and times the built program, $PROGRAM, for the scripts beside this file."""
import os
import re
import subprocess
import time

NO_REPAIR = "no single reversed direction or missing join mends it"


def report_of(label, arguments, map_text="", exit_code=1, time_limit=60):
    """Checks that a run ends with that exit code and no error, and returns what it printed."""
    print(label, end=": ", flush=True)
    started = time.time()
    result = subprocess.run(
        [os.environ["PROGRAM"], *arguments],
        input=map_text, capture_output=True, text=True, timeout=time_limit,
    )
    print(f"{time.time() - started:.1f} s.", *result.stdout.splitlines()[-1:])

    # A development build says that it skips slow checks, which isn't the program's own output.
    errors = re.sub(r"note: Testing a `require`.*\n", "", result.stderr)
    assert (result.returncode, errors) == (exit_code, ""), (result.returncode, result.stderr)
    return result.stdout


def repair_lines(report):
    """Returns the lines that name a repair, or say that there's none."""
    return re.findall(rf"^  (.*repair: .*|{NO_REPAIR})$", report, re.M)
