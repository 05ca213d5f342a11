#!/usr/bin/env python3
"""Checks that a log with 100,000 stage names takes the built program little more than reading it."""
import os
import subprocess
import time

NAMES = 100_000

# The first 100 stages are in use by the end of January.
rows = [f"d{at},2026-{'01' if at < 100 else '03'}-02,S{at},\n" for at in range(NAMES)]
log = "deal,date,stage,amount\n" + "".join(rows)


def run(text, *options, timeout=None):
    command = [os.environ["PROGRAM"], "-", "--table", *options]
    return subprocess.run(command, input=text, capture_output=True, text=True, timeout=timeout)


# A mistake in the last row stops the run as soon as the log has been read.
start = time.monotonic()
assert f"line {NAMES + 2}:" in run(log + "oops\n").stderr
limit = 10 * (time.monotonic() - start) + 3

drawn = run(log, "--as-of", "2026-01-31", timeout=limit)
assert (drawn.returncode, drawn.stdout.count("→")) == (0, 100), drawn

refused = run(log, timeout=limit)
assert (refused.returncode, refused.stdout) == (1, ""), refused
assert f"{NAMES} open stages" in refused.stderr, refused
