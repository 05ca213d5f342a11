#!/usr/bin/env python3
"""Passes over the parked rows of a million deals, in a few times a plain run's time."""
import os
import subprocess
import time

DEALS = 1_000_000
NEVER_OPENED = 200_000
ENDS = ["Won", "Lost", "Demo", "Lost", "Lead"]

with open("plain.csv", "w") as plain, open("parked.csv", "w") as parked:
    for log in plain, parked:
        log.write("deal,date,stage,amount\n")
    for at in range(DEALS):
        month = 1 + at % 2
        first, last = f"d{at},2026-0{month}-01,Lead,{at % 997}\n", f"d{at},2026-0{month}-03,{ENDS[at % 5]},\n"
        plain.write(first + last)
        parked.write(f"{first}d{at},2026-0{month}-02,On Hold,5\n{last}")
    for at in range(NEVER_OPENED):
        parked.write(f"n{at},2026-01-05,Nurture,\n")


def run(log, *options, timeout=None):
    terms = "--earlier 2026-01 --later 2026-02 --age 9 --as-of 2026-03-01 --stages Lead,Demo"
    command = [os.environ["PROGRAM"], log, *terms.split(), *options]
    return subprocess.run(command, stdout=subprocess.PIPE, text=True, timeout=timeout, check=True).stdout


start = time.monotonic()
table = run("plain.csv", "--table")
limit = 15 * (time.monotonic() - start) + 10

ignore = ["--ignore", "On Hold", "--ignore", "Nurture"]
assert run("parked.csv", "--table", *ignore, timeout=limit) == (
    f"{table}Not shown: {NEVER_OPENED:,} deals with only ignored rows.\n"
    f"Passed over by --ignore: {DEALS + NEVER_OPENED:,} rows.\n"
)

unopened = sorted(f"n{at},,,outside,,,,\n" for at in range(NEVER_OPENED))
assert run("parked.csv", "--deals", *ignore, timeout=limit) == run("plain.csv", "--deals") + "".join(unopened)
