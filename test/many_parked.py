#!/usr/bin/env python3
"""Passes over the parked rows of a million deals, in a few times a plain run's time."""
from million_deals import DEALS, run, table_and_time_limit, write_log

NEVER_OPENED = 200_000

write_log("plain.csv")
write_log("parked.csv", is_parked=True)
with open("parked.csv", "a") as parked:
    for at in range(NEVER_OPENED):
        parked.write(f"n{at},2026-01-05,Nurture,,\n")

table, limit = table_and_time_limit("plain.csv")

ignore = ["--ignore", "On Hold", "--ignore", "Nurture"]
assert run("parked.csv", "--table", *ignore, timeout=limit) == (
    f"{table}Not shown: {NEVER_OPENED:,} deals with only ignored rows.\n"
    f"Passed over by --ignore: {DEALS + NEVER_OPENED:,} rows.\n"
)

unopened = sorted(f"n{at},,,outside,,,,\n" for at in range(NEVER_OPENED))
assert run("parked.csv", "--deals", *ignore, timeout=limit) == run("plain.csv", "--deals") + "".join(unopened)
