#!/usr/bin/env python3
"""Divides and lists a million deals, each with its own owner, in a few times a plain run's time."""
import os
import subprocess
import time
from collections import Counter
from xml.etree import ElementTree

DEALS = 1_000_000
ENDS = ["Won", "Lost", "Demo", "Lost", "Lead"]

with open("deals.csv", "w") as log:
    log.write("deal,date,stage,amount,owner\n")
    for at in range(DEALS):
        deal, month = at * 7919 % DEALS, 1 + at % 2  # The ids aren't in order.
        log.write(f"d{deal},2026-0{month}-01,Lead,{at % 997},Owner {deal}\n")
        log.write(f"d{deal},2026-0{month}-03,{ENDS[at % 5]},,\n")


def run(*options, timeout=None):
    terms = "--stages Lead,Demo --earlier 2026-01 --later 2026-02 --age 9 --as-of 2026-03-01"
    command = [os.environ["PROGRAM"], "deals.csv", *terms.split(), *options]
    return subprocess.run(command, stdout=subprocess.PIPE, text=True, timeout=timeout, check=True).stdout


start = time.monotonic()
plain = run("--table").split("\n\n")
limit = 15 * (time.monotonic() - start) + 10

sections = run("--table", "--by", "owner", timeout=limit).split("\n\n")
assert sections[:4] + sections[6:] == plain
assert [len(block.splitlines()) - 2 for block in sections[4:6]] == [DEALS, DEALS // 5]

picture = ElementTree.fromstring(run("--by", "owner", timeout=limit))
assert f"{DEALS - 8:,} others" in picture.itertext()

ends, last = Counter(), ("", "")
for line in run("--deals", "--by", "owner", timeout=limit).splitlines()[1:]:
    deal, opened, period, outcome, stage, _, _, _, owner = line.split(",")
    assert last < (opened, deal) and owner == f"Owner {deal[1:]}", line
    last = (opened, deal)
    ends[period, stage, outcome] += 1

assert sum(ends.values()) == DEALS
for period, section in zip(["earlier", "later"], plain[1:3]):
    for stage, *_, lost, waiting, _, _ in map(str.split, section.splitlines()[2:4]):
        assert (ends[period, stage, "lost"], ends[period, stage, "waiting"]) == (int(lost), int(waiting))
