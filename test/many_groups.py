#!/usr/bin/env python3
"""Divides and lists a million deals, each with its own owner, in a few times a plain run's time."""
from collections import Counter
from xml.etree import ElementTree

from million_deals import DEALS, run, table_and_time_limit, write_log

write_log("deals.csv")
table, limit = table_and_time_limit("deals.csv")
plain = table.split("\n\n")

sections = run("deals.csv", "--table", "--by", "owner", timeout=limit).split("\n\n")
assert sections[:4] + sections[6:] == plain
assert [len(block.splitlines()) - 2 for block in sections[4:6]] == [DEALS, DEALS // 5]

picture = ElementTree.fromstring(run("deals.csv", "--by", "owner", timeout=limit))
assert f"{DEALS - 8:,} others" in picture.itertext()

ends, last = Counter(), ("", "")
for line in run("deals.csv", "--deals", "--by", "owner", timeout=limit).splitlines()[1:]:
    deal, opened, period, outcome, stage, _, _, _, owner = line.split(",")
    assert last < (opened, deal) and owner == f"Owner {deal[1:]}", line
    last = (opened, deal)
    ends[period, stage, outcome] += 1

assert sum(ends.values()) == DEALS
for period, section in zip(["earlier", "later"], plain[1:3]):
    for stage, *_, lost, waiting, _, _ in map(str.split, section.splitlines()[2:4]):
        assert (ends[period, stage, "lost"], ends[period, stage, "waiting"]) == (int(lost), int(waiting))
