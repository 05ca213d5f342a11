#!/usr/bin/env python3
"""Prints a made-up stage-change log: sample_log.py [DEALS]

Deals open from January to the end of August 2026, where the log stops. A deal has one owner
until Demo, and another from there. From April on, more of Dana's and Omar's are lost at Proposal,
and more deals come in late as referrals.
"""
import random
import sys
from datetime import date, timedelta

# Each stage's name, chance of advancing, and usual length in days.
STAGES = [("Lead", 0.72, 7), ("Qualified", 0.76, 10), ("Demo", 0.74, 14),
          ("Proposal", 0.76, 19), ("Negotiation", 0.78, 17)]
DEMO, PROPOSAL, WON = 2, 3, len(STAGES)
OPENERS, CLOSERS = ["Ann", "Bob", "Cy"], ["Dana", "Lee", "Omar", "Priya"]
START, CHANGE, END = date(2026, 1, 1), date(2026, 4, 1), date(2026, 8, 31)


def history(rng):
    """Yields one deal's rows, as (day, stage name, owner)."""
    day = START + timedelta(rng.randint(0, (END - START).days))
    is_recent = day >= CHANGE
    opener, closer = rng.choice(OPENERS), rng.choice(CLOSERS)
    is_troubled = is_recent and closer in ("Dana", "Omar")
    stage = rng.choice([1, 2, 2, 3]) if rng.random() < (0.22 if is_recent else 0.12) else 0
    while stage < WON:
        name, chance, length = STAGES[stage]
        yield day, name, opener if stage < DEMO else closer
        if rng.random() < 0.04:  # It goes quiet for good.
            return
        day += timedelta(round(rng.gammavariate(2, length / 2)))
        if stage > 0 and rng.random() < 0.06:
            stage -= 1
        elif rng.random() < (0.25 if is_troubled and stage == PROPOSAL else chance):
            stage = min(stage + (2 if rng.random() < 0.12 else 1), WON)
        else:
            yield day, "Lost", ""
            if rng.random() > 0.08:
                return
            day += timedelta(rng.randint(5, 40))
    yield day, "Won", ""


rng = random.Random(2026)
rows = []
for deal in range(int(sys.argv[1]) if len(sys.argv) > 1 else 800):
    amount = int(round(rng.lognormvariate(9.6, 0.6), -2))
    rows += [(day, f"D{deal + 1},{day},{name},{amount},{owner}")
             for day, name, owner in history(rng) if day <= END]

rows.sort(key=lambda row: row[0])
print("deal,date,stage,amount,owner")
print("\n".join(line for _, line in rows))
