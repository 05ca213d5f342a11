#!/usr/bin/env python3
"""Draws a log of 200,000 deals with the built program, and checks the picture as XML."""
import os
import re
import subprocess
import sys
from pathlib import Path
from xml.etree import ElementTree

SVG = "{http://www.w3.org/2000/svg}"
DEALS = 200_000

sample_log = Path(__file__).resolve().parent.parent / "examples" / "sample_log.py"
with open("deals.csv", "w") as log:
    subprocess.run([sys.executable, sample_log, str(DEALS)], stdout=log, check=True)
subprocess.run([os.environ["PROGRAM"], "deals.csv", "-o", "funnel.svg"], check=True)

picture = ElementTree.parse("funnel.svg").getroot()
texts = [text.text for text in picture.iter(SVG + "text")]


def numbers(pattern):
    matches = [re.match(pattern, text) for text in texts]
    return [int(match[1].replace(",", "")) for match in matches if match]


# The sample's trouble was planted at Proposal.
assert texts[0] == "Most expected revenue was lost at Proposal → Negotiation", texts[0]

stages = ["Lead", "Qualified", "Demo", "Proposal", "Negotiation", "Won"]
assert [text for text in texts if text in stages] == stages

# Every deal is drawn as lost, waiting or won, or is counted as too young.
ended = numbers(r"([\d,]+) (lost|waiting|won)$") + numbers(r"Too young to compare: ([\d,]+)")
assert sum(ended) == DEALS, ended

for box in picture.iter(SVG + "rect"):
    if box.get("x"):
        left = float(box.get("x"))
        assert 0 <= left <= left + float(box.get("width")) <= float(picture.get("width"))
