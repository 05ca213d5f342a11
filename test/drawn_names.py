#!/usr/bin/env python3
"""Opens the built program's pictures in Chromium, and checks where it draws the names."""
import csv
import html
import io
import itertools
import json
import os
import shutil
import subprocess
import sys
from pathlib import Path

PAGE_WIDTH = 1660

chromium = shutil.which("chromium")
if not chromium:
    Path(os.environ["SKIP_FILE"]).write_text("Chromium isn't installed")
    sys.exit()

# Gives each picture's texts, with the left and right edges of each character. A tooltip is laid
# out as one more text, at a y of 0.
MEASURE = """
for (const tooltip of document.querySelectorAll("title")) {
  const text = document.createElementNS(tooltip.namespaceURI, "text");
  text.textContent = tooltip.textContent;
  tooltip.ownerSVGElement.append(text);
}
const measured = [...document.querySelectorAll("svg")].map(picture =>
  [...picture.querySelectorAll("text")].map(text => {
    let at = 0;
    const edges = [...text.textContent].map(char => {
      const box = text.getExtentOfChar(at);
      at += char.length;
      return [box.x, box.x + box.width];
    });
    return {words: text.textContent, y: Number(text.getAttribute("y")), edges};
  }));
document.body.textContent = JSON.stringify(measured);
"""


def picture(first, second, groups):
    """Each group loses a deal at the first stage, so that's the step in the headline."""
    log = io.StringIO()
    rows = csv.writer(log)
    rows.writerow(["deal", "date", "stage", "amount", "team"])
    for day, stage in enumerate([first, second, "Won"], 1):
        rows.writerow(["won", f"2026-01-0{day}", stage, 100, groups[0]])
    for at, group in enumerate(groups):
        rows.writerows([[at, "2026-02-01", first, 100, group], [at, "2026-02-02", "Lost", "", ""]])

    command = [os.environ["PROGRAM"], "-", "--by", "team", "--as-of", "2026-03-31"]
    return subprocess.run(command, input=log.getvalue().encode(), stdout=subprocess.PIPE, check=True).stdout.decode()


def measure(pictures):
    page = Path("page.html").resolve()
    page.write_text(f'<meta charset="utf-8"><body>{"".join(pictures)}<script>{MEASURE}</script>', "utf-8")
    command = [chromium, "--headless", "--no-sandbox", "--user-data-dir=profile", "--dump-dom", page.as_uri()]
    dump = subprocess.run(command, capture_output=True, check=True, timeout=120).stdout.decode()
    return json.loads(html.unescape(dump.partition("<body>")[2].partition("</body>")[0]))


def assert_left_to_right(text, *parts):
    """Each of the parts is drawn wholly to the left of the next."""
    at, right = 0, float("-inf")
    for part in parts:
        at = text["words"].index(part, at)
        edges = text["edges"][at:at + len(part)]
        assert right <= min(edge[0] for edge in edges) + 0.5, f"{part} is out of place in {text['words']}"
        at, right = at + len(part), max(edge[1] for edge in edges)


# The earlier stage is at the arrow's tail, and no name changes places with the words beside it.
# Among these are Arabic digits, which have no letter but run right to left, Syriac, Thaana and Adlam.
names = ["ליד", "הצעה", "عرض سعر", "١", "۲", "ܫܠܡ", "ދިވެހި", "𞤀𞤣𞤤", "2. שלב", "שלב 3", "(עסקה)", "VIP לקוח",
         "חוזה B", "4", "Demo", "Сделка", "商談"]
steps = list(itertools.permutations(names, 2))
for (first, second), texts in zip(steps, measure(picture(*step, [step[1]]) for step in steps), strict=True):
    headline, title = [text for text in texts if "→" in text["words"]]
    assert_left_to_right(headline, "lost at", first, "→", second)
    assert_left_to_right(title, first, "→", second, ", by team")

    tooltips = [text for text in texts if text["y"] == 0]
    [bar] = [text for text in tooltips if text["words"].endswith(": 1 lost")]
    assert_left_to_right(bar, first, ": 1 lost")
    [group] = [text for text in tooltips if ", 1 Feb 2026: " in text["words"]]
    assert_left_to_right(group, second, ", 1 Feb 2026")


def left_of(text):
    return min(edge[0] for edge in text["edges"])


def right_of(text):
    return max(edge[1] for edge in text["edges"])


def assert_groups_are_clear(texts, count):
    [dates] = [text for text in texts if text["words"] == "Opened"]
    [notes] = [text for text in texts if text["words"].startswith("Conversion is")]
    names = [text for text in texts if dates["y"] < text["y"] < notes["y"] and left_of(text) < 100]
    assert len(names) == count, names
    for name in names:
        assert right_of(name) < left_of(dates), f"{name['words']} runs into the dates"


# A group's name stays clear of the dates beside it.
[texts] = measure([picture("Lead", "Demo", ["NORTH AMERICA COMMERCIAL AND GOVERNMENT WEST"])])
assert_groups_are_clear(texts, 1)

# So does any name, wherever it's drawn, even if it's all one wide letter. A control character is
# drawn as a wide sign.
blocks = [(0x21, 0x7E), (0xA1, 0x17F), (0x391, 0x3C9), (0x400, 0x45F), (0x5D0, 0x5EA), (0x2010, 0x2026)]
letters = [chr(code) for first, last in blocks for code in range(first, last + 1)]
letters += ["E\u0301", "\x01", "\u200f", "確", "Ｗ", "😀", "Խ", "س", "ض", "ط", "مبيعات ", "Mm W"]
long_names = [f"x{letter * 120}x" for letter in letters]
for texts in measure(picture(name, name + "2", [name]) for name in long_names):
    assert_groups_are_clear(texts, 1)
    [heading] = [text for text in texts if text["words"].startswith("Opened ") and "Jan" in text["words"]]
    [last_bar, _] = [text for text in texts if text["words"].endswith(" won") and text["y"] > 0]
    for text in texts:
        assert text["y"] == 0 or right_of(text) < PAGE_WIDTH, f"{text['words']} runs off the page"
        if heading["y"] < text["y"] < last_bar["y"] and left_of(text) < 100:
            assert right_of(text) < left_of(heading), f"{text['words']} runs into the figures"
