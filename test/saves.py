"""Makes saved outings for the scripts. In a plan, "+" is a find and "-" is a miss."""

import base64
import json
import time

from chromium import COLUMNS, ROWS
from pixels import missed_cells

# This has the most figures that an outing can.
LONGEST_PLAN = "+-+-" + "+" * 16


def outing(figures, day=14):
    return {"day": f"2027-02-{day:02}", "seed": 7, "figures": figures}


def load(tab, saved):
    """Opens the first screen with just this in the storage, and returns the seconds that took."""
    texts = {f"journal/{key}": json.dumps(value) for key, value in saved.items()}
    tab.call("texts => { localStorage.clear(); Object.assign(localStorage, texts) }", texts)
    tab.call("() => document.body.replaceChildren()")
    start = time.monotonic()
    tab.reload()
    tab.wait_for("Enter the forest")
    return time.monotonic() - start


def carry_on_after(tab, figures):
    """Comes back to the next figure, stopped."""
    bookmark = {"number": 1, "day": "2027-02-14", "seed": 7, "holder": ""}
    saved = {"bookmark": {**bookmark, "figures_met": len(figures) + 1}}
    load(tab, {**saved, 1: outing(figures)} if figures else saved)
    tab.click("Carry on")
    tab.wait_for("It has stopped.")


def saved_count(tab):
    """How many figures the outing of `carry_on_after` has in the storage."""
    return tab.call("() => JSON.parse(localStorage['journal/1']).figures.length")


def figures_of(tab, plan):
    """Learns each figure's shape by giving it up, and then saves it as exactly painted, or blank."""
    figures = []
    for mark in plan:
        carry_on_after(tab, figures)
        tab.click("I saw nothing")
        area = tab.verdict_counts()[2]
        cells = missed_cells(tab) if mark == "+" else set()
        bits = sum(1 << (row * COLUMNS + column) for column, row in cells)
        paint = base64.b64encode(bits.to_bytes(COLUMNS * ROWS // 8, "little")).decode()
        score = {"inside": len(cells), "outside": 0, "missed": area - len(cells)}
        figures.append({"paint": paint, "score": score})
    return figures
