#!/usr/bin/env python3
"""Restarts the browser's graphics, which wipes every canvas, and checks that the pictures come back."""

import time

from chromium import Mouse, open_tab, stroke
from pixels import call_with_picture_tools, screenshot

# These put the canvases on a GPU that's made of software, and keep them there however often it crashes.
FLAGS = ["--use-angle=swiftshader", "--enable-gpu", "--ignore-gpu-blocklist", "--disable-gpu-process-crash-limit"]

WATCH_CANVASES = """() => {
  window.wiped = new Set(document.querySelectorAll('canvas'))
  for (const canvas of wiped) canvas.addEventListener('contextrestored', () => wiped.delete(canvas))
  return wiped.size > 0 && [...wiped].every(it => it.getBoundingClientRect().bottom <= innerHeight)
}"""

# Out of 255. A fresh GPU can round the soft edge of an outline or a button the other way.
TOLERANCE = 2

GREATEST_CHANGE = """async (...screenshots) => {
  const pictures = await Promise.all(screenshots.map(decode))
  const [before, after] = pictures.map(it => pixelsOf(it.width, it.height, pen => pen.drawImage(it, 0, 0)))
  return before.reduce((most, value, i) => Math.max(most, Math.abs(value - after[i])), 0)
}"""


def comes_back(tab):
    """Goes by screenshots, since reading a canvas's own pixels would move it off the GPU."""
    # By now anything that fades in is there.
    time.sleep(1)
    before = screenshot(tab)
    assert tab.call(WATCH_CANVASES), "the canvases have to be in the window"
    tab.send("Browser.crashGpuProcess")
    tab.wait_until("() => wiped.size == 0")

    # A second look at the walk would show in one of these.
    for _ in range(3):
        time.sleep(0.5)
        after = screenshot(tab)
        if after != before and call_with_picture_tools(tab, GREATEST_CHANGE, before, after) > TOLERANCE:
            return False
    return True


def paint_stag(tab):
    tab.enter_forest()
    tab.wait_for("It has stopped.")
    stroke(Mouse(tab), (52, 58), (100, 58))


def visit_each_picture(tab):
    """Names each moment at which the page has a canvas, as it comes to it."""
    paint_stag(tab)
    tab.click("Reveal")
    counts = tab.verdict_counts()
    yield "at a verdict"

    paint_stag(tab)
    yield "while painting"
    tab.click("Reveal")
    assert tab.verdict_counts() == counts

    tab.visit("/")
    tab.click("Freeze it")
    tab.wait_for("standing still")
    yield "on a frozen first screen"

    tab.click("Enter the forest")
    for label in ["Next figure", "Finish here"]:
        tab.give_up_figure()
        tab.wait_out_verdict_pause()
        tab.click(label)
    yield "on the results"

    tab.click("Journal")
    tab.click("Results")
    yield "on a journal's results"


with open_tab(FLAGS) as tab:
    tab.resize(1000, 1300)
    blank = [moment for moment in visit_each_picture(tab) if not comes_back(tab)]
    assert not blank, f"the window isn't as it was {', '.join(blank)}"
