#!/usr/bin/env python3
"""Restarts the browser's graphics, which wipes every canvas, and checks that the pictures come back."""

import time

from chromium import Mouse, open_tab, stroke

# These put the canvases on a GPU that's made of software, and keep them there however often it crashes.
FLAGS = ["--use-angle=swiftshader", "--enable-gpu", "--ignore-gpu-blocklist", "--disable-gpu-process-crash-limit"]

WATCH_CANVASES = """() => {
  window.wiped = new Set(document.querySelectorAll('canvas'))
  for (const canvas of wiped) canvas.addEventListener('contextrestored', () => wiped.delete(canvas))
  return wiped.size
}"""


def screenshot(tab):
    """Reading a canvas's own pixels would move it off the GPU."""
    tab.settle()
    return tab.send("Page.captureScreenshot")["data"]


def check_restart(tab, moment):
    # By now anything that fades in is there.
    time.sleep(1)
    before = screenshot(tab)
    assert tab.call(WATCH_CANVASES) > 0
    tab.send("Browser.crashGpuProcess")
    tab.wait_until("() => wiped.size == 0")

    # A second look at the walk would show in one of these.
    for _ in range(3):
        time.sleep(0.5)
        assert screenshot(tab) == before, f"{moment}, the window isn't as it was"


def paint_stag(tab):
    tab.enter_forest()
    tab.wait_for("It has stopped.")
    stroke(Mouse(tab), (52, 58), (100, 58))


with open_tab(FLAGS) as tab:
    paint_stag(tab)
    tab.click("Reveal")
    counts = tab.verdict_counts()

    paint_stag(tab)
    check_restart(tab, "while painting")
    tab.click("Reveal")
    assert tab.verdict_counts() == counts
