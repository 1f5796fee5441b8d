#!/usr/bin/env python3
"""Restarts the browser's graphics, which wipes every canvas, and checks that the pictures come back."""

import time

from chromium import Mouse, open_tab, stroke

# These put the canvases on a GPU that's made of software, and keep them there however often it crashes.
FLAGS = ["--use-angle=swiftshader", "--enable-gpu", "--ignore-gpu-blocklist", "--disable-gpu-process-crash-limit"]

WATCH_CANVASES = """() => {
  window.wiped = new Set(document.querySelectorAll('canvas'))
  for (const canvas of wiped) canvas.addEventListener('contextrestored', () => wiped.delete(canvas))
  return wiped.size > 0 && [...wiped].every(it => it.getBoundingClientRect().bottom <= innerHeight)
}"""

# Out of 255. A fresh GPU can round the soft edge of an outline or a button the other way.
TOLERANCE = 2

GREATEST_CHANGE = """async (...screenshots) => {
  const [before, after] = await Promise.all(screenshots.map(async text => {
    const picture = await createImageBitmap(new Blob([Uint8Array.from(atob(text), it => it.charCodeAt(0))]))
    const pen = new OffscreenCanvas(picture.width, picture.height).getContext('2d', { willReadFrequently: true })
    pen.drawImage(picture, 0, 0)
    return pen.getImageData(0, 0, picture.width, picture.height).data
  }))
  return before.reduce((most, value, i) => Math.max(most, Math.abs(value - after[i])), 0)
}"""


def screenshot(tab):
    """Reading a canvas's own pixels would move it off the GPU."""
    tab.settle()
    return tab.send("Page.captureScreenshot")["data"]


def comes_back(tab):
    # By now anything that fades in is there.
    time.sleep(1)
    before = screenshot(tab)
    assert tab.call(WATCH_CANVASES), "the canvases have to be in the window"
    tab.send("Browser.crashGpuProcess")
    tab.wait_until("() => wiped.size == 0")

    # A second look at the walk would show in one of these.
    for _ in range(3):
        time.sleep(0.5)
        after = screenshot(tab)
        if after != before and tab.call(GREATEST_CHANGE, before, after) > TOLERANCE:
            return False
    return True


def paint_stag(tab):
    tab.enter_forest()
    tab.wait_for("It has stopped.")
    stroke(Mouse(tab), (52, 58), (100, 58))


def visit_each_picture(tab):
    """Names each moment at which the page has a canvas, as it comes to it."""
    paint_stag(tab)
    tab.click("Reveal")
    counts = tab.verdict_counts()
    yield "at a verdict"

    paint_stag(tab)
    yield "while painting"
    tab.click("Reveal")
    assert tab.verdict_counts() == counts

    tab.visit("/")
    tab.click("Freeze it")
    tab.wait_for("standing still")
    yield "on a frozen first screen"

    tab.click("Enter the forest")
    for label in ["Next figure", "Finish here"]:
        tab.wait_for("It has stopped.")
        tab.click("I saw nothing")
        time.sleep(0.6)
        tab.click(label)
    yield "on the results"

    tab.click("Journal")
    tab.click("Results")
    yield "on a journal's results"


with open_tab(FLAGS) as tab:
    tab.resize(1000, 1300)
    blank = [moment for moment in visit_each_picture(tab) if not comes_back(tab)]
    assert not blank, f"the window isn't as it was {', '.join(blank)}"
