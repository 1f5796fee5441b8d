#!/usr/bin/env python3
"""Checks that the window shows the flecks, the paint and the outline where they're scored.

The page tests hold the canvases' own pixels to the rules. This holds screenshots to the canvases,
so it sees whatever the styles do in between.
"""

import json
import math
import time

from chromium import COLUMNS, ROWS, Mouse, open_tab, stroke
from pixels import call_with_picture_tools, screenshot

# The game is played in the first of these. The others are a phone, upright and on its side.
WINDOWS = [(1280, 800), (390, 800), (844, 390)]

# How far a cell's pixels may be from the canvases' on average, out of 255. Resampling leaves up to 5.
TOLERANCE = 8

# A frame, and the canvases that have to fill it, from the bottom up.
CLEARING = (".clearing", ["#moss", "#marks"])
FIELD_NOTE = (".notes canvas", [".notes canvas"])

# The stroke along the stag's body, and the brush's radius.
BODY_ROW, BODY_FROM, BODY_TO, RADIUS = 58, 52, 100, 5

# While `isHeld`, frames go on but their clock stands still, and so does any walk.
HOLD_WALKS = """{
  const request = requestAnimationFrame
  let time = 0
  window.isHeld = true
  window.requestAnimationFrame = draw => request(now => draw(time = isHeld ? time : now))
}"""

# For each cell, gives the color at its middle in the screenshot, and its distance from the canvases.
READ_CELLS = """async (screenshot, frame, layers, columns, rows) => {
  const box = document.querySelector(frame).getBoundingClientRect()
  const [left, top, right, bottom] = [box.left, box.top, box.right, box.bottom].map(Math.round)
  const [width, height] = [right - left, bottom - top]
  const picture = await decode(screenshot)
  const shown = pixelsOf(width, height, pen => pen.drawImage(picture, -left, -top))
  const drawn = pixelsOf(width, height, pen => {
    pen.fillStyle = "#2c5232"  // A field note has this in place of flecks.
    pen.fillRect(0, 0, width, height)
    for (const layer of layers) pen.drawImage(document.querySelector(layer), 0, 0, width, height)
  })

  const isInRoundCorner = (x, y) => Math.min(x, width - 1 - x) < 14 && Math.min(y, height - 1 - y) < 14
  const sums = Array(columns * rows).fill(0), counts = [...sums]
  for (let y = 0; y < height; y++) for (let x = 0; x < width; x++) {
    if (isInRoundCorner(x, y)) continue
    const cell = Math.floor(y * rows / height) * columns + Math.floor(x * columns / width)
    const gap = channel => Math.abs(shown[4 * (y * width + x) + channel] - drawn[4 * (y * width + x) + channel])
    sums[cell] += Math.max(gap(0), gap(1), gap(2))
    counts[cell] += 1
  }

  return JSON.stringify(sums.map((sum, cell) => {
    const x = Math.floor((cell % columns + 0.5) * width / columns)
    const y = Math.floor((Math.floor(cell / columns) + 0.5) * height / rows)
    const at = 4 * (y * width + x)
    return [[...shown.subarray(at, at + 3)], sum / Math.max(counts[cell], 1)]
  }))
}"""


def read_cells(tab, picture):
    """Maps each (column, row) to its color in the window, and its distance from the canvases."""
    tab.settle()
    box = tab.box(f"document.querySelector({picture[0]!r})")
    assert box["width"] > 150 and abs(box["width"] * ROWS / COLUMNS - box["height"]) < 1, box
    cells = json.loads(call_with_picture_tools(tab, READ_CELLS, screenshot(tab), *picture, COLUMNS, ROWS))
    return {(i % COLUMNS, i // COLUMNS): cell for i, cell in enumerate(cells)}


def wrong_cells(tab, picture=CLEARING, brush=None):
    cells = read_cells(tab, picture)
    wrong = [cell for cell, (_, distance) in cells.items() if distance > TOLERANCE]
    return [cell for cell in wrong if not brush or math.dist(cell, brush) > RADIUS + 2]


def check_in_each_window(tab, moment, picture=CLEARING, brush=None):
    # By now anything that fades in has to be there.
    time.sleep(1)
    for window in reversed(WINDOWS):
        tab.resize(*window)
        tab.call("it => document.querySelector(it).scrollIntoView({block: 'nearest'})", picture[0])
        if brush:
            Mouse(tab).move(brush)
        wrong = wrong_cells(tab, picture, brush)
        assert not wrong, f"{moment}, in {window}, {len(wrong)} cells look wrong, such as {wrong[0]}"


def check_verdict_colors(tab):
    """Goes by the window alone: the paint is where the mouse went, and the colors are the score's."""
    colors = {cell: color for cell, (color, _) in read_cells(tab, CLEARING).items()}
    inside = {cell for cell, (red, green, blue) in colors.items() if red > 200 > blue and green > 160}
    outside = {cell for cell, (red, green, _) in colors.items() if red > 1.4 * green}
    missed = {cell for cell, (red, _, blue) in colors.items() if blue > 150 > red}
    assert [len(inside), len(outside), len(missed)] == tab.verdict_counts()
    assert len(inside | missed) == 2050 and len(inside) > 400 and outside

    # A cell that's exactly on the brush's rim may go either way.
    for x, y in colors:
        distance = math.dist((x, y), (min(max(x, BODY_FROM), BODY_TO), BODY_ROW))
        is_painted = (x, y) in inside or (x, y) in outside
        assert distance == RADIUS or is_painted == (distance < RADIUS), (x, y)


def check_that_it_would_catch(tab, rules, brush=None):
    """Shows that the comparison can fail, by adding each of these to the styles in turn."""
    restyle = """rule => {
      document.adoptedStyleSheets = [new CSSStyleSheet()]
      document.adoptedStyleSheets[0].replaceSync(rule)
    }"""
    for rule in rules:
        tab.call(restyle, rule)
        assert wrong_cells(tab, brush=brush), f"nothing noticed {rule}"
    tab.call(restyle, "")


MIRRORED_FLECKS = "#moss { transform: scaleX(-1); }"
HIDDEN_MARKS = "#marks { opacity: 0; }"
OTHER_RUINS = [
    "#moss { z-index: 1 }",
    "#moss { filter: blur(1px) }",
    "#marks { translate: 0 0.8% }",
    "#marks { opacity: 0.5 }",
    "body { scale: -1 1 }",
    ".clearing::after { content: ''; position: absolute; inset: 49%; background: black }",
]

with open_tab() as tab:
    tab.send("Page.enable")
    tab.send("Page.addScriptToEvaluateOnNewDocument", source=HOLD_WALKS)
    tab.enter_forest()
    check_in_each_window(tab, "while watching")
    tab.wait_for("Watch…")

    tab.call("() => isHeld = false")
    tab.wait_for("It has stopped.")
    stroke(Mouse(tab), (BODY_FROM, BODY_ROW), (BODY_TO, BODY_ROW))
    check_in_each_window(tab, "while painting", brush=(160, 30))
    check_that_it_would_catch(tab, [MIRRORED_FLECKS, HIDDEN_MARKS], brush=(160, 30))

    tab.click("Reveal")
    check_in_each_window(tab, "at the verdict")
    check_verdict_colors(tab)
    check_that_it_would_catch(tab, [MIRRORED_FLECKS, HIDDEN_MARKS, *OTHER_RUINS])

    tab.call("() => isHeld = true")
    tab.click("Watch it again")
    check_in_each_window(tab, "in a replay")

    tab.click("Finish here")
    check_in_each_window(tab, "in the results", FIELD_NOTE)
