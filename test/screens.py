#!/usr/bin/env python3
"""Measures each screen as it stands, in every window with each default font, and under the mouse.

It looks for text that overlaps or spills, buttons that are out of reach, and a clearing that's
hidden or has shrunk. What happens during play is for fonts.py and site/src/layout.tests.
"""

import itertools
import json
import pathlib
import re

from chromium import open_tab
from measures import LARGE_FONTS, USUAL_FONT, add_measures, set_font
from saves import carry_on_after, figures_of, load, outing

HERE = pathlib.Path(__file__).parent
SIZES = json.loads((HERE / "windows.json").read_text())

# The chosen tool is gold, like its paint, and the button that clears the journal is red.
GREEN_BUTTONS = "button:not(:disabled, [aria-pressed=true], .danger)"

NOT_GREEN = """selector => [...document.querySelectorAll(selector)].flatMap(button => {
  const pen = new OffscreenCanvas(1, 1).getContext('2d')
  for (const transition of button.getAnimations()) transition.finish()
  pen.fillStyle = getComputedStyle(button).backgroundColor
  pen.fillRect(0, 0, 1, 1)
  const [red, green, blue, alpha] = pen.getImageData(0, 0, 1, 1).data
  return alpha == 0 || green >= Math.max(red, blue) + 10 ? [] : [`${button.innerText} is ${pen.fillStyle}`]
})"""


def changes_in_styles(dimension):
    """The last width or height before each change in style.css, at the usual font."""
    changes = set()
    for kind, query in re.findall(r"@(media|container) ([^{]*)", (HERE.parent / "site/style.css").read_text()):
        for bound, number, unit in re.findall(rf"(min|max)-{dimension}: ([\d.]+)(\w+)", query):
            pixels = float(number) * (1 if unit == "px" else USUAL_FONT)

            # The only container is the top bar, which has a gutter of 2vw on each side.
            if kind == "container":
                pixels /= 0.96
            changes.add(int(pixels) - (bound == "min"))
    return changes


def check_sizes():
    """The sizes that are a pixel apart lie on both sides of each change, and of nothing else."""
    for dimension in ["width", "height"]:
        sizes, changes = SIZES[f"{dimension}s"], changes_in_styles(dimension)
        straddled = {size for size in sizes if size + 1 in sizes}
        assert straddled == changes, f"the styles change after a {dimension} of {sorted(changes)}"


def faults_in_each_window(tab, screen):
    faults = []
    for window in itertools.product(SIZES["widths"], SIZES["heights"]):
        tab.resize(*window)
        widths = {}
        for font in [USUAL_FONT, *LARGE_FONTS]:
            set_font(tab, font)
            found, widths[font] = tab.call("() => [faults(), clearingBox()?.width ?? 0]")
            if widths[font] < 0.75 * widths[USUAL_FONT]:
                found.append(f"the clearing shrinks from {widths[USUAL_FONT]} to {widths[font]}")
            faults += [f"{screen}, in {window} with a font of {font}: {fault}" for fault in found]
    return faults


def faults_under_mouse(tab, screen):
    tab.send("DOM.enable")
    tab.send("CSS.enable")
    root = tab.send("DOM.getDocument")["root"]["nodeId"]
    faults = []
    for states in [["hover"], ["hover", "active"], []]:
        for button in tab.send("DOM.querySelectorAll", nodeId=root, selector=GREEN_BUTTONS)["nodeIds"]:
            tab.send("CSS.forcePseudoState", nodeId=button, forcedPseudoClasses=states)
        faults += [f"{screen}, with {states}: {fault}" for fault in tab.call(NOT_GREEN, GREEN_BUTTONS)]
    return faults


def visit_each_screen(tab, figures):
    """Names each screen as it comes to it. A result of 100% is the widest."""
    load(tab, {})
    tab.click("Freeze it")
    tab.wait_for("standing still")
    yield "the first screen"
    carry_on_after(tab, figures)
    yield "painting"
    tab.click("I saw nothing")
    yield "a verdict"
    tab.wait_out_verdict_pause()
    tab.click("Finish here")
    tab.wait_for("Go in again")
    yield "the results"
    load(tab, {number: outing(figures) for number in [1, 2, 3]})
    tab.click("Enter the forest")
    tab.reload()
    tab.wait_for("Carry on")
    tab.click("Freeze it")
    tab.wait_for("standing still")
    yield "the offer to carry on"
    tab.click("Journal")
    yield "the journal"
    tab.click("Clear the journal")
    yield "the question before clearing"
    tab.click("Keep it")
    tab.click("Results")
    yield "a journal's results"


check_sizes()
with open_tab() as tab:
    add_measures(tab)
    tab.visit("/")
    faults = []
    for screen in visit_each_screen(tab, figures_of(tab, "++")):
        faults += faults_in_each_window(tab, screen) + faults_under_mouse(tab, screen)
    assert not faults, "\n".join([f"There are {len(faults)} faults.", *faults])
