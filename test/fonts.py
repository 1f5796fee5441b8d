#!/usr/bin/env python3
"""Plays the built site with the browser's default font enlarged, which a page test can't do."""

import itertools
import time

from chromium import Mouse, open_tab, stroke
from saves import carry_on_after, figures_of, load, outing

USUAL_FONT, LARGE_FONTS = 16, [24, 32]

# These are on both sides of each size where the styles change.
WIDTHS = [320, 390, 560, 561, 667, 940, 941, 984, 1366]
HEIGHTS = [240, 375, 480, 481, 601, 761]

# Defines the functions that measure the page.
MEASURES = """{
  const all = selector => [...document.querySelectorAll(selector)]
  window.clearingBox = () => document.querySelector('#moss')?.getBoundingClientRect().toJSON()

  // Whether all of the clearing is in the window, with nothing over it.
  window.showsClearing = () => {
    const { left, top, width, height } = clearingBox(), steps = [0.05, 0.25, 0.5, 0.75, 0.95]
    const isBare = (x, y) => document.elementFromPoint(left + x * width, top + y * height)?.closest('.clearing')
    return left >= 0 && top >= 0 && left + width <= innerWidth && top + height <= innerHeight
      && steps.every(x => steps.every(y => isBare(x, y)))
  }

  // The texts that run into another. A line's box is taller than its letters.
  window.overlapping = selector => {
    const lines = all(selector).flatMap(it => [...it.childNodes]).flatMap(node => {
      if (node.nodeType != Node.TEXT_NODE || !node.data.trim()) return []
      const range = new Range()
      range.selectNode(node)
      return [...range.getClientRects()].filter(box => box.width > 0).map(({ left, right, top, height }) =>
        ({ node, left, right, top: top + 0.2 * height, bottom: top + 0.8 * height }))
    })
    const meet = (a, b) => a.left + 0.5 < b.right && b.left + 0.5 < a.right && a.top < b.bottom && b.top < a.bottom
    return lines.filter(a => lines.some(b => a.node != b.node && meet(a, b))).map(it => it.node.data)
  }

  window.scrollToButton = button => {
    for (let y = 0; y < document.documentElement.scrollHeight; y += 16) {
      scrollTo(0, y)
      const box = button.getBoundingClientRect()
      if (button.contains(document.elementFromPoint(box.x + box.width / 2, box.y + box.height / 2))) return true
    }
    return false
  }

  window.faults = () => {
    const scope = document.querySelector('dialog[open]') ? 'dialog' : '.app'
    const found = all(`${scope} button`).filter(it => !scrollToButton(it)).map(it => `${it.innerText} is out of reach`)
    for (const y of clearingBox() ? [0, 40, 1e5] : []) {
      scrollTo(0, y)
      if (!showsClearing()) found.push(`the clearing is hidden at a scroll of ${y}`)
    }

    // The main button may stick over the panel's text, until its own place is scrolled to.
    const stuck = all('.panel *').filter(it => getComputedStyle(it).position == 'sticky')
    for (const it of stuck) it.style.position = 'static'
    scrollTo(0, 0)
    found.push(...overlapping(`${scope} :not(.sr-only)`).map(text => `${text} runs into other text`))
    for (const it of stuck) it.style.position = ''

    const spilling = all('html, .bar, .panel, .box, dialog, button').filter(it => it.scrollWidth > it.clientWidth + 1)
    return [...found, ...spilling.map(it => `${it.localName}.${it.className} runs off its side`)]
  }
}"""


def set_font(tab, size):
    tab.send("Page.setFontSizes", fontSizes={"standard": size})


def press(tab, label):
    """Scrolls just far enough to reach the button, and presses it with the mouse."""
    assert tab.call(f"() => scrollToButton({tab.button(label)})"), f"{label} is out of reach"
    tab.settle()
    Mouse(tab).tap(label)
    tab.settle()


def play_figure(tab, window, font):
    """Plays from the first screen to the results, and returns the clearing's width."""
    where = f"in {window} with a font of {font}"
    set_font(tab, font)
    tab.resize(*window)
    tab.send("Page.navigate", url=f"{tab.site}/?forest=7")
    tab.wait_for("Enter the forest")
    press(tab, "Enter the forest")
    tab.wait_for("Watch…")
    watched = tab.call("clearingBox")
    assert tab.call("showsClearing"), f"the walk can't be seen {where}"
    assert tab.call("overlapping", ".ladder *") == [], f"the levels run together {where}"

    tab.wait_for("It has stopped.")
    tab.settle()
    assert tab.call("clearingBox") == watched, f"the clearing moves {where}"
    stroke(Mouse(tab), (52, 58), (100, 58))
    press(tab, "Reveal")
    assert tab.verdict_counts()[0] > 400, f"the stroke misses the stag {where}"
    time.sleep(0.6)
    press(tab, "Finish here")
    tab.wait_for("Go in again")
    return watched["width"]


def faults_in_each_window(tab, screen):
    faults = []
    for window in itertools.product(WIDTHS, HEIGHTS):
        tab.resize(*window)
        widths = {}
        for font in [USUAL_FONT, *LARGE_FONTS]:
            set_font(tab, font)
            found, widths[font] = tab.call("() => [faults(), clearingBox()?.width ?? 0]")
            if widths[font] < 0.75 * widths[USUAL_FONT]:
                found.append(f"the clearing shrinks from {widths[USUAL_FONT]} to {widths[font]}")
            faults += [f"{screen}, in {window} with a font of {font}: {fault}" for fault in found]
    return faults


def visit_each_screen(tab):
    """Names each screen as it comes to it. A result of 100% is the widest."""
    figures = figures_of(tab, "++")
    load(tab, {})
    tab.click("Freeze it")
    yield "the first screen"
    carry_on_after(tab, figures)
    yield "painting"
    tab.click("I saw nothing")
    yield "a verdict"
    tab.click("Finish here")
    tab.wait_for("Go in again")
    yield "the results"
    load(tab, {number: outing(figures) for number in [1, 2, 3]})
    tab.click("Enter the forest")
    tab.reload()
    tab.wait_for("Carry on")
    tab.click("Freeze it")
    yield "the offer to carry on"
    tab.click("Journal")
    yield "the journal"
    tab.click("Clear the journal")
    yield "the question before clearing"
    tab.click("Keep it")
    tab.click("Results")
    yield "a journal's results"


with open_tab() as tab:
    tab.send("Page.enable")
    tab.send("Page.addScriptToEvaluateOnNewDocument", source=MEASURES)
    tab.send("Page.navigate", url=tab.site)
    tab.wait_for("Enter the forest")
    faults = [fault for screen in visit_each_screen(tab) for fault in faults_in_each_window(tab, screen)]
    assert not faults, "\n".join([f"There are {len(faults)} faults.", *faults])

    for window in [(667, 375), (844, 390), (390, 844), (1280, 800)]:
        usual, *large = [play_figure(tab, window, font) for font in [USUAL_FONT, *LARGE_FONTS]]
        assert min(large) >= 0.75 * usual, f"in {window}, the clearing shrinks from {usual} to {large}"
        assert window != (667, 375) or min(large) >= 237
