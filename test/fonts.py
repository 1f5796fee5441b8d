#!/usr/bin/env python3
"""Plays a figure to its results with a large default font, by the mouse, in a few windows.

It checks what screens.py can't see in a screen that stands still: that the clearing stays put when
the figure stops, and that a stroke lands where it's aimed.
"""

from chromium import Mouse, open_tab, stroke
from measures import LARGE_FONTS, USUAL_FONT, add_measures, set_font
from saves import carry_on_after, figures_of


def press(tab, label):
    """Scrolls just far enough to reach the button, and presses it with the mouse."""
    assert tab.call(f"() => scrollToButton({tab.button(label)})"), f"{label} is out of reach"
    tab.settle()
    Mouse(tab).tap(label)
    tab.settle()


def watch(tab, where):
    """Follows a walk to its stop, and returns the clearing's box."""
    tab.wait_for("Watch…")
    watched = tab.call("clearingBox")
    assert tab.call("showsClearing"), f"the walk can't be seen {where}"
    assert tab.call("overlapping", ".ladder *") == [], f"the levels run together {where}"

    tab.wait_for("It has stopped.")
    tab.settle()
    assert tab.call("clearingBox") == watched, f"the clearing moves {where}"
    return watched


def play_figure(tab, window, font):
    """Plays from the first screen to the results, and returns the clearing's width."""
    where = f"in {window} with a font of {font}"
    set_font(tab, font)
    tab.resize(*window)
    tab.visit("/?forest=7")
    press(tab, "Enter the forest")
    watched = watch(tab, where)
    stroke(Mouse(tab), (52, 58), (100, 58))
    press(tab, "Reveal")
    assert tab.verdict_counts()[0] > 400, f"the stroke misses the stag {where}"
    tab.wait_out_verdict_pause()
    press(tab, "Finish here")
    tab.wait_for("Go in again")
    return watched["width"]


def watch_second_level(tab):
    """Its prompt gains a line at the stop, which in this window could bring a scroll bar."""
    set_font(tab, 28)
    tab.resize(381, 1004)
    carry_on_after(tab, figures_of(tab, "++"))
    tab.click("I saw nothing")
    tab.wait_out_verdict_pause()
    press(tab, "Next figure")
    watch(tab, "at the second level")


with open_tab() as tab:
    add_measures(tab)
    for window in [(667, 375), (844, 390), (390, 844), (1280, 800)]:
        set_font(tab, USUAL_FONT)
        tab.resize(*window)
        tab.visit("/")
        usual = tab.call("clearingBox")["width"]
        large = [play_figure(tab, window, font) for font in LARGE_FONTS]
        assert min(large) >= 0.75 * usual, f"in {window}, the clearing shrinks from {usual} to {large}"
        assert window != (667, 375) or min(large) >= 237

    tab.visit("/")
    watch_second_level(tab)
