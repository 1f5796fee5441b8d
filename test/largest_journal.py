#!/usr/bin/env python3
"""Opens a journal of 20 outings with 20 figures each, prints how long that takes, and adds to it."""

import time

from chromium import open_tab
from saves import LONGEST_PLAN, figures_of, load, outing

with open_tab() as tab:
    tab.visit("/")
    figures = figures_of(tab, LONGEST_PLAN)
    loading = load(tab, {number: outing(figures, day=number) for number in range(1, 21)})
    assert tab.texts(".usual") == ["Your usual need is 8% or less."]
    start = time.monotonic()
    tab.click("Journal")
    print(f"The largest journal loads in {loading:.1f} s, and opens in {time.monotonic() - start:.1f} s.")
    assert tab.texts(".outings td:nth-child(3)") == ["18 of 20"] * 20
    assert "20 of 200" in tab.texts(".unseen-parts dd")
    tab.click("Results")
    assert len(tab.texts(".notes li")) == 20 and tab.texts(".threshold strong") == ["8%"]

    # There's still room for the outing that pushes the oldest out.
    for label in ["Back to the journal", "Back", "Enter the forest"]:
        tab.click(label)
    tab.give_up_figure()
    keys = tab.call("() => Object.keys(localStorage)")
    assert sorted(keys) == sorted(f"journal/{key}" for key in ["bookmark", *range(2, 22)]), keys
    assert tab.texts(".unkept") == []
