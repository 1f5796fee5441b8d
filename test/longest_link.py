#!/usr/bin/env python3
"""Copies the link at the longest outing's last verdict, by the real clipboard, and opens it."""

import time

from chromium import open_tab
from saves import LONGEST_PLAN, figures_of

with open_tab() as tab:
    tab.visit("/")

    # This leaves the tab at the last figure's verdict.
    figures = figures_of(tab, LONGEST_PLAN)
    tab.send("Browser.grantPermissions", permissions=["clipboardReadWrite", "clipboardSanitizedWrite"])
    tab.wait_out_verdict_pause()
    tab.click("Copy a link to these figures")
    tab.wait_for("Link copied")
    link = tab.call("() => navigator.clipboard.readText()")
    assert len(link.removeprefix(f"{tab.site}/?forest=")) == 16 * len(figures), link

    start = time.monotonic()
    tab.visit(link.removeprefix(tab.site))
    print(f"The longest link has {len(link)} characters, and loads in {time.monotonic() - start:.1f} s.")
    tab.click("Enter the forest")
    tab.give_up_figure()
    assert tab.verdict_counts() == [0, 0, figures[0]["score"]["inside"]]
