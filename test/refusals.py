#!/usr/bin/env python3
"""Plays with a storage that's really full, and with one that refuses only the best."""

from chromium import open_tab
from saves import LONGEST_PLAN, carry_on_after, figures_of, saved_count

FILL_STORAGE = """() => {
  localStorage.filler = ''
  for (let size = 1 << 23; size >= 1; size /= 2) {
    try { localStorage.filler += 'x'.repeat(size) } catch {}
  }
}"""

REFUSE_BEST = """() => {
  const set = Storage.prototype.setItem
  Storage.prototype.setItem = function (key, text) {
    if (key == 'best') throw new DOMException('Full', 'QuotaExceededError')
    set.call(this, key, text)
  }
}"""


def refuse_last_verdict(tab, figures):
    """Gives up the longest outing's last figure, which ends it with a best of 12%."""
    for refusal, unkept in [(FILL_STORAGE, "this outing"), (REFUSE_BEST, "your best")]:
        carry_on_after(tab, figures[:-1])
        tab.call(refusal)
        tab.click("I saw nothing")
        assert tab.texts("[role=alert]") == [f"This browser won't save, so {unkept} isn't being kept."]
        tab.wait_out_verdict_pause()
        tab.call("() => delete localStorage.filler")
        tab.click("See your results")
        tab.wait_for("Go in again")
        is_refused = refusal == REFUSE_BEST
        assert len(tab.texts("[role=alert]")) == is_refused and saved_count(tab) == 20
        assert tab.call("() => localStorage.best") == (None if is_refused else '{"least_share":12}')


with open_tab() as tab:
    tab.visit("/")
    refuse_last_verdict(tab, figures_of(tab, LONGEST_PLAN))
