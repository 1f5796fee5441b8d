#!/usr/bin/env python3
"""Plays with a storage that's really full, and with one that refuses only the best."""

from chromium import Mouse, Tab, open_tab, stroke
from pixels import missed_cells
from saves import LONGEST_PLAN, carry_on_after, figures_of, load, saved_count

NOTICES = ".notice, [role=alert]"

FILL_STORAGE = """() => {
  localStorage.filler = ''
  for (let size = 1 << 23; size >= 1; size /= 2) {
    try { localStorage.filler += 'x'.repeat(size) } catch {}
  }
}"""

REFUSE_BEST = """() => {
  const set = Storage.prototype.setItem
  window.allowBest = () => { Storage.prototype.setItem = set }
  Storage.prototype.setItem = function (key, text) {
    if (key == 'best') throw new DOMException('Full', 'QuotaExceededError')
    set.call(this, key, text)
  }
}"""


def refuse_last_verdict(tab, figures):
    """Gives up the longest outing's last figure, which ends it with a best of 12%."""
    for refusal, unkept in [(FILL_STORAGE, "this outing"), (REFUSE_BEST, "your best")]:
        carry_on_after(tab, figures[:-1])
        tab.call(refusal)
        tab.click("I saw nothing")
        assert tab.texts(NOTICES) == [f"This browser won't save, so {unkept} isn't being kept."]
        tab.wait_out_verdict_pause()
        tab.call("() => delete localStorage.filler")
        tab.click("See your results")
        tab.wait_for("Go in again")
        is_refused = refusal == REFUSE_BEST
        assert len(tab.texts(NOTICES)) == is_refused and saved_count(tab) == 20
        assert tab.call("() => localStorage.best") == (None if is_refused else '{"least_share":12}')


def scout_figures(tab, count):
    """Gives the cells of this tab's first figures, which another tab learns by giving them up."""
    seed = tab.call("() => JSON.parse(localStorage['journal/bookmark']).seed")
    scout, figures = Tab(tab.browser, tab.site), []
    scout.visit(f"/?forest={seed}")
    for label in ["Enter the forest"] + ["Next figure"] * (count - 1):
        scout.click(label)
        scout.give_up_figure()
        figures.append(missed_cells(scout))
        scout.wait_out_verdict_pause()
    scout.leave_site()
    tab.come_to_front()
    return figures


def find_figure(tab, cells):
    """Paints along the figure's cells in every sixth row, except where it's thinner than the brush."""
    tab.wait_for("It has stopped.")
    for x, y in sorted(cells):
        if y % 6 == 0 and (x - 1, y) not in cells:
            end = x
            while (end + 1, y) in cells:
                end += 1
            if end - x >= 6:
                stroke(Mouse(tab), (x + 3, y), (end - 3, y))
    tab.click("Reveal")
    tab.wait_for("You found the")
    tab.wait_out_verdict_pause()


def refuse_best_until_next_outing(tab):
    notice = "This browser won't save, so your best isn't being kept."
    load(tab, {})
    tab.call(REFUSE_BEST)
    tab.click("Enter the forest")
    first, second = scout_figures(tab, 2)
    find_figure(tab, first)
    tab.click("Next figure")
    find_figure(tab, second)
    assert tab.texts(NOTICES) == [notice]
    tab.click("Finish here")
    tab.wait_for("Go in again")
    assert tab.texts(NOTICES) == [notice]

    tab.call("allowBest")
    tab.click("Go in again")
    tab.wait_for("Watch…")
    assert tab.texts(NOTICES) == []
    tab.visit("/")
    assert tab.texts(".best") == ["Your best so far is 100% shared motion."]
    tab.click("Journal")
    assert tab.texts(".outings td:nth-child(3)") == ["2 of 2"]


with open_tab() as tab:
    tab.visit("/")
    refuse_last_verdict(tab, figures_of(tab, LONGEST_PLAN))
    refuse_best_until_next_outing(tab)
