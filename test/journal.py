#!/usr/bin/env python3
"""Tries the built site with the longest link, the largest journal, a storage that's really full,
and two tabs that act at once."""

import time

from chromium import Tab, open_tab
from saves import LONGEST_PLAN, carry_on_after, figures_of, load, outing, saved_count

# It polls by messages, since a timer runs late in a tab that isn't in front.
CLICK_AT = """(button, time) => {
  const { port1, port2 } = new MessageChannel()
  window.pressed = new Promise(done => {
    port1.onmessage = () => Date.now() < time ? port2.postMessage(0) : done(button.click())
    port2.postMessage(0)
  })
}"""

FILL_STORAGE = """() => {
  localStorage.filler = ''
  for (let size = 1 << 23; size >= 1; size /= 2) {
    try { localStorage.filler += 'x'.repeat(size) } catch {}
  }
}"""

REFUSE_BEST = """() => {
  const set = Storage.prototype.setItem
  Storage.prototype.setItem = function (key, text) {
    if (key == 'best') throw new DOMException('Full', 'QuotaExceededError')
    set.call(this, key, text)
  }
}"""


def try_longest_link(tab, figures):
    """Copies the link at the longest outing's last verdict, by the real clipboard, and opens it."""
    tab.send("Browser.grantPermissions", permissions=["clipboardReadWrite", "clipboardSanitizedWrite"])
    tab.wait_out_verdict_pause()
    tab.click("Copy a link to these figures")
    tab.wait_for("Link copied")
    link = tab.call("() => navigator.clipboard.readText()")
    assert len(link.removeprefix(f"{tab.site}/?forest=")) == 16 * len(figures), link
    start = time.monotonic()
    tab.visit(link.removeprefix(tab.site))
    print(f"The longest link has {len(link)} characters, and loads in {time.monotonic() - start:.1f} s.")
    tab.click("Enter the forest")
    tab.give_up_figure()
    assert tab.verdict_counts() == [0, 0, figures[0]["score"]["inside"]]
    tab.visit("/")


def try_largest_journal(tab, figures):
    loading = load(tab, {number: outing(figures, day=number) for number in range(1, 21)})
    assert tab.texts(".usual") == ["Your usual need is 8% or less."]
    start = time.monotonic()
    tab.click("Journal")
    print(f"The largest journal loads in {loading:.1f} s, and opens in {time.monotonic() - start:.1f} s.")
    assert tab.texts(".outings td:nth-child(3)") == ["18 of 20"] * 20
    assert "20 of 200" in tab.texts(".unseen-parts dd")
    tab.click("Results")
    assert len(tab.texts(".notes li")) == 20 and tab.texts(".threshold strong") == ["8%"]

    # There's still room for the outing that pushes the oldest out.
    for label in ["Back to the journal", "Back", "Enter the forest"]:
        tab.click(label)
    tab.give_up_figure()
    keys = tab.call("() => Object.keys(localStorage)")
    assert sorted(keys) == sorted(f"journal/{key}" for key in ["bookmark", *range(2, 22)]), keys
    assert tab.texts(".unkept") == []


def try_full_storage(tab, figures):
    """Gives up the longest outing's last figure, which ends it with a best of 12%."""
    for refusal, unkept in [(FILL_STORAGE, "this outing"), (REFUSE_BEST, "your best")]:
        carry_on_after(tab, figures[:-1])
        tab.call(refusal)
        tab.click("I saw nothing")
        assert tab.texts("[role=alert]") == [f"This browser won't save, so {unkept} isn't being kept."]
        tab.wait_out_verdict_pause()
        tab.call("() => delete localStorage.filler")
        tab.click("See your results")
        tab.wait_for("Go in again")
        is_refused = refusal == REFUSE_BEST
        assert len(tab.texts("[role=alert]")) == is_refused and saved_count(tab) == 20
        assert tab.call("() => localStorage.best") == (None if is_refused else '{"least_share":12}')


def click_at(tab, label, moment):
    tab.call(f"time => ({CLICK_AT})({tab.button(label)}, time)", moment)


def try_race(first, second, figures, lead_ms):
    """One tab gives up figure 2 just as the other carries the outing on."""
    first.send("Page.bringToFront")
    carry_on_after(first, figures[:1])
    second.send("Page.bringToFront")
    second.visit("/")
    second.wait_for("Carry on")
    moment = time.time() * 1000 + 200
    click_at(first, "I saw nothing", moment - lead_ms)
    click_at(second, "Carry on", moment)
    for tab in [first, second]:
        tab.call("() => window.pressed")

    # The tab that carried on has the outing, or neither does, and it has the miss if that was made.
    first.wait_for("in another tab")
    second.wait_until(
        """() => {
          const count = JSON.parse(localStorage['journal/1']).figures.length
          const shows = words => document.body.innerText.includes(words)
          return shows('in another tab') || shows(count == 1 ? 'It has stopped.' : 'You have 2 left.')
        }"""
    )
    first.send("Page.bringToFront")
    first.click("Carry on")
    second.wait_for("in another tab")
    count = saved_count(first)
    assert count in (1, 2) and count == saved_count(second)
    first.wait_for("It has stopped." if count == 1 else "You have 2 left.")
    second.leave_site()
    return count


with open_tab() as tab:
    tab.visit("/")
    figures = figures_of(tab, LONGEST_PLAN)
    try_longest_link(tab, figures)
    try_largest_journal(tab, figures)
    try_full_storage(tab, figures)
    other = Tab(tab.browser, tab.site)
    counts = [try_race(tab, other, figures, lead_ms) for lead_ms in [100, 20, 10, 5, 2, 0, -2, -5, -100]]
    print(f"After each race, the outing had {counts} figures.")
