#!/usr/bin/env python3
"""Has two real tabs act on one outing within milliseconds of each other."""

import time

from chromium import Tab, open_tab
from saves import carry_on_after, figures_of, saved_count

# It polls by messages, since a timer runs late in a tab that isn't in front.
CLICK_AT = """(button, time) => {
  const { port1, port2 } = new MessageChannel()
  window.pressed = new Promise(done => {
    port1.onmessage = () => Date.now() < time ? port2.postMessage(0) : done(button.click())
    port2.postMessage(0)
  })
}"""


def click_at(tab, label, moment):
    tab.call(f"time => ({CLICK_AT})({tab.button(label)}, time)", moment)


def try_race(first, second, figures, lead_ms):
    """One tab gives up figure 2 just as the other carries the outing on."""
    first.come_to_front()
    carry_on_after(first, figures)
    second.come_to_front()
    second.visit("/")
    second.wait_for("Carry on")
    moment = time.time() * 1000 + 200
    click_at(first, "I saw nothing", moment - lead_ms)
    click_at(second, "Carry on", moment)
    for tab in [first, second]:
        tab.call("() => window.pressed")

    # The tab that carried on has the outing, or neither does, and it has the miss if that was made.
    first.wait_for("in another tab")
    second.wait_until(
        """() => {
          const count = JSON.parse(localStorage['journal/1']).figures.length
          const shows = words => document.body.innerText.includes(words)
          return shows('in another tab') || shows(count == 1 ? 'It has stopped.' : 'You have 2 left.')
        }"""
    )
    first.come_to_front()
    first.click("Carry on")
    second.wait_for("in another tab")
    count = saved_count(first)
    assert count in (1, 2) and count == saved_count(second)
    first.wait_for("It has stopped." if count == 1 else "You have 2 left.")
    second.leave_site()
    return count


with open_tab() as tab:
    tab.visit("/")
    figures = figures_of(tab, "+")
    other = Tab(tab.browser, tab.site)
    counts = [try_race(tab, other, figures, lead_ms) for lead_ms in [100, 20, 10, 5, 2, 0, -2, -5, -100]]
    print(f"After each race, the outing had {counts} figures.")
