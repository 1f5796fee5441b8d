#!/usr/bin/env python3
"""Tries a real pen, finger and mouse together on the built site."""

from chromium import COLUMNS, ROWS, Finger, Mouse, Pen, drag, open_tab, stroke

PAINTED_CELLS = """(columns, rows) => {
  const canvas = document.querySelector("#marks"), size = canvas.width / columns
  const { data } = canvas.getContext("2d").getImageData(0, 0, canvas.width, canvas.height)
  const cells = Array.from({ length: columns * rows }, (_, i) => [i % columns, Math.floor(i / columns)])
  return cells.filter(([x, y]) => data[4 * size * ((y + 0.5) * canvas.width + x + 0.5) + 3] > 0)
}"""


def painting(tab):
    return {tuple(cell) for cell in tab.call(PAINTED_CELLS, COLUMNS, ROWS)}


def undo_all(tab):
    """Returns how many steps that took."""
    steps = 0
    while not tab.is_disabled("Undo"):
        tab.click("Undo")
        steps += 1
    assert not painting(tab)
    return steps


def a_pen_takes_the_brush_from_a_palm(tab):
    palm = Finger(tab)
    drag(palm, (20, 100), (50, 100))
    assert (35, 100) in painting(tab)
    stroke(Pen(tab), (120, 20), (150, 20))
    palm.move((80, 100))
    palm.lift()
    painted = painting(tab)
    assert all(115 <= x <= 155 and 15 <= y <= 25 for x, y in painted), "the palm left paint"
    assert {(x, 20) for x in range(120, 151)} <= painted, "the pen didn't paint"
    assert undo_all(tab) == 1

    stroke(palm, (80, 100))
    assert (80, 100) in painting(tab) and undo_all(tab) == 1


with open_tab() as tab:
    tab.enter_forest()
    tab.wait_for("It has stopped.")
    a_pen_takes_the_brush_from_a_palm(tab)
