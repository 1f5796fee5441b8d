#!/usr/bin/env python3
"""Tries a real pen, finger, mouse and keyboard together on the built site."""

import itertools

from chromium import Finger, Keyboard, Mouse, Pen, Tab, drag, open_tab, stroke
from pixels import painted_cells


def undo_all(tab):
    """Returns how many steps that took."""
    tab.settle()
    steps = 0
    while not tab.is_disabled("Undo"):
        tab.click("Undo")
        steps += 1
    assert not painted_cells(tab)
    return steps


def brush(tab):
    tab.settle()
    return tab.call("() => document.querySelector('.brush')?.outerHTML")


def prepare(tab, tool, start):
    """Starts over with some paint to rub out or to spare, and the keyboard's brush at `start`."""
    undo_all(tab)
    tab.click("Brush")
    stroke(Mouse(tab), (30, 10), (30, 110), (130, 10))
    tab.click(tool)
    Mouse(tab).move(start)


def a_pen_takes_the_brush_from_a_palm(tab):
    palm = Finger(tab)
    drag(palm, (20, 100), (50, 100))
    assert (35, 100) in painted_cells(tab)
    stroke(Pen(tab), (120, 20), (150, 20))
    palm.move((80, 100))
    palm.lift()
    painted = painted_cells(tab)
    assert all(115 <= x <= 155 and 15 <= y <= 25 for x, y in painted), "the palm left paint"
    assert {(x, 20) for x in range(120, 151)} <= painted, "the pen didn't paint"
    assert undo_all(tab) == 1

    stroke(palm, (80, 100))
    assert (80, 100) in painted_cells(tab) and undo_all(tab) == 1


def a_menu_ends_the_mouses_stroke(tab):
    mouse = Mouse(tab)
    drag(mouse, (20, 20), (40, 20))
    mouse.open_menu()
    mouse.move((80, 20))
    painted = painted_cells(tab)
    assert (30, 20) in painted and (70, 20) not in painted, "the brush stuck"
    assert undo_all(tab) == 1

    stroke(mouse, (70, 20))
    assert (70, 20) in painted_cells(tab) and undo_all(tab) == 1


PATHS = [[(20, 100), (50, 100), (50, 70), (80, 70)], [(110, 20), (140, 20), (140, 50), (170, 50)]]


def two_hands_leave_one_stroke(tab, tool, kinds):
    """The first to land keeps the brush, unless it's a finger and a pen follows. Whichever lifts
    first, the painting, the brush and the steps to undo are as if the winner had been alone."""
    winner = 1 if kinds == (Finger, Pen) else 0
    prepare(tab, tool, PATHS[0][0])
    before = painted_cells(tab)
    stroke(kinds[winner](tab), *PATHS[winner])
    alone = painted_cells(tab)
    assert alone != before

    for order in [(0, 1), (1, 0)]:
        case = f"{tool}: {kinds[0].__name__} then {kinds[1].__name__}, lifting in the order {order}"
        prepare(tab, tool, PATHS[0][0])
        hands = [kind(tab) for kind in kinds]
        for i in [0, 1]:
            drag(hands[i], *PATHS[i][:3])
        for i in order:
            place = brush(tab)
            hands[i].move(PATHS[i][3])
            if kinds == (Finger, Pen) and i != winner:
                assert brush(tab) == place, f"{case}: the palm moved the brush"
            hands[i].lift()
        assert painted_cells(tab) == alone, case
        assert undo_all(tab) == 2, case


def only_the_mouse_is_let_go(tab, tool, kind, interrupt):
    """A menu or a loss of the window's focus is a release to the mouse, and nothing to the others."""
    case = f"{tool}: {kind.__name__} and {interrupt.__name__}"
    is_let_go = kind == Mouse and interrupt != Tab.move_focus
    prepare(tab, tool, PATHS[0][0])
    stroke(kind(tab), *PATHS[0][: 3 if is_let_go else 4])
    undisturbed = painted_cells(tab)

    tab.click("Undo")
    hand = kind(tab)
    drag(hand, *PATHS[0][:3])
    interrupt(tab)
    hand.move(PATHS[0][3])
    if is_let_go:
        assert painted_cells(tab) == undisturbed, case
    hand.lift()
    assert painted_cells(tab) == undisturbed and undo_all(tab) == 2, case


def a_pen_on_a_button_takes_back_the_palm_too(tab, label):
    prepare(tab, "Brush", PATHS[0][0])
    before = painted_cells(tab)
    palm = Finger(tab)
    drag(palm, *PATHS[0][:3])
    Pen(tab).tap(label)
    if label == "Reveal":
        assert sum(tab.verdict_counts()[:2]) == len(before), label
    else:
        palm.move(PATHS[0][3])
        assert painted_cells(tab) == before, label
    palm.lift()


def a_double_click_leaves_the_results_open(tab):
    """It starts at a verdict. The first click is elsewhere, so only the game can drop the second."""
    tab.wait_out_verdict_pause()
    tab.click("Finish here")
    Mouse(tab).tap("Go in again", click_count=2)
    tab.settle()
    assert tab.texts(".notes h3") == ["Stag, got away"], "the second click closed the results"

    Mouse(tab).tap("Go in again")
    tab.wait_for("Watch…")


with open_tab() as tab:
    tab.enter_forest()
    tab.wait_for("It has stopped.")
    a_pen_takes_the_brush_from_a_palm(tab)
    a_menu_ends_the_mouses_stroke(tab)
    for kinds in itertools.permutations([Keyboard, Mouse, Finger, Pen], 2):
        for tool in ["Brush", "Outline", "Eraser"] if set(kinds) == {Finger, Pen} else ["Brush"]:
            two_hands_leave_one_stroke(tab, tool, kinds)
    for interrupt in [Tab.press_menu_key, Tab.visit_other_tab, Tab.move_focus]:
        for tool in ["Brush", "Outline", "Eraser"]:
            only_the_mouse_is_let_go(tab, tool, Mouse, interrupt)
        for kind in [Finger, Pen]:
            only_the_mouse_is_let_go(tab, "Brush", kind, interrupt)
    for label in ["Eraser", "Reveal"]:
        a_pen_on_a_button_takes_back_the_palm_too(tab, label)
    a_double_click_leaves_the_results_open(tab)
