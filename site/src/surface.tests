import test_tabs { BrowserTab, css }
import ./grid { Cell }
import ./helpers {
  cell, drag_through, enter_forest, is_painted, pixel_of, point_at_cell, wait_for_stop,
}

with test_tabs

test "the keyboard alone can paint and reveal" {
  tab = enter_forest()
  wait_for_stop(tab)
  tab.press("enter")
  expect tab.is_visible("It has stopped.")

  for _ in 0..10 { tab.press("up") }
  tab.key_down("space")
  for _ in 0..10 { tab.press("right") }
  tab.key_up("space")
  for _ in 0..10 { tab.press("down") }
  expect is_painted(tab, cell(96, 34)) and is_painted(tab, cell(126, 34))
  expect not is_painted(tab, cell(96, 64)) and not is_painted(tab, cell(126, 64))

  tab.press("enter")
  expect tab.is_focused("Next figure")
}

test "a key that's let go elsewhere doesn't leave the brush down" {
  tab = enter_forest()
  wait_for_stop(tab)
  tab.key_down("space")
  tab.focus("Size")
  tab.key_up("space")
  tab.focus(css("#surface"))
  for _ in 0..10 { tab.press("down") }
  expect is_painted(tab, cell(96, 64)) and not is_painted(tab, cell(96, 90))
}

test "a second finger neither paints nor ends the first one's stroke" {
  tab = enter_forest()
  wait_for_stop(tab)
  (start, end, palm) =
    (pixel_of(tab, cell(20, 20)), pixel_of(tab, cell(80, 20)), pixel_of(tab, cell(50, 90)))
  tab.finger_down(css("#surface"), start.0, start.1)
  tab.finger_down(css("#surface"), palm.0, palm.1, finger: 2)
  tab.finger_move(css("#surface"), palm.0 + 9.0, palm.1, finger: 2)
  tab.finger_up(finger: 2)
  tab.finger_move(css("#surface"), end.0, end.1)
  tab.finger_up()
  expect is_painted(tab, cell(50, 20)) and is_painted(tab, cell(80, 20))
  expect not is_painted(tab, cell(50, 90)) and not is_painted(tab, cell(35, 55))
}

test "revealing in the middle of an outline fills it first" {
  tab = enter_forest()
  wait_for_stop(tab)
  tab.press("o")
  point_at_cell(tab, cell(4, 4))
  tab.pointer_down()
  for corner in [cell(24, 4), cell(24, 24), cell(4, 24)] { point_at_cell(tab, corner) }
  tab.press("enter")
  tab.pointer_up()

  // The loop holds 20 by 20 cells, and its line adds at most a cell all round.
  outside = tab.texts(css(".cells .outside dd"))[0].to_int() else 0
  expect 400 <= outside <= 23 * 23
}

fn touch_through(tab: BrowserTab, path: [Cell]) {
  for i, target in path {
    (x, y) = pixel_of(tab, target)
    if i == 0 {
      tab.finger_down(css("#surface"), x, y)
    } else {
      tab.finger_move(css("#surface"), x, y)
    }
  }
}

test "a touch that the browser cancels leaves no trace, and the next one paints" {
  tool = each("Brush", "Outline", "Eraser")
  tab = enter_forest()
  wait_for_stop(tab)
  drag_through(tab, [cell(20, 20)])
  tab.click(tool)
  touch_through(tab, [cell(20, 20), cell(80, 20), cell(80, 80)])
  expect is_painted(tab, cell(if tool == "Eraser" { 20 } else { 50 }, 20)) == (tool != "Eraser")
  tab.cancel_touch()
  expect is_painted(tab, cell(20, 20))
  expect not is_painted(tab, cell(50, 20)) and not is_painted(tab, cell(65, 35))

  // The mouse isn't kept waiting for the finger, and there's no canceled stroke to undo.
  point_at_cell(tab, cell(120, 60))
  tab.pointer_down()
  tab.pointer_up()
  expect is_painted(tab, cell(120, 60)) == (tool != "Eraser")
  if tool != "Eraser" { tab.click("Undo") }
  tab.click("Undo")
  expect tab.is_visible("I saw nothing") and tab.is_disabled("Undo")
}

test "a palm's canceled touch doesn't take back the mouse's stroke" {
  tab = enter_forest()
  wait_for_stop(tab)
  point_at_cell(tab, cell(20, 20))
  tab.pointer_down()
  point_at_cell(tab, cell(50, 20))
  touch_through(tab, [cell(50, 90)])
  tab.cancel_touch()
  point_at_cell(tab, cell(80, 20))
  tab.pointer_up()
  expect is_painted(tab, cell(35, 20)) and is_painted(tab, cell(70, 20))
  expect not is_painted(tab, cell(50, 90))
}

test "a mouse that slips off the clearing doesn't move the keyboard's stroke" {
  tab = enter_forest()
  wait_for_stop(tab)
  point_at_cell(tab, cell(20, 20))
  tab.key_down("space")
  tab.hover("Reveal")
  tab.press("right")
  tab.key_up("space")
  expect not is_painted(tab, cell(60, 42)) and is_painted(tab, cell(26, 20))
}

type Hand = keyboard | mouse | finger

// Starts a stroke at this cell. The mouse puts the keyboard's brush there.
fn start_stroke(tab: BrowserTab, hand: Hand, start: Cell) {
  point_at_cell(tab, start)
  match hand {
    :keyboard => tab.key_down("space")
    :mouse => tab.pointer_down()
    :finger => touch_through(tab, [start])
  }
}

// Takes the stroke 12 cells to the right of its start, and ends it.
fn finish_stroke(tab: BrowserTab, hand: Hand, start: Cell) {
  match hand {
    :keyboard => {
      for _ in 0..4 { tab.press("right") }
      tab.key_up("space")
    }
    :mouse => {
      point_at_cell(tab, start + 12)
      tab.pointer_up()
    }
    :finger => {
      (x, y) = pixel_of(tab, start + 12)
      tab.finger_move(css("#surface"), x, y)
      tab.finger_up()
    }
  }
}

// Presses, moves, lets go and leaves, which is all that a hand can do to the clearing.
fn meddle(tab: BrowserTab, hand: Hand) {
  match hand {
    :keyboard => for key in ["space", "down", "left"] { tab.press(key) }
    :mouse => {
      drag_through(tab, [cell(150, 100), cell(170, 100)])
      tab.hover("Reveal")
    }
    :finger => {
      touch_through(tab, [cell(150, 100), cell(170, 100)])
      tab.finger_up()
    }
  }
}

test "whichever hand is making a stroke, nothing that another does changes it" {
  set_time_limit(2m)
  hand = each(Hand.all)
  tab = enter_forest()
  wait_for_stop(tab)
  start_stroke(tab, hand, cell(20, 20))
  for other in Hand.all {
    if other != hand { meddle(tab, other) }
  }

  expect tab.count(css(".brush")) == 1
  finish_stroke(tab, hand, cell(20, 20))
  expect is_painted(tab, cell(20, 20)) and is_painted(tab, cell(35, 20))

  // A stroke of radius 5 that's 12 cells long covers at most 81 cells and 12 columns of 11.
  tab.click("Reveal")
  counts = tab.texts(css(".cells dd")).map(text => text.replace(",", "").to_int() else -1)
  expect 69 + 12 * 9 <= counts[0] + counts[1] <= 81 + 12 * 11
}
