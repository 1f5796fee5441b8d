// Checks the layout at the usual font, by scrolling and pressing as a player would. A page test
// can't change the font, so test/screens.py measures each screen with large ones, and test/fonts.py
// plays with them.
import json { Json }
import test_tabs { BoundingBox, BrowserTab, css, open_blank_tab, open_tab, wait }
import ./helpers {
  WindowSize, cell, drag_through, enter_at, enter_forest, flicker_warning, is_above, is_in_view,
  open_with, press_on_verdict, reveal_blob, wait_for_stop,
}

with test_tabs

// test/screens.py uses these too, and checks that they lie on both sides of each change in the
// styles.
const sizes_text: Str = embed "../../test/windows.json"
const sizes = json.try_decode<Sizes>(sizes_text) else panic("test/windows.json can't be read")

data Sizes { widths: List<Int>, heights: List<Int> }
Sizes is Json

fn holds(box: BoundingBox, x: F64, y: F64) -> Bool {
  box.x <= x <= box.x + box.width and box.y <= y <= box.y + box.height
}

// Whether this button's middle is in the window, with no other button or the clearing over it.
fn is_in_reach(
  button: BoundingBox,
  buttons: [BoundingBox],
  clearing: BoundingBox,
  window: WindowSize,
) -> Bool {
  (x, y) = (button.x + button.width / 2.0, button.y + button.height / 2.0)
  holds(BoundingBox { x: 0, y: 0, width: F64(window.0), height: F64(window.1) }, x, y)
    and not holds(clearing, x, y)
    and buttons.count(other => holds(other, x, y)) == 1
}

// Scrolls down from the top until the whole clearing has shown and each button has been in reach.
fn can_use_all(tab: BrowserTab, window: WindowSize) -> Bool {
  tab.scroll_by(css("#moss"), 0, -5000)
  var was_reached = List.filled(tab.count(css("button")), false), has_shown = false
  for _ in 0..30 {
    (buttons, clearing) = (tab.bounding_boxes(css("button")), tab.bounding_box(css("#moss")))
    has_shown = has_shown or is_in_view(tab, css("#moss"), window)
    for i, button in buttons {
      if is_in_reach(button, buttons, clearing, window) { was_reached[i] = true }
    }

    if has_shown and not was_reached.has(false) { return true }
    tab.scroll_by(css("#moss"), 0, 32)
  }

  false
}

type Screen = welcome | sent_back | painting | carried_on | verdict | blob_verdict

fn open_screen(screen: Screen) -> BrowserTab {
  match screen {
    :welcome => {
      tab = open_with([])
      tab.click("Freeze it")
      tab
    }
    :sent_back | :carried_on => {
      tab = open_with(["++++", "++++", "++++"])
      tab.store(:local, "best", `{"least_share":70}`)
      tab.click("Freeze it")
      tab.click("Enter the forest")
      other = open_tab("/")
      other.click("Carry on")
      other.close()
      if screen == :carried_on { tab.click("Carry on") }
      tab
    }
    :painting | :verdict => {
      tab = enter_at("/")
      wait_for_stop(tab)
      drag_through(tab, [cell(50, 50)])
      if screen == :verdict { tab.click("Reveal") }
      tab
    }
    :blob_verdict => {
      tab = enter_forest()
      reveal_blob(tab)
      tab
    }
  }
}

test "in any window, the whole clearing shows, every button is in reach, and nothing runs off the side" {
  set_time_limit(5m)
  tab = open_screen(each(Screen.all))
  var unusable = List<(Int, Int)>()
  for width in sizes.widths {
    for height in sizes.heights {
      tab.resize(width, height)
      if tab.overflows_horizontally(css("html")) or not can_use_all(tab, (width, height)) {
        unusable.push((width, height))
      }
    }
  }

  expect unusable == []
}

test "in any window, nobody comes to a way into the forest before the warning of flicker" {
  set_time_limit(5m)
  tab = open_screen(each(Screen.welcome, Screen.sent_back))
  ways_in = ["Carry on", "Enter the forest"].filter(label => tab.is_visible(label))
  var unwarned = List<(Int, Int)>()
  for width in sizes.widths {
    for height in sizes.heights {
      tab.resize(width, height)
      tab.scroll_by(css("#moss"), 0, -5000)
      warning = tab.bounding_box(flicker_warning())
      if warning.overlaps(tab.bounding_box(css("#moss")))
          or ways_in.any(label => not is_above(warning, tab.bounding_box(label))) {
        unwarned.push((width, height))
      }
    }
  }

  expect unwarned == []
}

test "at any width, nothing in the journal is cut off or runs off the side" {
  set_time_limit(2m)
  tab = open_with(["+-+-" + "+".repeat(16), "+---", "++++"])
  tab.click("Enter the forest")
  tab.reload()
  tab.click("Carry on")
  tab.click("I saw nothing")
  tab.reload()
  tab.click("Journal")
  for width in sizes.widths {
    tab.resize(width, 640)
    expect not tab.overflows_horizontally(css("html, .box, .outings div, .outings td"))

    tab.click("Clear the journal")
    expect is_in_view(tab, css("dialog"), (width, 640))
    tab.click("Keep it")

    tab.click(css(".outings tr:last-child button"))
    expect not tab.overflows_horizontally(css("html, .box"))
    expect is_in_view(tab, "Back to the journal", (width, 640))
    tab.click("Back to the journal")
  }
}

test "at any size, the whole clearing shows, and stays put between the walk and the painting" {
  set_time_limit(2m)
  window = each((360, 640), (844, 390), (820, 1180), (1366, 640))
  tab = open_with([])
  tab.resize(window.0, window.1)
  expect not tab.overflows_horizontally(css("html"))

  tab.click("Enter the forest")
  wait(2s)
  watched = tab.bounding_box(css("#moss"))
  expect is_in_view(tab, css("#moss"), window)
  wait_for_stop(tab)
  drag_through(tab, [cell(50, 50)])
  expect tab.bounding_box(css("#moss")) == watched and is_in_view(tab, "Reveal", window)

  tab.click("Reveal")
  expect is_in_view(tab, css("#moss"), window) and is_in_view(tab, "Next figure", window)
  expect not tab.overflows_horizontally(css("html"))
  press_on_verdict(tab, "Finish here")
  expect not tab.overflows_horizontally(css("html"))
}

test "a small phone on its side shows the whole clearing, and the button isn't under it" {
  tab = open_blank_tab()
  tab.resize(533, 320)
  tab.visit("/")
  expect is_in_view(tab, css("#moss"), (533, 320))
    and is_in_view(tab, "Enter the forest", (533, 320))
}

test "a phone on its side shows the lanterns" {
  tab = enter_forest()
  tab.resize(568, 320)
  expect is_in_view(tab, css(".lanterns"), (568, 320))
}
