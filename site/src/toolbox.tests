import test_tabs { BrowserTab, css }
import ./helpers {
  cell, drag_through, enter_forest, go_on, is_painted, point_at_cell, wait_for_stop,
}

with test_tabs

fn ready_to_paint() -> BrowserTab {
  tab = enter_forest()
  wait_for_stop(tab)
  tab
}

fn chosen_tool(tab: BrowserTab) -> List<Text> { tab.texts(css(".tool[aria-pressed=true]")) }

test "an outline fills itself when it's let go" {
  tab = ready_to_paint()
  tab.click("Outline")
  point_at_cell(tab, cell(10, 10))
  tab.pointer_down()
  for corner in [cell(50, 10), cell(50, 50), cell(10, 50)] { point_at_cell(tab, corner) }
  expect is_painted(tab, cell(30, 10)) and not is_painted(tab, cell(30, 30))
  tab.pointer_up()
  expect is_painted(tab, cell(30, 30)) and not is_painted(tab, cell(53, 30))
}

test "the eraser rubs out only what it touches, and is put away for the next figure" {
  tab = ready_to_paint()
  drag_through(tab, [cell(10, 20), cell(60, 20)])
  tab.press("e")
  drag_through(tab, [cell(30, 20)])
  expect is_painted(tab, cell(20, 20)) and not is_painted(tab, cell(30, 20))

  tab.click("Reveal")
  go_on(tab)
  expect chosen_tool(tab) == ["Brush"]
}

test "the slider and the bracket keys size the brush" {
  tab = ready_to_paint()
  tab.type("Size", "12")
  drag_through(tab, [cell(30, 30)])
  expect is_painted(tab, cell(41, 30)) and not is_painted(tab, cell(43, 30))
  for _ in 0..20 { tab.press("[") }
  drag_through(tab, [cell(80, 30)])
  expect is_painted(tab, cell(81, 30)) and not is_painted(tab, cell(83, 30))
}

test "the size stops at 12, and is kept while the outline tool has no use for it" {
  tab = ready_to_paint()
  expect tab.value("Size") == "5"
  for _ in 0..10 { tab.press("]") }
  expect tab.value("Size") == "12"

  tab.press("o")
  expect chosen_tool(tab) == ["Outline"] and tab.is_disabled("Size")
  expect tab.is_visible("Draw round the figure, and the loop fills itself.")
  tab.press("b")
  expect chosen_tool(tab) == ["Brush"] and tab.is_enabled("Size") and tab.value("Size") == "12"
}

test "the latest 50 strokes can be undone" {
  set_time_limit(2m)
  tab = ready_to_paint()
  tab.type("Size", "2")
  dabs = List.filled_by(52, i => cell(10 + i % 13 * 10, 10 + i / 13 * 10))
  for dab in dabs { drag_through(tab, [dab]) }
  for _ in 0..50 {
    expect tab.is_enabled("Undo")
    tab.press("ctrl+z")
  }

  expect tab.is_disabled("Undo") and dabs.filter(it => is_painted(tab, it)) == dabs[..2]
  tab.press("ctrl+shift+z")
  expect dabs.filter(it => is_painted(tab, it)) == dabs[..3]
}

test "a stroke or a clearing can be undone and redone, but not from the next figure" {
  tab = ready_to_paint()
  expect tab.is_disabled("Undo") and tab.is_disabled("Clear")
  drag_through(tab, [cell(10, 20), cell(30, 20), cell(60, 20)])
  drag_through(tab, [cell(10, 60)])
  tab.click("Clear")
  expect tab.is_visible("I saw nothing") and not is_painted(tab, cell(10, 60))
  tab.click("Undo")
  expect is_painted(tab, cell(10, 60))
  tab.press("ctrl+z")
  expect is_painted(tab, cell(50, 20)) and not is_painted(tab, cell(10, 60))
  tab.click("Redo")
  expect is_painted(tab, cell(10, 60))

  tab.click("Reveal")
  go_on(tab)
  wait_for_stop(tab)
  expect tab.is_disabled("Undo") and tab.is_disabled("Redo")
}

test "undo in the middle of a stroke takes back that stroke, and ends it" {
  tab = ready_to_paint()
  drag_through(tab, [cell(10, 60)])
  point_at_cell(tab, cell(10, 20))
  tab.pointer_down()
  point_at_cell(tab, cell(30, 20))
  tab.press("ctrl+z")
  point_at_cell(tab, cell(60, 20))
  tab.pointer_up()
  expect is_painted(tab, cell(10, 60))
  expect not is_painted(tab, cell(20, 20)) and not is_painted(tab, cell(50, 20))
}
