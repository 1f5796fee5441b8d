import test_tabs { BrowserTab, TestColor, becomes_true, css, wait }
import ./helpers { cell, copy_label, drag_through, enter_forest, picture_of, wait_for_stop }

with test_tabs

// Clicks the button that reveals the figure, and then whatever has taken its place.
fn reveal_with_two_clicks(tab: BrowserTab, label: Str) {
  wait_for_stop(tab)
  if label == "Reveal" { drag_through(tab, [cell(50, 50)]) }
  tab.set_clipboard("mine")
  (button, page) = (tab.bounding_box(label), tab.bounding_box(css(".app")))
  tab.point_at(css(".app"), button.x + 30.0 - page.x, button.y + button.height / 2.0 - page.y)
  for _ in 0..2 {
    tab.pointer_down()
    tab.pointer_up()
    wait(150ms)
  }
}

test "a double click on Reveal leaves the clipboard alone, and a later click copies the link" {
  tab = enter_forest()
  tab.resize(1280, 800)
  reveal_with_two_clicks(tab, each("Reveal", "I saw nothing"))
  expect tab.is_visible("The stag got away.") and tab.is_visible(copy_label)
  expect tab.copied() == "mine" and tab.is_focused("Next figure")

  wait(1s)
  tab.pointer_down()
  tab.pointer_up()
  expect becomes_true(1s, () => tab.copied()?.ends_with("/?forest=7") == true)
}

test "on a phone, a double click on Reveal starts no replay" {
  tab = enter_forest()
  tab.resize(390, 844)
  reveal_with_two_clicks(tab, "Reveal")
  shown = picture_of(tab, "#marks")
  wait(5s)
  expect picture_of(tab, "#marks") == shown and tab.is_focused("Next figure")
}

test "no button on a verdict acts in its first half second, and each does after that" {
  set_time_limit(2m)
  tab = enter_forest()
  tab.set_clipboard("mine")
  wait_for_stop(tab)
  tab.click("I saw nothing")
  buttons = tab.texts(css(".panel button"))
  expect buttons.size == 4
  (button, at_first) = (buttons[each(0..4)], state_of(tab))
  for _ in 0..3 {
    tab.click(button)
    tab.press_in(button, "enter")
    wait(150ms)
    expect state_of(tab) == at_first
  }

  wait(60ms)
  tab.click(button)
  wait(100ms)
  expect state_of(tab) != at_first
}

fn state_of(tab: BrowserTab) -> (List<Text>, Text?, List<TestColor>) {
  picture = if tab.count(css("#marks")) > 0 { picture_of(tab, "#marks") } else { [] }
  (tab.texts(css("main")), tab.copied(), picture)
}
