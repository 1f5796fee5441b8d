import test_tabs { BrowserTab, css, open_blank_tab, open_tab, wait }
import ./helpers { cell, drag_through, enter_forest, go_on, wait_for_stop }

with test_tabs

fn is_in_window(tab: BrowserTab, target: Str, height: Int) -> Bool {
  box = tab.bounding_box(target)
  box.y >= 0.0 and box.y + box.height <= F64(height)
}

test "at any size, the whole clearing shows, and stays put between the walk and the painting" {
  set_time_limit(2m)
  (width, height) = each((360, 640), (844, 390), (820, 1180), (1366, 640))
  tab = open_blank_tab()
  tab.resize(width, height)
  tab.visit("/")
  tab.set_frame_rate(20)
  expect not tab.overflows_horizontally(css("html"))

  tab.click("Enter the forest")
  wait(2s)
  watched = tab.bounding_box(css("#moss"))
  expect is_in_window(tab, css("#moss"), height)
  wait_for_stop(tab)
  drag_through(tab, [cell(50, 50)])
  expect tab.bounding_box(css("#moss")) == watched and is_in_window(tab, "Reveal", height)

  tab.click("Reveal")
  expect is_in_window(tab, css("#moss"), height) and is_in_window(tab, "Next figure", height)
  expect not tab.overflows_horizontally(css("html"))
  go_on(tab, label: "Finish here")
  expect not tab.overflows_horizontally(css("html"))
}

test "a small phone on its side shows the whole clearing, and the button isn't under it" {
  tab = open_blank_tab()
  tab.resize(533, 320)
  tab.visit("/")
  expect not tab.bounding_box("Enter the forest").overlaps(tab.bounding_box(css("#moss")))
  expect is_in_window(tab, css("#moss"), 320) and is_in_window(tab, "Enter the forest", 320)
}

test "a phone on its side shows the lanterns" {
  tab = enter_forest()
  tab.resize(568, 320)
  lanterns = tab.bounding_box(css(".lanterns"))
  expect lanterns.x + lanterns.width <= 568.0
}

test "a link that names no real forest still opens one" {
  tab = open_tab("/?forest={each("moss", "-3", "99999999999999999999999")}")
  tab.set_frame_rate(20)
  tab.click("Enter the forest")
  wait_for_stop(tab)
}

test "clicking about at random breaks nothing" {
  set_time_limit(2m)
  tab = open_tab("/")
  tab.set_frame_rate(20)
  for _ in 0..8 {
    tab.run_random_steps(6)
    wait(3s)
  }
}
