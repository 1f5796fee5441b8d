import test_tabs { css, open_blank_tab, wait }
import ./helpers {
  cell, drag_through, enter_at, enter_forest, is_in_view, open_with, press_on_verdict,
  wait_for_stop,
}

with test_tabs

test "at any size, the whole clearing shows, and stays put between the walk and the painting" {
  set_time_limit(2m)
  window = each((360, 640), (844, 390), (820, 1180), (1366, 640))
  tab = open_with([])
  tab.resize(window.0, window.1)
  expect not tab.overflows_horizontally(css("html"))

  tab.click("Enter the forest")
  wait(2s)
  watched = tab.bounding_box(css("#moss"))
  expect is_in_view(tab, css("#moss"), window)
  wait_for_stop(tab)
  drag_through(tab, [cell(50, 50)])
  expect tab.bounding_box(css("#moss")) == watched and is_in_view(tab, "Reveal", window)

  tab.click("Reveal")
  expect is_in_view(tab, css("#moss"), window) and is_in_view(tab, "Next figure", window)
  expect not tab.overflows_horizontally(css("html"))
  press_on_verdict(tab, "Finish here")
  expect not tab.overflows_horizontally(css("html"))
}

test "a small phone on its side shows the whole clearing, and the button isn't under it" {
  tab = open_blank_tab()
  tab.resize(533, 320)
  tab.visit("/")
  expect is_in_view(tab, css("#moss"), (533, 320))
    and is_in_view(tab, "Enter the forest", (533, 320))
}

test "a phone on its side shows the lanterns" {
  tab = enter_forest()
  tab.resize(568, 320)
  expect is_in_view(tab, css(".lanterns"), (568, 320))
}

test "a link that names no real forest still opens one" {
  wait_for_stop(enter_at("/?forest={each("moss", "-3", "99999999999999999999999")}"))
}

test "clicking about at random breaks nothing" {
  set_time_limit(2m)
  tab = open_with([])
  for _ in 0..8 {
    tab.run_random_steps(6)
    wait(3s)
  }
}
