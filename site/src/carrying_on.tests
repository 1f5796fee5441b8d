import json
import test_tabs { BrowserTab, css, wait }
import ./frames { KnownSeeds, spread }
import ./helpers {
  cell, drag_through, enter_at, go_on, is_painted, moss_at, offer, open_with, picture_of,
  play_figure, play_figures, play_outing, press_on_verdict, saved_texts, standing, store_bookmark,
  wait_for_stop,
}
import ./samples { sample }
import ./seeds { Seeds }

with test_tabs, Seeds = KnownSeeds {}

fn says_left(tab: BrowserTab) -> Bool {
  tab.has_text(css(".panel"), "You left before this figure was revealed.")
}

test "a reload at a verdict comes back to it, and the outing still counts" {
  set_time_limit(3m)
  tab = enter_at("/")
  play_figures(tab, "++-+")
  (verdict, picture) = (tab.texts(css(".panel")), picture_of(tab, "#marks"))
  tab.reload()
  expect offer(tab) == "figure 4, at 70%"
  expect tab.texts(css(".ends")) == ["“Enter the forest” ends that outing, and begins a new one."]

  tab.click("Carry on")
  expect tab.texts(css(".panel")) == verdict and picture_of(tab, "#marks") == picture
  expect standing(tab) == ("70%", 3, 2) and not says_left(tab)

  go_on(tab)
  play_figure(tab, 4, true)
  press_on_verdict(tab, "Finish here")
  expect tab.texts(css(".threshold strong")) == ["70%"] and tab.count(css(".notes li")) == 5
  expect tab.texts(css(".best")) == ["Your best so far is 70%."] and tab.count(css(".ends")) == 0

  tab.reload()
  expect offer(tab) == "nothing" and tab.count(css(".ends")) == 0
}

test "an exact painting comes back as a perfect match, with every part seen" {
  tab = open_with([])
  tab.store(:local, "journal/1", json.encode(sample("+", seed: 7, left_out: none)))
  store_bookmark(tab, number: 1, seed: 7, figures_met: 1)
  tab.click("Carry on")
  expect tab.texts(css(".match strong, .cells dd")) == ["100%", "2,050", "0", "0"]

  press_on_verdict(tab, "Finish here")
  expect tab.texts(css(".notes li :is(h3, small)"))
    == ["Stag, found", "100% match, at 100% motion", "Every part seen"]
  expect tab.texts(css(".tallies dd")) == List.filled(6, "0 of 1")
}

type Leaving = before_the_walk | in_the_walk | while_painting

test "a reload before the reveal comes back to the same figure, stopped and unpainted" {
  set_time_limit(3m)
  tab = enter_at("/")
  play_figures(tab, "+")
  go_on(tab)
  match each(Leaving.all) {
    :before_the_walk => {}
    :in_the_walk => wait(2s)
    :while_painting => {
      wait_for_stop(tab)
      drag_through(tab, [cell(10, 10)])
    }
  }

  expect not says_left(tab)
  tab.reload()
  expect offer(tab) == "figure 2, at 100%"

  // The first screen's own figure is on the move when the button is pressed.
  wait(2s)
  tab.click("Carry on")
  expect tab.is_visible("It has stopped.") and says_left(tab) and standing(tab) == ("100%", 1, 3)
  still = moss_at(tab, spread(251))
  wait(5s)
  expect moss_at(tab, spread(251)) == still and picture_of(tab, "#marks").all(it => it.a == 0)
  expect tab.is_visible("I saw nothing") and not is_painted(tab, cell(10, 10))

  play_figure(tab, 1, true)
  expect standing(tab) == ("70%", 2, 3)
  go_on(tab)
  expect tab.is_visible("Watch…") and not says_left(tab)
}

test "even the first figure walks only once, however often the player comes back" {
  tab = enter_at("/")
  for _ in 0..2 {
    tab.reload()
    expect offer(tab) == "figure 1, at 100%"
    tab.click("Carry on")
    expect tab.is_visible("It has stopped.") and standing(tab) == ("100%", 0, 3)
  }
}

test "the third miss ends the outing, even if its results are never opened" {
  set_time_limit(2m)
  tab = enter_at("/")
  play_figures(tab, "---")
  tab.reload()
  expect offer(tab) == "nothing"
}

test "a double click on Carry on doesn't skip the verdict, and a later click goes on" {
  tab = enter_at("/")
  tab.resize(360, 400)
  play_figures(tab, "-")
  tab.reload()
  tab.scroll_by(css("#moss"), 0, -5000)
  pressed = tab.bounding_box("Carry on")
  tab.double_click("Carry on")

  // In so short a window, the two screens' main buttons are in the same place.
  expect (tab.bounding_box("Next figure").y - pressed.y).abs() < 10.0
  go_on(tab)
  expect tab.is_visible("Watch…")
}

test "a link's page never offers to carry on, and leaves the unfinished outing alone" {
  set_time_limit(3m)
  tab = enter_at("/")
  play_figures(tab, "+")
  saved = saved_texts(tab)

  tab.visit("/?forest=7")
  expect offer(tab) == "nothing" and tab.count(css(".ends")) == 0
  tab.click("Enter the forest")
  play_outing(tab, "++++")
  expect saved_texts(tab) == saved
  expect tab.texts(css(".ends"))
    == ["“Go in again” ends your unfinished outing, and begins a new one."]

  tab.visit("/")
  expect offer(tab) == "figure 1, at 100%" and tab.count(css(".best")) == 0
}
