import test_tabs { BrowserTab, css, wait }
import ./helpers { cell, enter_forest, go_on, moss_at, play_figure, standing }

with test_tabs

// Whether the ground rustles during the next figure's walk. No figure comes near the top row.
fn rustles(tab: BrowserTab) -> Bool {
  top = List.filled_by(30, i => cell(10 + 5 * i, 0))
  before = moss_at(tab, top)
  wait(2s)
  moss_at(tab, top) != before
}

test "the figures get harder only after two finds in a row" {
  set_time_limit(2m)
  tab = enter_forest()
  expect standing(tab) == ("100%", 0, 3)

  play_figure(tab, 0, true)
  expect standing(tab) == ("100%", 1, 3)
  expect tab.is_visible("Find the next one too, to clear this level.")
  go_on(tab)

  play_figure(tab, 1, false)
  expect standing(tab) == ("100%", 0, 2)
  expect tab.is_visible("A lantern goes out. You have 2 left.")
  go_on(tab)

  play_figure(tab, 2, true)
  expect standing(tab) == ("100%", 1, 2)
  go_on(tab)
  expect not rustles(tab)

  play_figure(tab, 3, true)
  expect standing(tab) == ("70%", 2, 2)
  expect tab.is_visible("Two in a row. From here, only 70% of the flecks move together.")
  go_on(tab)
  expect tab.has_text(css(".prompt"), "Only 70% of its flecks") and rustles(tab)
}

test "each miss puts out a lantern, and the last leads only to the results" {
  set_time_limit(2m)
  tab = enter_forest()
  for number, (outlook, lanterns) in [
    ("A lantern goes out. You have 2 left.", "2 lanterns left"),
    ("A lantern goes out. You have 1 left.", "1 lantern left"),
    ("Your last lantern has gone out.", "0 lanterns left"),
  ] {
    if number > 0 { go_on(tab) }
    play_figure(tab, number, false)
    expect tab.texts(css(".outlook")) == [outlook] and tab.name_of(css(".lanterns")) == lanterns
    expect tab.is_visible("See your results") == (number == 2)
    expect tab.is_visible("Finish here") == (number < 2)
  }
}
