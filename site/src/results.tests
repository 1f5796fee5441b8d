import test_tabs { BrowserTab, css, wait }
import ./frames { KnownSeeds, cells_unlike, first_carpet, frames_of, spread }
import ./grid { column_of, row_of }
import ./helpers {
  cell, cells_of, copy_link, count_changes, enter_at, enter_forest, figure, gauge_percent, go_on,
  moss_at, play_figure, play_outing, press_on_verdict, says_luck, wait_for_stop, walk_of_figure,
}
import ./seeds { Seeds }

with test_tabs

test "the results give the least shared motion, the unseen parts and each figure" {
  set_time_limit(3m)
  tab = enter_forest()

  // Only heads and bodies are painted. The figures are a stag, a fox, the warden, a heron, a hare,
  // a moose, and then a stag, a fox and a heron again.
  play_outing(tab, "+++-++-+-")
  expect tab.texts(css(".threshold strong")) == ["70%"]
  expect tab.is_visible(
    "You found two figures in a row with 70% of their flecks moving together. At 50%, you found 1 of 3."
  )

  expect tab.texts(css(".tallies dt"))
    == ["Legs", "Tail", "Antlers", "Arms", "Neck", "Head", "Body", "Ears"]
  expect tab.texts(css(".tallies dd"))
    == ["9 of 9", "7 of 7", "4 of 4", "1 of 1", "3 of 7", "3 of 9", "3 of 9", "1 of 3"]

  expect gauge_percent(tab, ".tallies div:nth-child(5)") == 42

  expect tab.texts(css(".notes h3"))[..4]
    == ["Stag, found", "Fox, found", "Moss warden, found", "Heron, got away"]
  expect tab.texts(css(".notes li:nth-child(7) small"))
    == ["0% match, at 50% motion", "Unseen: antlers, head, neck, body, tail, legs"]
  expect tab.texts(css(".notes li:nth-child(3) .unseen")) == ["Unseen: antlers, arms, legs"]

  for i, share in [100, 100, 70, 70, 70, 70, 50, 50, 50] {
    dot = css(".chart circle:nth-of-type({i + 1})")
    expect tab.attribute(dot, "cy") == tab.attribute(css(".chart text", text: "{share}%"), "y")
    expect (tab.attribute(dot, "class") == "filled") == (i is not 3 | 6 | 8)
  }

  // The fourth picture shows the fourth figure, unpainted.
  picture = css(".notes li:nth-child(4) canvas")
  (body, scale) = (cells_of(figure(3), :body), tab.bounding_box(picture).width / 192.0)
  middle = body[body.size / 2 - 8]
  expect tab.color_at(picture, F64(column_of(middle)) * scale, F64(row_of(middle)) * scale).b > 240
}

test "a single find measures nothing, and going in again starts afresh" {
  set_time_limit(2m)
  tab = enter_forest()
  play_outing(tab, "+---")
  expect tab.texts(css(".threshold strong")) == ["Not measured yet"]

  tab.click("Go in again")
  expect tab.count(css(".lanterns .burning")) == 3 and tab.count(css(".ladder .filled")) == 0
  play_outing(tab, "-")
  expect tab.texts(css(".notes h3")) == ["Stag, got away"]
}

test "finishing early doesn't pass off an untried level as too hard" {
  tab = enter_forest()
  play_outing(tab, "++")
  expect tab.texts(css(".threshold strong")) == ["100%"]
  expect tab.has_text(css(".threshold"), "You haven't tried 70%, so you may need less.")
}

test "the word on luck goes with a result of 100%, however it came, and with no other"
    with Seeds = KnownSeeds {} {
  set_time_limit(3m)
  (plan, share) =
    each(("+-", "Not measured yet"), ("-++", "100%"), ("+++-", "100%"), ("++++", "70%"))
  tab = enter_at("/")

  // It's about this outing's result, and not the best.
  tab.store(:local, "best", `{"least_share":100}`)
  play_outing(tab, plan)
  expect tab.texts(css(".threshold strong")) == [share]
  expect says_luck(tab) == (share == "100%")
}

test "the link leads to the same figures, and going in again leads to others" {
  tab = enter_forest()
  play_outing(tab, "-")
  link = copy_link(tab)
  expect link.starts_with("http") and link.ends_with("/?forest=7")

  tab.click("Go in again")
  play_outing(tab, "-")
  expect not copy_link(tab).ends_with("/?forest=7")
}

// How many of 100 points along the top of the clearing change in one tick of the next walk.
fn flicker(tab: BrowserTab) -> Int {
  top = List.filled_by(100, i => cell(40 + i, 0))
  wait(2s)
  before = moss_at(tab, top)
  wait(50ms)
  count_changes(before, moss_at(tab, top))
}

test "fewer flecks keep step at the deeper levels, and clearing the last one ends the outing"
    with Seeds = KnownSeeds {} {
  set_time_limit(5m)
  tab = enter_forest()
  var carpet = first_carpet()
  for number in 0..16 {
    // Below the first level the whole ground is scattered. Some flecks land on their own shade.
    if number is 2 | 15 { expect flicker(tab) >= 70 }

    // Any other share would leave other flecks on the screen.
    walk = walk_of_figure(number)
    carpet = frames_of(walk, [100, 70, 50, 35, 25, 18, 12, 8][number / 2], carpet)[walk.ticks]
    wait_for_stop(tab)
    expect cells_unlike(tab, carpet, spread(251)) == []

    play_figure(tab, number, true)
    if number < 15 { go_on(tab) }
  }

  expect tab.texts(css(".outlook")) == ["That was the deepest level of the forest."]
  expect not tab.is_visible("Finish here")
  press_on_verdict(tab, "See your results")
  expect tab.texts(css(".threshold strong")) == ["8%"] and not says_luck(tab)
  expect tab.has_text(css(".threshold"), "The forest has nothing fainter.")
}
