import test_tabs { BrowserTab, css, wait }
import ./frames { KnownSeeds, cells_unlike, first_carpet, frames_of, spread }
import ./grid { row_of }
import ./helpers { cell, drag_through, enter_forest, wait_for_stop, walk_of_figure }
import ./seeds { Seeds }

with test_tabs, Seeds = KnownSeeds {}

test "the screen shows each frame of a walk in turn, and nothing but its flecks" {
  set_time_limit(3m)
  tab = enter_forest()

  // The walk starts after 1.2 s, and then there's a tick to each frame.
  wait(1150ms)
  for frame in frames_of(walk_of_figure(0), 100, first_carpet()) {
    wait(50ms)
    expect cells_unlike(tab, frame, spread(197)) == []
  }

  expect tab.is_visible("It has stopped.")
}

test "once the figure has stopped, the whole screen shows its flecks and nothing else" {
  set_time_limit(3m)
  tab = enter_forest()
  walk = walk_of_figure(0)
  wait_for_stop(tab)
  expect cells_unlike(tab, frames_of(walk, 100, first_carpet())[walk.ticks], spread(7)) == []
}

test "waiting, painting and erasing uncover no hint of the figure" {
  set_time_limit(2m)
  tab = enter_forest()
  walk = walk_of_figure(0)
  wait_for_stop(tab)
  across = [cell(walk.stop - 30, walk.ground - 36), cell(walk.stop + 30, walk.ground - 36)]
  stopped = frames_of(walk, 100, first_carpet())[walk.ticks]

  // The paint shows that the comparison does notice a mark. It's no wider than the brush.
  drag_through(tab, across)
  wait(5m)
  painted = cells_unlike(tab, stopped, spread(29))
  expect painted.size > 15 and painted.all(it => (row_of(it) - (walk.ground - 36)).abs() <= 5)

  tab.click("Eraser")
  drag_through(tab, across)
  expect cells_unlike(tab, stopped, spread(29)) == []
}

// How many of the page's elements lie over or under some of the clearing.
fn layer_count(tab: BrowserTab) -> Int {
  clearing = tab.bounding_box(css("#moss"))
  tab.bounding_boxes(css(".app *")).count(box => box.overlaps(clearing))
}

test "before the reveal, nothing lies over the clearing but the paint's canvas and the brush" {
  layers = css("main, .clearing, #moss, #marks, #surface, #surface > svg")
  tab = enter_forest()
  wait(3s)
  expect layer_count(tab) == 6 and tab.count(layers) == 6
  wait_for_stop(tab)
  expect layer_count(tab) == 6 and tab.count(layers) == 6
  drag_through(tab, [cell(96, 64)])
  expect layer_count(tab) == 7 and tab.count(css(".brush")) == 1
}
