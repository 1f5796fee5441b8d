import test_tabs { css, wait }
import ./frames { spread }
import ./helpers {
  cell, cells_of, count_changes, drag_through, enter_forest, figure, gauge_percent, go_on,
  is_painted, mark_at, moss_at, paint_disc, paint_parts, play_figure, point_at_cell,
  press_on_verdict, reveal_blob, wait_for_stop,
}
import ./outline { area }

with test_tabs

test "nothing marks the figure while it walks or after it stops, and then no fleck moves" {
  tab = enter_forest()
  body = cells_of(figure(0), :body)
  sample = List.filled_by(10, i => body[i * body.size / 10])
  at_first = moss_at(tab, sample)
  wait(3s)
  expect tab.is_visible("Watch…") and tab.is_disabled("Reveal")
  expect sample.all(it => not is_painted(tab, it))

  wait_for_stop(tab)
  stopped = moss_at(tab, sample)
  wait(3s)
  expect stopped != at_first and moss_at(tab, sample) == stopped
  expect sample.all(it => not is_painted(tab, it)) and not is_painted(tab, 0)
}

test "the flecks that move reach the outline that's scored, and go no further" {
  tab = enter_forest()

  // This stag walks to the left, so its nose is the leftmost cell of its head.
  head = cells_of(figure(0), :head).sorted_by(it => it % 192)
  (nose, ahead) = (head[..12], head[..12].map(it => cell(it % 192 - 22, it / 192)))
  (nose_before, ahead_before) = (moss_at(tab, nose), moss_at(tab, ahead))
  wait_for_stop(tab)
  expect count_changes(nose_before, moss_at(tab, nose)) >= 6
  expect moss_at(tab, ahead) == ahead_before
}

test "the verdict counts and colors the cells inside, outside and unpainted" {
  tab = enter_forest()
  wait_for_stop(tab)

  // A dab of radius 5 covers 81 cells, less up to 12 that lie exactly on its rim.
  body = cells_of(figure(0), :body)
  middle = cell(body.sum(it => it % 192) / body.size, body.sum(it => it / 192) / body.size)
  drag_through(tab, [middle])
  drag_through(tab, [cell(10, 10), cell(10, 30)])
  tab.click("Reveal")

  counts = tab.texts(css(".cells dd")).map(text => text.replace(",", "").to_int() else -1)
  expect 69 <= counts[0] <= 81
  expect 69 + 9 * 20 <= counts[1] <= 81 + 11 * 20
  expect counts[0] + counts[2] == area(figure(0).cells)
  expect tab.texts(css(".match strong")) == ["{100 * counts[0] / counts.sum()}%"]
  expect tab.is_visible("The stag got away.")
  expect gauge_percent(tab, ".match") == 100 * counts[0] / counts.sum()

  (gold, rose, blue) = (mark_at(tab, middle), mark_at(tab, cell(10, 20)), mark_at(tab, middle + 10))
  expect gold.r > 240 and gold.g > 190 and gold.b < 110
  expect rose.r > 2 * rose.g and rose.b > rose.g
  expect blue.b > 240 and blue.r < 150
}

test "the verdict draws the outline that was scored, right up to its edges" {
  set_time_limit(2m)
  tab = enter_forest()
  play_figure(tab, 0, false)
  outline = figure(0)
  is_inside = outline.cells.map(part => part is not none)
  near_edge = spread(3).filter(it => {
    [it - 192, it - 1, it + 1, it + 192].any(next => is_inside.get(next) == not is_inside[it])
  })

  // The figure is blue, since none of it was painted, and the ground is dark.
  expect near_edge.size > 200
  expect near_edge.filter(it => (mark_at(tab, it).b > 200) != is_inside[it]) == []
}

test "painting the figure finds it, and the parts that were left out are unseen" {
  tab = enter_forest()
  wait_for_stop(tab)
  paint_parts(tab, figure(0), [:head, :neck, :body, :tail])
  tab.click("Reveal")
  expect tab.is_visible("You found the stag.")
  expect tab.texts(css(".parts li"))
    == ["Antlers unseen", "Head seen", "Neck seen", "Body seen", "Tail seen", "Legs unseen"]
  expect tab.count(css(".buried")) == 0
}

test "a shapeless blob finds the stag, and is told why it saw no part" {
  tab = enter_forest()
  reveal_blob(tab)
  expect tab.is_visible("You found the stag.") and tab.count(css(".parts .unseen")) == 6
  expect tab.texts(css(".buried"))
    == ["Too much was painted round the antlers, head, neck, body, tail and legs."]

  press_on_verdict(tab, "Finish here")
  expect tab.texts(css(".tallies dd")) == List.filled(6, "1 of 1")
  expect tab.texts(css(".notes .unseen")) == ["Unseen: antlers, head, neck, body, tail, legs"]
  expect tab.has_text(
    css(".results"),
    "at least twice as fully as the ground within 12 cells of it",
  )
}

test "the verdict names just the parts that had too much paint round them" {
  tab = enter_forest()
  wait_for_stop(tab)
  paint_parts(tab, figure(0), [:head, :neck, :body])
  tail = cells_of(figure(0), :tail)
  paint_disc(tab, tail[0] % 192, tail[0] / 192, 16.0)
  tab.click("Reveal")
  expect tab.texts(css(".parts .unseen")) == ["Antlers unseen", "Tail unseen", "Legs unseen"]
  expect tab.texts(css(".buried")) == ["Too much was painted round the tail."]
}

test "painting everything doesn't win" {
  tab = enter_forest()
  wait_for_stop(tab)
  drag_through(
    tab,
    List.filled_by(44, i => cell(if (i + 1) / 2 % 2 == 0 { 2 } else { 189 }, 1 + i / 2 * 6)),
  )
  tab.click("Reveal")
  size = area(figure(0).cells)
  expect tab.texts(css(".cells dd")) == [size.with_commas(), (24576 - size).with_commas(), "0"]
  expect tab.is_visible("The stag got away.") and tab.count(css(".parts .unseen")) == 6
}

test "a walking figure can't be traced, but an early press paints once it has stopped" {
  tab = enter_forest()
  wait(2s)
  drag_through(tab, [cell(10, 10), cell(40, 10)])
  point_at_cell(tab, cell(10, 40))
  tab.pointer_down()
  point_at_cell(tab, cell(40, 40))
  wait_for_stop(tab)
  point_at_cell(tab, cell(41, 40))
  point_at_cell(tab, cell(70, 40))
  tab.pointer_up()
  expect not is_painted(tab, cell(20, 10)) and not is_painted(tab, cell(20, 40))
  expect is_painted(tab, cell(55, 40))
}

test "a double click doesn't skip the verdict, and the next figure starts clean" {
  tab = enter_forest()
  wait_for_stop(tab)
  drag_through(tab, [cell(10, 10)])
  tab.click("Reveal")
  tab.click("Next figure")
  expect tab.is_visible("The stag got away.")
  go_on(tab)
  expect tab.is_visible("Watch…") and tab.has_text(css(".eyebrow"), "2")
  expect not is_painted(tab, cell(10, 10))
}

test "a replay lights the figure as it walks, and leaves the score alone" {
  tab = enter_forest()
  play_figure(tab, 0, true)
  (score, body) = (tab.texts(css(".cells dd")), cells_of(figure(0), :body))
  press_on_verdict(tab, "Watch it again")
  wait(100ms)
  expect mark_at(tab, body[0]).r < 20

  wait(4s)
  expect mark_at(tab, body[body.size / 2]).r > 240 and tab.texts(css(".cells dd")) == score
  expect tab.count(css(".ladder .filled")) == 1
}

test "going on in the middle of a replay doesn't start the next figure early, or light it" {
  tab = enter_forest()
  play_figure(tab, 0, false)
  press_on_verdict(tab, "Watch it again")
  go_on(tab)
  sample = List.filled_by(60, i => cell(10 + i % 12 * 15, 30 + i / 12 * 15))
  still = moss_at(tab, sample)
  wait(1s)
  expect moss_at(tab, sample) == still and not is_painted(tab, 0)
}

test "a hidden tab doesn't miss the walk" {
  tab = enter_forest()
  wait(2s)
  tab.hide()
  wait(1m)
  tab.show()
  wait(500ms)
  expect tab.is_visible("Watch…")
  wait_for_stop(tab)
}
