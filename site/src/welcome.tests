import test_tabs { becomes_true, css, open_blank_tab, open_tab, wait }
import ./frames { KnownSeeds }
import ./grid { Cell, columns }
import ./helpers {
  count_changes, enter_at, flicker_warning, is_above, is_in_view, mark_at, moss_at, play_figures,
  wait_for_stop,
}
import ./seeds { Seeds }

with test_tabs

// Cells spread over the whole clearing, so that any figure covers some.
const lattice = List.filled_by(96, i => Cell((8 + i / 12 * 16) * columns + 8 + i % 12 * 16))

test "the first screen is a still green carpet, until part of it shuffles" {
  tab = open_tab("/")
  wait(100ms)
  at_first = moss_at(tab, lattice)
  expect at_first.all(color => color.g > color.r and color.g > color.b)
  wait(500ms)
  expect moss_at(tab, lattice) == at_first

  wait(2s)
  expect 0 < count_changes(at_first, moss_at(tab, lattice)) < 40
}

test "freezing stops every fleck, and shows the figure only after it has vanished" {
  tab = open_tab("/")
  wait(2s)
  tab.click("Freeze it")
  frozen = moss_at(tab, lattice)
  wait(1s)
  expect mark_at(tab, 0).a == 0
  wait(1s)
  expect mark_at(tab, 0).a > 0 and tab.is_visible("A stag, standing still")
  expect moss_at(tab, lattice) == frozen

  tab.click("Let it move")
  wait(500ms)
  expect mark_at(tab, 0).a == 0 and moss_at(tab, lattice) != frozen
}

test "another creature follows the stag" {
  tab = open_tab("/")
  expect becomes_true(7s, () => tab.is_visible("A stag, standing still"))
  expect becomes_true(3s, () => tab.count(css(".caption")) == 0)
  expect becomes_true(7s, () => tab.count(css(".caption")) == 1)
  expect not tab.is_visible("A stag, standing still")
}

test "for someone who prefers reduced motion, nothing moves until they ask" {
  tab = open_blank_tab()
  tab.set_reduced_motion(true)
  tab.visit("/")
  wait(100ms)
  at_first = moss_at(tab, lattice)
  wait(20s)
  expect moss_at(tab, lattice) == at_first and at_first.all(color => color.g > color.r)
  expect tab.is_visible("A stag, standing still")

  tab.click("Let it move")
  wait(3s)
  expect moss_at(tab, lattice) != at_first and tab.is_visible("Freeze it")
}

test "a game that's entered from a frozen start still walks its figure, unlit" {
  tab = open_blank_tab()
  tab.set_reduced_motion(true)
  tab.visit("/")
  wait(2s)
  at_first = moss_at(tab, lattice)
  expect mark_at(tab, 0).a > 0
  tab.click("Enter the forest")
  wait_for_stop(tab)
  expect moss_at(tab, lattice) != at_first and lattice.all(it => mark_at(tab, it).a == 0)
}

test "each visit has a carpet of its own" {
  tab = open_tab("/")
  wait(100ms)
  at_first = moss_at(tab, lattice)
  tab.reload()
  wait(100ms)
  expect count_changes(at_first, moss_at(tab, lattice)) > 60
}

const phones = [(390, 664), (360, 640), (844, 340)]

test "on a phone, a newcomer sees the warning of flicker above the button, without scrolling" {
  set_time_limit(2m)
  window = each(phones)
  tab = open_blank_tab()
  tab.resize(window.0, window.1)
  tab.visit(each("/", "/?forest=7"))
  expect is_above(tab.bounding_box(flicker_warning()), tab.bounding_box("Enter the forest"))
  expect is_in_view(tab, flicker_warning(), window) and is_in_view(tab, "Enter the forest", window)
}

test "the warning of flicker comes above Carry on too" with Seeds = KnownSeeds {} {
  set_time_limit(2m)
  tab = enter_at("/")
  play_figures(tab, "+")
  for (width, height) in phones {
    tab.resize(width, height)
    tab.reload()
    expect is_above(tab.bounding_box(flicker_warning()), tab.bounding_box("Carry on"))
  }
}
