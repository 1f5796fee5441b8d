import test_tabs { BrowserTab, css, open_tab, wait }
import ./frames { KnownSeeds }
import ./helpers {
  cell, clear_journal, drag_through, enter_at, enter_forest, go_on, listed, offer, paint_trunk,
  play_figure, play_figures, press_on_verdict, saved_texts, standing, wait_for_stop,
}
import ./journal { Loss }
import ./seeds { Seeds }

with test_tabs

fn was_sent_back(tab: BrowserTab, loss: Loss) -> Bool {
  tab.is_visible("Enter the forest") and tab.texts(css(".notice")) == [loss.reason]
}

test "carrying on in a second tab takes the outing from the first" with Seeds = KnownSeeds {} {
  set_time_limit(2m)
  first = enter_at("/")
  play_figures(first, "+")
  go_on(first)
  wait_for_stop(first)
  drag_through(first, [cell(50, 50)])

  second = open_tab("/")
  expect first.is_visible("Reveal")
  second.click("Carry on")
  second.click("I saw nothing")
  expect was_sent_back(first, :carried_on) and first.count(css("#surface")) == 0
  expect offer(first) == "figure 2, at 100%"
  first.click("Journal")
  expect listed(first) == ["Not measured (1 of 2)"] and first.is_visible("Unfinished")

  first.click("Carry on")
  expect first.is_visible("A lantern goes out. You have 2 left.")
    and first.count(css(".notice")) == 0
  expect standing(first) == ("100%", 0, 2) and was_sent_back(second, :carried_on)
}

test "a new outing in another tab ends this one, even before either has revealed a figure" {
  first = enter_at("/")
  second = enter_at("/")
  expect was_sent_back(first, :replaced) and second.is_visible("Watch…")
}

test "the first screen doesn't show the figure of an outing that was taken away"
    with Seeds = KnownSeeds {} {
  set_time_limit(2m)
  first = enter_at("/")
  play_figures(first, "-")
  go_on(first)
  wait(2s)
  open_tab("/").click("Carry on")

  // No outing's second figure is a stag.
  first.click("Freeze it")
  wait(2s)
  expect first.texts(css(".caption")) == ["A stag, standing still"]
}

test "a tab that has lost its outing enters the forest with other figures" {
  first = enter_at("/")
  seed_in = (first.stored(:local, "journal/bookmark") else "").cut_text("figures_met").0
  open_tab("/").click("Carry on")
  first.click("Enter the forest")
  expect first.stored(:local, "journal/bookmark") is some(text)
    and seed_in.contains("seed")
    and not text.starts_with(seed_in)
}

test "a tab that was frozen, and heard nothing, still records nothing more"
    with Seeds = KnownSeeds {} {
  set_time_limit(2m)
  label = each("Reveal", "Next figure", "Finish here")
  tab = enter_at("/")
  play_figures(tab, "+")
  if label == "Reveal" {
    go_on(tab)
    wait_for_stop(tab)
    paint_trunk(tab, 1)
  }

  taken = (tab.stored(:local, "journal/bookmark") else "").replace(`"holder":"`, `"holder":"other`)
  tab.store(:local, "journal/bookmark", taken, is_heard: false)
  saved = saved_texts(tab)
  if label == "Reveal" { tab.click(label) } else { press_on_verdict(tab, label) }
  expect was_sent_back(tab, :carried_on) and saved_texts(tab) == saved
}

test "a linked outing, and one that has ended, go on when another tab begins" {
  set_time_limit(2m)
  ended = enter_at("/")
  play_figures(ended, "---")
  linked = enter_forest()
  fresh = enter_at("/")
  play_figure(linked, 0, false)
  press_on_verdict(linked, "Finish here")
  press_on_verdict(ended, "See your results")
  expect linked.count(css(".notes li")) == 1 and ended.count(css(".notes li")) == 3

  // Nor do they take the new outing away.
  play_figure(fresh, 0, false)
  expect standing(fresh) == ("100%", 0, 2) and offer(open_tab("/")) == "figure 1, at 100%"
}

test "an outing that isn't being kept still ends when another tab begins one" {
  first = enter_at("/", is_full: true)
  first.set_storage_full(false)
  _ = enter_at("/")
  expect was_sent_back(first, :replaced)
}

test "clearing the journal in another tab ends the outing, which doesn't come back" {
  first = enter_at("/")
  if each(false, true) { play_figures(first, "-") }
  clear_journal(open_tab("/"))
  wait(6s)
  expect was_sent_back(first, :ended) and offer(first) == "nothing" and saved_texts(first) == []
}

test "a tab that was frozen goes back to the first screen as soon as it shows again" {
  tab = enter_at("/")
  tab.hide()
  tab.store(:local, "journal/bookmark", none, is_heard: false)
  tab.show()
  expect was_sent_back(tab, :ended)
}
