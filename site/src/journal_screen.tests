import json
import test_tabs { BrowserTab, TestColor, css, open_blank_tab, open_tab, role, wait }
import time { Date }
import ./frames { KnownSeeds }
import ./helpers {
  copy_link, enter_at, go_on, listed, offer, open_with, picture_of, play_figure, play_figures,
  play_outing, press_on_verdict, says_luck, standing,
}
import ./samples { sample, sample_day }
import ./seeds { Seeds }

with test_tabs, Seeds = KnownSeeds {}

test "the journal opens from the first screen and from the results, and leads back there" {
  set_time_limit(2m)
  tab = open_with(["++---", "++++---"])
  tab.click("Freeze it")
  tab.press_in("Journal", "enter")
  expect listed(tab) == ["70% (4 of 7)", "100% (2 of 5)"]
    and tab.is_focused(css(".journal .headline"))
  tab.press_in("Back", "enter")
  expect tab.is_visible("Let it move") and tab.is_focused("Journal")

  tab.click("Enter the forest")
  play_outing(tab, "+-")
  results = tab.texts(css(".results"))
  tab.click("Journal")
  expect listed(tab) == ["Not measured (1 of 2)", "70% (4 of 7)", "100% (2 of 5)"]
  expect tab.texts(css(".outings td:first-child"))
    == ["Mar 1, 2027", "Feb 14, 2027", "Feb 14, 2027"]
  tab.click("Back")
  expect tab.texts(css(".results")) == results
}

test "an outing's day is the player's own, and stays when it's carried on later" {
  tab = open_blank_tab()
  tab.set_time_zone("Pacific/Honolulu")
  tab.visit("/")
  tab.click("Enter the forest")
  tab.visit("/")
  tab.click("Journal")
  wait(48h)
  tab.click("Back")
  tab.click("Carry on")
  tab.click("I saw nothing")
  tab.reload()
  tab.click("Journal")
  expect tab.texts(css(".outings td:first-child")) == ["Feb 28, 2027 Unfinished"]
}

test "entering the forest ends the unfinished outing, and the new one is listed at its first reveal" {
  set_time_limit(2m)
  tab = enter_at("/")
  play_figures(tab, "+")
  go_on(tab)
  wait(2s)
  tab.reload()
  tab.click("Enter the forest")
  reader = open_tab("/")
  reader.click("Journal")
  expect listed(reader) == ["Not measured (1 of 1)"] and reader.count(css(".outings .badge")) == 0

  play_figure(tab, 0, false)
  expect listed(reader) == ["Not measured (0 of 1)", "Not measured (1 of 1)"]
  expect reader.texts(css(".outings tr:first-child .badge")) == ["Unfinished"]
}

test "the unfinished outing offers only to carry on, and on a link's page not even that" {
  tab = enter_at("/")
  play_figures(tab, "+")
  tab.visit("/?forest=7")
  tab.click("Journal")
  expect listed(tab) == ["Not measured (1 of 1)"] and tab.is_visible("Unfinished")
  expect tab.count(css(".outings tbody :is(button, a)")) == 0

  tab.visit("/")
  tab.click("Journal")
  expect tab.texts(css(".outings tbody :is(button, a)")) == ["Carry on"]
  tab.click("Carry on")
  expect tab.is_visible("You found the stag.") and standing(tab) == ("100%", 1, 3)
}

test "a best from before there was a journal stays, and the journal is empty" {
  tab = open_blank_tab()
  tab.store(:local, "best", `{"least_share":35}`)
  tab.visit("/")
  expect tab.texts(css(".best")) == ["Your best so far is 35% shared motion."]
  tab.click("Journal")
  expect listed(tab) == [] and tab.has_text(css(".outings"), "There are none yet.")
}

test "a damaged outing is left out, and the others stay" {
  tab = open_with(["++---", "+---", "++++---"])
  tab.store(:local, "journal/2", each(`{"day":`, json.encode(sample("----"))))
  tab.store(:local, each("journal/03", "journal/oak", "journal/bookmark"), json.encode(sample("+")))
  tab.reload()
  tab.click("Journal")
  expect listed(tab) == ["70% (4 of 7)", "100% (2 of 5)"]
}

test "a damaged outing can't be carried on as if it had revealed nothing" {
  tab = enter_at("/")
  play_figures(tab, "-")
  tab.store(:local, "journal/1", "moss")
  tab.reload()
  expect offer(tab) == "nothing"
}

test "an outing whose bookmark is damaged is listed as ended" {
  set_time_limit(2m)
  tab = enter_at("/")
  play_figures(tab, "++-")
  tab.store(:local, "journal/bookmark", "moss")
  tab.reload()
  expect offer(tab) == "nothing"
  tab.click("Journal")
  expect listed(tab) == ["100% (2 of 3)"] and not tab.is_visible("Unfinished")
  expect tab.texts(css(".outings tbody button")) == ["Results"]
}

test "the oldest of 20 drops out at a new outing's first reveal, and the best stays" {
  set_time_limit(2m)
  tab = open_with(["++++++"] + List.filled(20, "++---"))
  tab.store(:local, "journal/9", "damaged, so it takes no place")
  tab.store(:local, "best", `{"least_share":50}`)
  tab.click("Enter the forest")
  reader = open_tab("/")
  reader.click("Journal")
  expect listed(reader) == List<Text>.filled(19, "100% (2 of 5)") + ["50% (6 of 6)"]

  play_outing(tab, "++---")
  expect listed(reader) == List<Text>.filled(20, "100% (2 of 5)")
  expect tab.stored(:local, "journal/1") is none and tab.stored(:local, "journal/2") is not none
  expect tab.texts(css(".best")) == ["Your best so far is 50%."]
}

// What the results show of an outing, with its pictures and its link.
fn report_of(tab: BrowserTab) -> (List<Text>, List<TestColor>, Text) {
  pictures =
    List.filled_by(tab.count(css(".notes canvas")), i => ".notes li:nth-child({i + 1}) canvas")
  (
    tab.texts(css(".threshold :is(strong, .lead, .best), .tallies, .notes")),
    pictures.flat_map(picture => picture_of(tab, picture)),
    copy_link(tab),
  )
}

test "an outing that was carried on is listed once, and shows the same results again" {
  set_time_limit(3m)
  tab = enter_at("/")
  play_figures(tab, "++-+")
  tab.reload()
  tab.click("Carry on")
  go_on(tab)
  play_figure(tab, 4, true)
  press_on_verdict(tab, "Finish here")
  report = report_of(tab)
  expect report.1.size == 5 * 96 and report.2.ends_with("/?forest=5")

  tab.reload()
  tab.click("Journal")
  expect listed(tab) == ["70% (4 of 5)"]
  tab.click(css(".outings tbody button"))
  expect report_of(tab) == report and tab.is_visible("Your outing of Mar 1, 2027")
}

test "each ended outing opens its own results, by keyboard too, beside a damaged one" {
  tab = open_with(["++---", "+---", "++++---"])
  tab.store(:local, "journal/2", "moss")
  tab.store(:local, "journal/3", json.encode(sample("++++---", seed: 9)))
  tab.click("Journal")
  for (row, share, figures, seed) in [(1, "70%", 7, 9), (2, "100%", 5, 5)] {
    button = css(".outings tr:nth-child({row}) button")
    tab.press_in(button, "enter")
    expect tab.texts(css(".threshold strong")) == [share] and tab.count(css(".notes li")) == figures
    expect says_luck(tab) == (share == "100%")
    expect copy_link(tab).ends_with("/?forest={seed}")
    tab.press_in("Back to the journal", "enter")
    expect tab.is_focused(button)
  }
}

test "the chart has each listed outing at its result, from the oldest to the newest" {
  tab = open_with(["++++++", "+---", "++---"] + List.filled(8, "++++"))
  tab.click("Journal")
  expect tab.count(css(".chart circle")) == 11
  for i, label in ["50%", "None", "100%", "70%"] {
    (dot, next) =
      (css(".chart circle:nth-of-type({i + 1})"), css(".chart circle:nth-of-type({i + 2})"))
    expect tab.attribute(dot, "cy") == tab.attribute(css(".chart text", text: label), "y")
    expect (tab.attribute(dot, "class") == "filled") == (label != "None")
    expect tab.bounding_box(dot).x < tab.bounding_box(next).x
  }
}

test "clearing asks first, and then removes every outing but not the best" {
  set_time_limit(2m)
  tab = open_with(["++++++", "++---", "++---"])
  tab.store(:local, "best", `{"least_share":50}`)
  tab.store(:local, "journal/0", "moss")
  tab.click("Enter the forest")
  play_figures(tab, "-")
  tab.reload()
  expect tab.count(css(".usual")) == 1
  tab.click("Journal")
  saved = tab.stored_keys(:local)

  tab.click("Clear the journal")
  tab.click("Keep it")
  tab.press_in("Clear the journal", "enter")
  tab.press("escape")
  expect listed(tab).size == 4 and tab.stored_keys(:local) == saved

  tab.click("Clear the journal")
  tab.click("Clear it")
  expect listed(tab) == [] and tab.texts(css(".threshold strong")) == ["Not measured yet"]
  expect tab.stored_keys(:local) == ["best"]
  tab.click("Back")
  for _ in 0..2 {
    expect offer(tab) == "nothing"
    expect tab.texts(css(".best, .usual")) == ["Your best so far is 50% shared motion."]
    tab.reload()
  }
}

test "the list keeps the order of play, whatever the clock said" {
  tab = open_with(["++", "+", "-"])
  for (key, plan, day) in [("journal/1", "++", "9999-12-31"), ("journal/3", "-", "0001-01-01")] {
    tab.store(:local, key, json.encode(sample(plan)).replace("2027-02-14", day))
  }

  tab.click("Journal")
  expect listed(tab) == ["Not measured (0 of 1)", "Not measured (1 of 1)", "100% (2 of 2)"]
}

test "the list and its buttons have names, and its headings don't sort it" {
  tab = open_with(["++++---"])
  tab.store(:local, "journal/2", json.encode(sample("++", day: Date { ..sample_day, day: 15 })))
  tab.click("Journal")
  expect tab.name_of(role(:table)) == "Your outings, newest first"
  for i, heading in ["Began", "Result", "Found"] {
    target = css(".outings th:nth-child({i + 1})")
    expect tab.texts(target) == [heading]
    tab.click(target)
    expect listed(tab) == ["100% (2 of 2)", "70% (4 of 7)"]
  }

  expect [1, 2].map(row => tab.name_of(css(".outings tr:nth-child({row}) button")))
    == ["Results of Feb 15, 2027: 100%, 2 of 2 found", "Results of Feb 14, 2027: 70%, 4 of 7 found"]
}
