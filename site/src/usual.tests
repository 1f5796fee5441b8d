import test_tabs { BrowserTab, css }
import ./frames { KnownSeeds }
import ./helpers { gauge_percent, listed, open_with, play_figures, play_outing }
import ./seeds { Seeds }

with test_tabs, Seeds = KnownSeeds {}

fn open_journal(plans: [Str]) -> BrowserTab {
  tab = open_with(plans)
  tab.click("Journal")
  tab
}

fn need(tab: BrowserTab) -> Text { tab.texts(css(".threshold strong")).join(",") }

fn rates(tab: BrowserTab) -> List<Text> { tab.texts(css(".rates dd")) }

fn unseen(tab: BrowserTab, part: Str) -> List<Text> {
  tab.texts(css(".unseen-parts .tallies div", showing: part))
}

test "a third outing measures the usual need, which then shows wherever the best does" {
  set_time_limit(3m)
  tab = open_with(["++---", "++++---"])
  tab.store(:local, "best", `{"least_share":70}`)
  expect tab.count(css(".usual")) == 0
  tab.click("Journal")
  expect need(tab) == "Not measured yet"
  expect tab.texts(css(".threshold .lead")) == ["It takes 3 outings, and you have 2."]

  tab.click("Back")
  tab.click("Enter the forest")
  play_outing(tab, "+-+++--")
  expect tab.texts(css(".best, .usual")) == ["Your best so far is 70%.", "Your usual need is 88%."]

  tab.click("Journal")
  expect listed(tab) == ["100% (4 of 7)", "70% (4 of 7)", "100% (2 of 5)"]
  expect rates(tab)[..4] == ["7 of 8 , held", "3 of 8", "0 of 3", "Not tried"]
  expect tab.texts(css(".rates dt"))[..3] == ["100%", "70%", "50%"]
  expect gauge_percent(tab, ".rates div:nth-child(2)") == 37

  // No find paints the legs, and every find paints the body.
  expect unseen(tab, "Legs") == ["Legs 19 of 19"] and unseen(tab, "Body") == ["Body 9 of 19"]
  expect need(tab) == "88%" and tab.has_text(css(".threshold"), "hold is 100%, and this is where")

  tab.click(css(".outings tr:last-child button"))
  expect tab.texts(css(".usual")) == ["Your usual need is 88%."]
  tab.reload()
  expect tab.texts(css(".usual")) == ["Your usual need is 88%."]
}

test "the journal gives the need, or says what's lacking" {
  set_time_limit(2m)
  (plans, share, words) = each(
    ("++++ ++++ ++++", "70% or less", "hold is 70%, and you've had under 4 tries at 50%."),
    ("--- --- ---", "Not measured yet", "It takes a held level, and you have none yet."),
    ("-++-- -++-- -++--", "100%", "on the way to 70%."),
    ("++--++++- ++-+++++-- ++---", "44%", "hold is 50%"),
    ("++++++++++++++++ ++++++++++++++++ -", "8% or less", "the forest has nothing fainter."),
    ("", "Not measured yet", "It takes 3 outings, and you have 0. It takes a held level"),
  )

  tab = open_journal(plans.split(' ').list().filter(plan => plan != ""))
  expect need(tab) == share and tab.has_text(css(".threshold .lead"), words)
  tab.click("Back")
  expect tab.texts(css(".usual")).join(",")
    == if share == "Not measured yet" { "" } else { "Your usual need is {share}." }
}

test "an eleventh outing is listed, but pushes the first out of the pool" {
  tab = open_journal(["++++++"] + List.filled(10, "++---"))
  expect listed(tab).size == 11 and listed(tab)[10] == "50% (6 of 6)"
  expect rates(tab)[..3] == ["20 of 20 , held", "0 of 30", "Not tried"] and need(tab) == "90%"
  expect unseen(tab, "Legs") == ["Legs 50 of 50"]
}

test "the unfinished outing is pooled, and a linked one isn't" {
  set_time_limit(2m)
  tab = open_with(["++", "++"], address: "/?forest=7")
  tab.click("Enter the forest")
  play_outing(tab, "+")
  tab.click("Journal")
  expect rates(tab)[0] == "4 of 4 , held" and need(tab) == "Not measured yet"

  tab.click("Back")
  tab.click("Go in again")
  play_figures(tab, "-")
  tab.reload()
  tab.click("Journal")
  expect rates(tab)[0] == "4 of 5 , held" and need(tab) == "100% or less"
}
