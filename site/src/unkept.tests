import test_tabs { BrowserTab, css, open_tab, role }
import ./frames { KnownSeeds }
import ./helpers {
  clear_journal, enter_at, go_on, listed, offer, open_with, play_figure, play_figures, play_outing,
  press_on_verdict, standing, store_bookmark,
}
import ./seeds { Seeds }

with test_tabs, Seeds = KnownSeeds {}

fn says_unkept(tab: BrowserTab) -> Bool {
  tab.is_visible("This browser won't save, so this outing isn't being kept.")
}

test "with storage full, the game goes on, and says that the outing isn't being kept" {
  set_time_limit(2m)
  tab = enter_at("/", is_full: true)
  expect says_unkept(tab)
  play_outing(tab, "++")
  expect tab.texts(css(".threshold strong")) == ["100%"] and says_unkept(tab)
}

test "a linked outing has nothing to save" {
  expect not says_unkept(enter_at("/?forest=7", is_full: true))
}

type Step = a_look | a_miss | carrying_on | a_new_outing

test "a step that couldn't be saved can't be taken back by a reload" {
  set_time_limit(2m)
  step = each(Step.all)
  tab = enter_at("/")
  play_figures(tab, "-")
  if step == :a_miss { go_on(tab) }
  if step is :carrying_on | :a_new_outing { tab.reload() }
  expect not says_unkept(tab)

  tab.set_storage_full(true)
  match step {
    :a_look => go_on(tab)
    :a_miss => play_figure(tab, 1, false)
    :carrying_on => {
      tab.click("Carry on")
      go_on(tab)
    }
    :a_new_outing => tab.click("Enter the forest")
  }

  expect says_unkept(tab)
  tab.reload()
  expect offer(tab) == "nothing" and tab.stored_keys(:local) == ["journal/1"]
}

test "once there's room again, the whole outing is saved" {
  set_time_limit(2m)
  tab = enter_at("/", is_full: true)
  play_figures(tab, "-+")
  tab.set_storage_full(false)
  go_on(tab)
  expect not says_unkept(tab)

  tab.reload()
  expect offer(tab) == "figure 3, at 100%"
  tab.click("Carry on")
  expect standing(tab) == ("100%", 1, 2)
}

fn listed_after_reload(tab: BrowserTab) -> List<Text> {
  tab.reload()
  tab.click("Journal")
  listed(tab)
}

// Stays at a third miss that the browser has refused, and makes room. It has saved the first two
// unless it was full from the start.
fn miss_last_unsaved(is_full_from_start: Bool) -> BrowserTab {
  tab = enter_at("/", is_full: is_full_from_start)
  play_figures(tab, "--")
  go_on(tab)
  tab.set_storage_full(true)
  play_figure(tab, 2, false)
  expect says_unkept(tab)
  tab.set_storage_full(false)
  tab
}

test "See your results saves a last verdict that was refused" {
  set_time_limit(2m)
  tab = miss_last_unsaved(each(false, true))
  press_on_verdict(tab, "See your results")
  expect tab.is_visible("Go in again") and tab.count(css(".notice")) == 0
  tab.click("Journal")
  expect listed(tab) == ["Not measured (0 of 3)"]
  expect listed_after_reload(tab) == ["Not measured (0 of 3)"]
}

test "if there's still no room, the results say that the outing isn't being kept" {
  set_time_limit(2m)
  tab = miss_last_unsaved(false)
  tab.set_storage_full(true)
  press_on_verdict(tab, "See your results")
  expect tab.is_visible("Go in again") and says_unkept(tab)
}

test "an outing that clears the last level with the storage full is saved with its results" {
  set_time_limit(2m)
  tab = open_with(["+-+-" + "+".repeat(15)])
  tab.store(:local, "best", `{"least_share":12}`)
  store_bookmark(tab, number: 1, seed: 5, figures_met: 20)
  tab.click("Carry on")
  tab.set_storage_full(true)
  play_figure(tab, 19, true)
  tab.set_storage_full(false)
  press_on_verdict(tab, "See your results")
  expect listed_after_reload(tab) == ["8% (18 of 20)"]
  expect tab.texts(css(".best")) == ["Your best so far is 8%."]
}

test "an ended outing that another tab has cleared stays out of the journal, saved or not" {
  set_time_limit(2m)
  was_saved = each(true, false)
  tab = if was_saved { enter_at("/") } else { miss_last_unsaved(false) }
  if was_saved { play_figures(tab, "---") }
  clear_journal(open_tab("/"))
  press_on_verdict(tab, "See your results")
  expect tab.count(css(".notes li")) == 3 and says_unkept(tab) == not was_saved
  expect listed_after_reload(tab) == []
}

test "going in again doesn't save an outing that was cleared from its own results" {
  tab = enter_at("/", is_full: true)
  play_outing(tab, "-")
  tab.set_storage_full(false)
  clear_journal(tab)
  tab.click("Back")
  tab.click("Go in again")
  expect listed_after_reload(tab) == []
}

test "a late save leaves alone the outing that another tab has begun meanwhile" {
  set_time_limit(2m)
  (is_full_from_start, plan) = (each(false, true), each("", "+"))
  tab = miss_last_unsaved(is_full_from_start)
  other = enter_at("/")
  play_figures(other, plan)
  press_on_verdict(tab, "See your results")

  // An outing that was never saved has lost its number to the new one.
  expect tab.count(css(".notes li")) == 3 and says_unkept(tab) == is_full_from_start
  newer: List<Text> = if plan == "" { [] } else { ["Not measured (1 of 1)"] }
  older: List<Text> = if is_full_from_start { [] } else { ["Not measured (0 of 3)"] }
  expect listed_after_reload(tab) == newer + older
  expect standing(other) == ("100%", plan.size, 3) and offer(open_tab("/")) == "figure 1, at 100%"
}

test "carrying on another tab's outing from the results saves this one first" {
  set_time_limit(2m)
  tab = miss_last_unsaved(false)
  tab.set_storage_full(true)
  press_on_verdict(tab, "See your results")
  tab.set_storage_full(false)
  play_figures(enter_at("/"), "-")
  tab.click("Journal")
  tab.click("Carry on")
  expect listed_after_reload(tab) == ["Not measured (0 of 1)", "Not measured (0 of 3)"]
}

test "a best that can't be saved gets no notice but the panel's" {
  set_time_limit(2m)
  tab = enter_at("/", window: (390, 844), is_full: true)
  play_figures(tab, "++")
  expect says_unkept(tab) and tab.count(role(:alert)) == 1
  expect not tab.screen().contains("couldn't be saved")
}

test "the next step that finds room saves the best too, unless a better one is there" {
  set_time_limit(2m)
  (window, label, earlier) = each(
    ((390, 844), "Finish here", none),
    ((844, 390), "Next figure", none),
    ((390, 844), "Finish here", some(70)),
  )

  tab = open_with([])
  tab.resize(window.0, window.1)
  if earlier is some(share) { tab.store(:local, "best", "\{\"least_share\":{share}}") }
  tab.set_storage_full(true)
  tab.click("Enter the forest")
  play_figures(tab, "++")
  tab.set_storage_full(false)
  press_on_verdict(tab, label)
  expect listed_after_reload(tab) == ["100% (2 of 2)"]
  expect tab.texts(css(".best")) == ["Your best so far is {earlier else 100}%."]
}

test "a refused best outlasts a worse one, from a later outing or another tab, and not a better" {
  set_time_limit(3m)
  others = each(100, 50)
  tab = enter_at("/", is_full: true)
  play_outing(tab, "++++")
  tab.click("Go in again")
  play_figures(tab, "++")
  tab.store(:local, "best", "\{\"least_share\":{others}}")
  tab.set_storage_full(false)
  press_on_verdict(tab, "Finish here")
  expect tab.texts(css(".best")) == ["Your best so far is {min(70, others)}%."]
  expect tab.stored(:local, "best") == "\{\"least_share\":{min(70, others)}}"
  expect tab.count(role(:alert)) == 0
}
