import test_tabs { BrowserTab, css, open_tab }
import ./frames { KnownSeeds, known_seed }
import ./helpers { enter_at, go_on, offer, play_figure, play_figures, play_outing, standing }
import ./seeds { Seeds }

with test_tabs, Seeds = KnownSeeds {}

fn says_unkept(tab: BrowserTab) -> Bool {
  tab.is_visible("This browser won't save, so this outing isn't being kept.")
}

fn open_full(address: Str) -> BrowserTab {
  tab = open_tab(address)
  tab.set_frame_rate(20)
  tab.set_storage_full(true)
  tab.click("Enter the forest")
  tab
}

test "with storage full, the game goes on, and says that the outing isn't being kept" {
  set_time_limit(2m)
  tab = open_full("/")
  expect says_unkept(tab)
  play_outing(tab, "++", seed: known_seed)
  expect tab.texts(css(".threshold strong")) == ["100%"] and says_unkept(tab)
}

test "a linked outing has nothing to save" { expect not says_unkept(open_full("/?forest=7")) }

type Step = a_look | a_miss | carrying_on | a_new_outing

test "a step that couldn't be saved can't be taken back by a reload" {
  set_time_limit(2m)
  step = each(Step.all)
  tab = enter_at("/")
  play_figures(tab, "-")
  if step == :a_miss { go_on(tab) }
  if step is :carrying_on | :a_new_outing { tab.reload() }
  expect not says_unkept(tab)

  tab.set_storage_full(true)
  match step {
    :a_look => go_on(tab)
    :a_miss => play_figure(tab, 1, false)
    :carrying_on => {
      tab.click("Carry on")
      go_on(tab)
    }
    :a_new_outing => tab.click("Enter the forest")
  }

  expect says_unkept(tab)
  tab.reload()
  expect offer(tab) == "nothing" and tab.stored_keys(:local) == ["journal/1"]
}

test "once there's room again, the whole outing is saved" {
  set_time_limit(2m)
  tab = open_full("/")
  play_figures(tab, "-+", seed: known_seed)
  tab.set_storage_full(false)
  go_on(tab)
  expect not says_unkept(tab)

  tab.reload()
  expect offer(tab) == "figure 3, at 100%"
  tab.click("Carry on")
  expect standing(tab) == ("100%", 1, 2)
}
