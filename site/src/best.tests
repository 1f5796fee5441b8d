import test_tabs { css, open_tab }
import ./helpers { enter_forest, go_on, play_figure, play_outing }

with test_tabs

test "a cleared level is remembered, even if the outing is abandoned" {
  tab = enter_forest()
  play_figure(tab, 0, true)
  expect open_tab("/").count(css(".best")) == 0
  go_on(tab)
  play_figure(tab, 1, true)
  tab.reload()
  expect tab.texts(css(".best")) == ["Your best so far is 100% shared motion."]
}

test "a worse outing doesn't replace the best, even one that another tab has just saved" {
  tab = enter_forest()
  tab.store(:local, "best", `{"least_share":35}`)
  play_outing(tab, "++")
  expect tab.texts(css(".threshold strong")) == ["100%"]
  expect tab.texts(css(".best")) == ["Your best so far is 35%."]
}

test "the game goes on when the best can't be saved" {
  tab = enter_forest()
  tab.set_storage_full(true)
  play_outing(tab, "++")
  expect tab.texts(css(".threshold strong")) == ["100%"]
}

test "a linked forest sets no best" {
  set_time_limit(2m)
  tab = enter_forest()
  play_outing(tab, "++")
  expect tab.texts(css(".threshold strong")) == ["100%"]
  expect tab.count(css(".best")) == 0 and tab.stored(:local, "best") is none
}

test "going in again takes the forest out of the address" {
  tab = enter_forest()
  play_outing(tab, "-")
  tab.click("Go in again")
  expect tab.address() == "/"
}
