import test_tabs { BrowserTab, css, open_tab, role }
import ./frames { KnownSeeds }
import ./helpers {
  copy_link, enter_at, enter_forest, go_on, linked_seed, play_figure, play_figures, play_outing,
  says_luck,
}
import ./link { code_of }
import ./samples { first_walks }
import ./seeds { Seeds }

// So fresh figures are those of `known_seed`, which aren't the link's.
with test_tabs, Seeds = KnownSeeds {}

fn says_linked(tab: BrowserTab) -> Bool {
  tab.is_visible("A linked forest doesn't count toward your best.")
}

test "a cleared level is remembered, even if the outing is abandoned" {
  set_time_limit(2m)
  tab = enter_at("/")
  play_figure(tab, 0, true)
  expect open_tab("/").count(css(".best")) == 0
  go_on(tab)
  play_figure(tab, 1, true)
  tab.reload()
  expect tab.texts(css(".best")) == ["Your best so far is 100% shared motion."]
}

test "a worse outing doesn't replace the best, even one that another tab has just saved" {
  set_time_limit(2m)
  tab = enter_at("/")
  tab.store(:local, "best", `{"least_share":35}`)
  play_outing(tab, "++")
  expect tab.texts(css(".threshold strong")) == ["100%"]
  expect tab.texts(css(".best")) == ["Your best so far is 35%."]
}

test "a damaged best is passed over in silence, and the next result replaces it" {
  set_time_limit(2m)
  tab = enter_at("/")
  play_figures(tab, "+")
  go_on(tab)
  damaged = each("moss", `{"least_share":101}`)
  tab.store(:local, "best", damaged)
  tab.reload()
  expect tab.count(css(".best, .notice")) == 0 and tab.count(role(:alert)) == 0

  tab.click("Carry on")
  play_figure(tab, 1, true)
  tab.reload()
  expect tab.texts(css(".best")) == ["Your best so far is 100% shared motion."]
  expect tab.stored(:local, "best.unread") == damaged
}

test "a linked forest sets no best, and the fresh figures after it do" {
  set_time_limit(2m)
  tab = enter_forest()
  play_outing(tab, "++")
  expect tab.texts(css(".threshold strong")) == ["100%"] and says_linked(tab) and says_luck(tab)
  expect tab.count(css(".best")) == 0 and tab.stored(:local, "best") is none

  tab.click("Go in again")
  expect tab.address() == "/"
  play_outing(tab, "++")
  expect tab.texts(css(".best")) == ["Your best so far is 100%."] and not says_linked(tab)
}

test "nor does a link that spells out its figures, which is never saved and can be passed on" {
  set_time_limit(2m)
  address = "/?forest={code_of(:opening(first_walks(2, seed: linked_seed)))}"
  tab = enter_at(address)
  play_outing(tab, "++-", seed: linked_seed)
  expect tab.texts(css(".notes h3")) == ["Stag, found", "Fox, found", "Moose, got away"]
  expect tab.texts(css(".threshold strong")) == ["100%"] and says_linked(tab)
  expect tab.stored_keys(:local) == []

  expect copy_link(tab).ends_with(address)
  tab.click("Go in again")
  expect tab.address() == "/"
}

test "a linked forest doesn't better a saved best" {
  set_time_limit(2m)
  tab = enter_forest()
  tab.store(:local, "best", `{"least_share":100}`)
  play_outing(tab, "++++")
  expect tab.texts(css(".threshold strong")) == ["70%"] and says_linked(tab) and not says_luck(tab)
  expect tab.texts(css(".best")) == ["Your best so far is 100%."]
  expect tab.stored(:local, "best") == `{"least_share":100}`
}

test "a link that names no forest gets fresh figures, which count" {
  set_time_limit(2m)
  tab = enter_at("/?forest=oak")
  play_outing(tab, "++")
  expect tab.texts(css(".best")) == ["Your best so far is 100%."] and not says_linked(tab)
}

test "a reload keeps the link until going in again, which takes just the forest out of the address" {
  set_time_limit(2m)
  tab = enter_at("/?forest=7&from=ann&forest=8#top")
  tab.reload()
  tab.click("Enter the forest")
  play_outing(tab, "-")
  expect says_linked(tab)

  tab.click("Go in again")
  expect tab.address() == "/?from=ann#top"
  tab.reload()
  tab.click("Enter the forest")
  play_outing(tab, "+")
  expect tab.texts(css(".notes h3")) == ["Stag, found"] and not says_linked(tab)
}
