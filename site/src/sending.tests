// The link on a verdict.
import json
import test_tabs { BrowserTab, becomes_true, css, open_tab, wait }
import ./frames { KnownSeeds, known_seed }
import ./helpers {
  WindowSize, copy_label, copy_link, enter_at, enter_forest, go_on, is_in_view, listed, offer,
  open_with, picture_of, play_figure, play_figures, press_on_verdict, reveal_blob, saved_texts,
  standing, store_bookmark, wait_for_stop, wait_out_verdict_pause,
}
import ./invite { Copier }
import ./link { trail_of }
import ./samples { first_walks, sample }
import ./seeds { Seeds }

with test_tabs, Seeds = KnownSeeds {}

fn code_in(link: Str) -> Str {
  expect link.starts_with("http")
  link.cut_text("/?forest=").1 else panic("the link names no forest")
}

// How many of the forest's first 20 figures the link sets, before it sets some other.
fn figures_set(link: Str, seed: Int = known_seed) -> Int {
  trail = trail_of(code_in(link)) else panic("the link can't be read")
  walks = first_walks(20, seed: seed)
  List.filled_by(20, number => trail.walk(number) == walks[number]).find(false) else 20
}

fn verdict_of(tab: BrowserTab) -> List<Text> {
  tab.texts(css(".panel :is(hgroup, .match, .cells, .parts)"))
}

test "a friend meets the figures that were revealed, and copying changes nothing" {
  set_time_limit(3m)
  tab = enter_at("/")
  var verdicts = List<List<Text>>()
  for number in 0..3 {
    if number > 0 { go_on(tab) }
    play_figure(tab, number, number < 2)
    verdicts.push(verdict_of(tab))
  }

  (picture, saved) = (picture_of(tab, "#marks"), saved_texts(tab))
  link = copy_link(tab)
  expect verdict_of(tab) == verdicts[2] and picture_of(tab, "#marks") == picture
  expect standing(tab) == ("70%", 2, 2) and saved_texts(tab) == saved and tab.address() == "/"

  friend = enter_at("/?forest={code_in(link)}", browser: "friend")
  expect standing(friend) == ("100%", 0, 3)
  for number in 0..3 {
    if number > 0 { go_on(friend) }
    play_figure(friend, number, number < 2)
    expect verdict_of(friend) == verdicts[number]
  }

  expect picture_of(friend, "#marks") == picture and code_in(copy_link(friend)) == code_in(link)
  press_on_verdict(friend, "Finish here")
  expect friend.texts(css(".threshold strong")) == ["100%"] and friend.count(css(".best")) == 0
  friend.click("Journal")
  expect listed(friend) == []
}

test "opening my own link gives no look at my next figure, and plays on to its own end" {
  set_time_limit(3m)
  tab = enter_at("/")
  play_figures(tab, "-")
  peek = enter_at("/?forest={code_in(copy_link(tab))}")
  play_figures(peek, "--")
  seen = (picture_of(peek, "#marks"), peek.texts(css(".cells dd")))
  go_on(peek)
  play_figure(peek, 2, false)
  press_on_verdict(peek, "See your results")
  peek.close()

  go_on(tab)
  play_figure(tab, 1, false)
  expect picture_of(tab, "#marks") != seen.0 and tab.texts(css(".cells dd")) != seen.1
  expect standing(tab) == ("100%", 0, 1) and offer(open_tab("/")) == "figure 2, at 100%"
}

test "each verdict offers the link afresh, and the outing counts all the same" {
  set_time_limit(3m)
  tab = enter_at("/")
  for number in 0..4 {
    if number > 0 { go_on(tab) }
    expect tab.is_visible("Watch…") and not tab.is_visible(copy_label)
    wait_for_stop(tab)
    expect not tab.is_visible(copy_label) and not tab.is_visible("Link copied")
    play_figure(tab, number, true)
    expect tab.is_visible(copy_label) and not tab.is_visible("Link copied")
    if number < 2 { expect figures_set(copy_link(tab)) == number + 1 }
  }

  press_on_verdict(tab, "Finish here")
  expect tab.texts(css(".threshold strong")) == ["70%"]
  expect tab.texts(css(".best")) == ["Your best so far is 70%."]
  link = copy_link(tab)
  expect figures_set(link) == 20

  tab.reload()
  tab.click("Journal")
  expect listed(tab) == ["70% (4 of 4)"]
  tab.click(css(".outings tbody button"))
  expect copy_link(tab) == link
}

test "an outing can be carried on after a copy, and gives the same link there" {
  set_time_limit(3m)
  tab = enter_at("/")
  play_figures(tab, "++-+")
  (verdict, link) = (verdict_of(tab), copy_link(tab))
  tab.reload()
  expect offer(tab) == "figure 4, at 70%"
  tab.click("Carry on")
  expect verdict_of(tab) == verdict and standing(tab) == ("70%", 3, 2)
  expect copy_link(tab) == link and figures_set(link) == 4
}

test "a linked outing passes on its own forest, and stays out of the journal" {
  set_time_limit(2m)
  tab = enter_forest()
  play_figures(tab, "+-")
  link = copy_link(tab)
  expect code_in(link) == "7" and figures_set(link, seed: 7) == 20 and saved_texts(tab) == []
}

data RefusingCopier {}

RefusingCopier is Copier {
  fn copy_text(self, _text: Str) -> Copier.copy_text { :refused }
}

test "a link that the browser won't copy is shown, at just the verdict where it's asked for"
    with Copier = RefusingCopier {} {
  set_time_limit(2m)
  tab = enter_at("/")
  for number in 0..3 {
    if number > 0 { go_on(tab) }
    play_figure(tab, number, false)
    expect tab.count(css(".panel input")) == 0
    press_on_verdict(tab, copy_label)
    expect becomes_true(1s, () => tab.count(css(".panel input")) == 1)
    expect figures_set(tab.value("The browser wouldn't copy it, so here it is")) == number + 1
    expect not tab.is_visible("Link copied")
  }

  press_on_verdict(tab, "See your results")
  expect tab.count(css(".notes li")) == 3 and tab.count(css("input")) == 0
}

test "outings that were saved before verdicts had links give theirs" {
  set_time_limit(2m)
  tab = open_with(["++---"])
  tab.store(:local, "journal/2", json.encode(sample("++-", seed: 9)))
  store_bookmark(tab, number: 2, seed: 9, figures_met: 3)
  tab.reload()
  tab.click("Journal")
  expect listed(tab) == ["100% (2 of 3)", "100% (2 of 5)"]
  tab.click(css(".outings tr:last-child button"))
  expect tab.count(css(".notes canvas")) == 5 and code_in(copy_link(tab)) == "5"

  tab.click("Back to the journal")
  tab.click("Carry on")
  expect tab.is_visible("A lantern goes out. You have 2 left.") and standing(tab) == ("70%", 2, 2)
  expect figures_set(copy_link(tab), seed: 9) == 3
}

test "an outing that isn't being kept gives its link too" {
  tab = enter_at("/", is_full: true)
  play_figures(tab, "-")
  expect figures_set(copy_link(tab)) == 1 and tab.count(css(".unkept")) == 1
}

const windows = [(1280, 800), (390, 844), (844, 390)]

fn open_blob_verdict(window: WindowSize) -> BrowserTab {
  tab = enter_at("/?forest=7", window: window, has_touch: true)
  reveal_blob(tab)
  wait_out_verdict_pause()
  tab
}

fn is_ready_to_go_on(tab: BrowserTab, window: WindowSize) -> Bool {
  tab.is_focused("Next figure") and is_in_view(tab, "Next figure", window)
}

type Hand = nobody | finger | keyboard

test "in each window, the button can be reached, and Next figure keeps the focus and stays in view" {
  set_time_limit(3m)
  (window, hand) = (each(windows), each(Hand.all))
  tab = open_blob_verdict(window)
  expect is_ready_to_go_on(tab, window) and tab.texts(css(".ghost")) == [copy_label]
  expect not tab.bounding_box(copy_label).overlaps(tab.bounding_box(css("#moss")))
  match hand {
    :nobody => {}
    :finger => {
      tab.scroll_by(css("#moss"), 0, 5000)
      expect is_in_view(tab, copy_label, window)
      tab.tap(copy_label)
    }
    :keyboard => {
      tab.press("tab")
      expect tab.is_focused(copy_label) and is_in_view(tab, copy_label, window)
      tab.press("enter")
    }
  }

  if hand != :nobody { expect becomes_true(1s, () => tab.is_visible("Link copied")) }
  expect is_ready_to_go_on(tab, window)
  tab.press("enter")
  expect tab.is_visible("Watch…")
}

test "a link to copy by hand comes into view, and leaves Next figure there"
    with Copier = RefusingCopier {} {
  set_time_limit(2m)
  window = each(windows)
  tab = open_blob_verdict(window)
  tab.tap(copy_label)
  wait(1s)
  expect is_in_view(tab, "The browser wouldn't copy it, so here it is", window)
  expect is_ready_to_go_on(tab, window) and not tab.overflows_horizontally(css("html"))
}

test "holding Enter on the button copies the link, and doesn't leave the verdict" {
  tab = open_blob_verdict(windows[0])
  tab.press("tab")
  tab.key_down("enter")
  for _ in 0..3 {
    wait(500ms)
    tab.key_repeat("enter")
  }

  tab.key_up("enter")
  expect tab.is_visible("Link copied") and tab.is_focused("Next figure")
}
