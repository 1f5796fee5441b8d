// Two tabs play, reload and take the outing from each other at random, beside a plain model of the
// rules. A third has the journal open all the while.
import random
import test_tabs { BrowserTab, css, open_tab }
import ./frames { KnownSeeds }
import ./helpers {
  go_on, listed, listing_of, offer, open_with, play_figure, press_on_verdict, standing,
}
import ./outing { share_at }
import ./samples { played }
import ./seeds { Seeds }

with test_tabs, Seeds = KnownSeeds {}

type Screen = welcome | figure | verdict | last_verdict | results
type Step = reload | enter | carry_on | find | miss | next | finish | see_results | go_in_again

// Outings are plans, in which "+" is a find and "-" is a miss. `ended` starts with the newest, and
// `left_at` is the screen that the unfinished one has got to.
data Model {
  screens: List<Screen> = [:welcome, :welcome],
  ended: List<Text> = [],
  unfinished: Text? = none,
  left_at: Screen = :figure,
}

// A step that's listed twice is twice as likely.
fn Model.steps(self, tab: Int) -> List<Step> {
  match @screens[tab] {
    :welcome if @unfinished is none => [:enter]
    :welcome => [:enter, :carry_on, :carry_on, :carry_on, :carry_on]
    :figure => [:reload, :find, :find, :miss, :miss]
    :verdict => [:reload, :finish, :next, :next, :next, :next]
    :last_verdict => [:reload, :see_results, :see_results]
    :results => [:reload, :go_in_again]
  }
}

fn Model.end_outing(edit self) {
  if @unfinished.take() is some(plan) and plan != "" { @ended.insert(0, plan) }
}

fn Model.give_to(edit self, tab: Int, screen: Screen) {
  if @screens[1 - tab] is :figure | :verdict { @screens[1 - tab] = :welcome }
  @screens[tab] = screen
  @left_at = screen
}

fn Model.follow(edit self, tab: Int, step: Step) {
  match step {
    :reload => @screens[tab] = :welcome
    :enter | :go_in_again => {
      @end_outing()
      @unfinished = ""
      @give_to(tab, :figure)
    }
    :carry_on => @give_to(tab, copy @left_at)
    :find | :miss => {
      plan = "{@unfinished else ""}{if step == :find { "+" } else { "-" }}"
      @unfinished = plan
      @give_to(tab, if played(plan).is_over() { :last_verdict } else { :verdict })
      if played(plan).is_over() { @end_outing() }
    }
    :next => @give_to(tab, :figure)
    :finish => {
      @end_outing()
      @screens[tab] = :results
    }
    :see_results => @screens[tab] = :results
  }
}

fn perform(tab: BrowserTab, step: Step, figure: Size) {
  match step {
    :reload => tab.reload()
    :enter => tab.click("Enter the forest")
    :carry_on => tab.click("Carry on")
    :find | :miss => play_figure(tab, figure, step == :find)
    :next => go_on(tab)
    :finish => press_on_verdict(tab, "Finish here")
    :see_results => press_on_verdict(tab, "See your results")
    :go_in_again => tab.click("Go in again")
  }

  // A figure walks only when it's first met.
  expect tab.is_visible("Watch…") == (step is :enter | :next | :go_in_again)
}

fn Model.offer(self) -> Text {
  plan = @unfinished else return "nothing"
  before = if @left_at == :figure { plan[..] } else { plan[..plan.size - 1] }
  "figure {before.size + 1}, at {share_at(played(before).level())}%"
}

fn Model.listed(self) -> List<Text> {
  var plans = copy @ended
  if @unfinished is some(plan) and plan != "" { plans.insert(0, plan) }
  plans.map(plan => listing_of(plan))
}

fn expect_screen(tab: BrowserTab, screen: Screen, model: Model) {
  match screen {
    :welcome => expect offer(tab) == model.offer()
    :figure | :verdict => {
      outing = played(model.unfinished else panic("a tab is playing it"))
      finds = 2 * outing.levels_cleared + Int(outing.is_halfway())
      expect standing(tab) == ("{share_at(outing.level())}%", finds, outing.lanterns_left())
      expect tab.count(css(".match")) == Int(screen == :verdict)
    }
    :last_verdict => expect tab.is_visible("See your results")
    :results => expect tab.is_visible("Go in again")
  }
}

test "whatever two tabs do, each figure counts once, and coming back gives nothing" {
  set_time_limit(5m)
  var rng = random.new(each(1, 2, 3)), model = Model {}, turn = 0
  (tabs, reader) = ([open_with([]), open_with([])], open_tab("/"))
  reader.click("Journal")
  for _ in 0..50 {
    if rng.chance(0.25) { turn = 1 - turn }
    steps = model.steps(turn)
    step = steps[rng.below(steps.size)]
    tabs[1 - turn].hide()
    tabs[turn].show()
    perform(tabs[turn], step, model.unfinished?.size else 0)
    model.follow(turn, step)

    for i, tab in tabs { expect_screen(tab, model.screens[i], model) }
    expect listed(reader) == model.listed()
    expect reader.count(css(".outings .badge")) == Int((model.unfinished else "") != "")
  }
}
