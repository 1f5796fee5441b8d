// The browser refuses two steps in every three, so that each kind of step has to make up for the
// ones before it. A second tab has the journal open, and shows what has really been saved.
import test_tabs { css, open_tab, role }
import ./frames { KnownSeeds }
import ./helpers { listed, listing_of, open_with, play_figure, press_on_verdict }
import ./samples { played }
import ./seeds { Seeds }

with test_tabs, Seeds = KnownSeeds {}

// "+" is a find, "-" is a miss, and the rest are buttons.
const finished: List<Text> = ["Enter the forest", "+", "Next figure", "+", "Finish here"]

const lost: List<Text> = [
  "Enter the forest", "+", "Next figure", "+", "Next figure", "-", "Next figure", "-",
  "Next figure", "-", "See your results",
]

test "once any step has found room, what's saved is what the player was shown" {
  set_time_limit(5m)
  (steps, offset) = (each(finished, lost), each(0..3))
  (tab, reader) = (open_with([]), open_tab("/"))
  reader.click("Journal")
  var plan = ""
  for i, step in steps + ["Go in again"] {
    has_room = i % 3 == offset
    tab.set_storage_full(not has_room)
    if step is "+" | "-" {
      play_figure(tab, plan.size, step == "+")
      plan += step
    } else if step is "Enter the forest" | "Go in again" {
      tab.click(step)
    } else {
      press_on_verdict(tab, step)
    }

    // Nothing floats over the page, where it could hide a button or the clearing.
    expect tab.texts(css("body > :not(.app)")).all(text => text.is_blank())

    // Ending an outing whose figures are all saved takes no room.
    needs_room = not (step is "Finish here" | "See your results" and (i - 1) % 3 == offset)
    expect tab.count(role(:alert)) == Int(needs_room and not has_room)

    if not has_room { continue }
    expect listed(reader) == if plan == "" { [] } else { [listing_of(plan)] }
    expect reader.texts(css(".best")).first()
      == played(plan).least_share().map(share => "Your best so far is {share}%.")
  }
}
