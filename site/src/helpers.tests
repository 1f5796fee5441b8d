// What the page tests share.
import json
import math { tau }
import test_tabs { BoundingBox, BrowserTab, TestColor, becomes_true, css, open_blank_tab, wait }
import ./frames { known_seed }
import ./grid { Cell, column_of, columns, row_of }
import ./outline { Outline }
import ./parts { Part }
import ./samples { played, sample }
import ./trail
import ./walk { Walk }

pub const linked_seed = 7

// Where the middle of a cell is, in pixels from the corner of the clearing.
pub fn pixel_of(tab: BrowserTab, cell: Cell) -> (F64, F64) {
  size = tab.bounding_box(css("#moss")).width / F64(columns)
  ((F64(column_of(cell)) + 0.5) * size, (F64(row_of(cell)) + 0.5) * size)
}

pub fn mark_at(tab: BrowserTab, cell: Cell) -> TestColor {
  (x, y) = pixel_of(tab, cell)
  tab.color_at(css("#marks"), x, y)
}

pub fn moss_at(tab: BrowserTab, cells: [Cell]) -> List<TestColor> {
  cells.map(cell => {
    (x, y) = pixel_of(tab, cell)
    tab.color_at(css("#moss"), x, y)
  })
}

// A figure of the forest that `enter_forest` opens. They're numbered from 0.
pub fn walk_of_figure(number: Size) -> Walk { trail.walk_for(linked_seed, number) }

pub fn figure(number: Size) -> Outline { walk_of_figure(number).final_outline() }

pub fn cells_of(outline: Outline, part: Part) -> List<Cell> {
  List.filled_by(outline.cells.size, cell => Cell(cell)).filter(cell => outline.cells[cell] == part)
}

pub fn cell(column: Int, row: Int) -> Cell { row * columns + column }

pub type WindowSize = (Int, Int)

// One frame to a tick plays a walk at its usual pace, with less work.
fn load(tab: BrowserTab, address: Str) {
  tab.visit(address)
  tab.set_frame_rate(20)
}

// Opens the first screen with these outings saved and ended, in the order that they were played.
pub fn open_with(plans: [Str], address: Str = "/") -> BrowserTab {
  tab = open_blank_tab()
  for i, plan in plans {
    tab.store(:local, "journal/{i + 1}", json.encode(sample(plan)))
  }

  load(tab, address)
  tab
}

pub fn enter_forest() -> BrowserTab { enter_at("/?forest={linked_seed}") }

// Opens a tab, and begins an outing. With `is_full`, the browser refuses to save from the start.
pub fn enter_at(
  address: Str,
  browser: Str = "tab",
  window: WindowSize? = none,
  has_touch: Bool = false,
  is_full: Bool = false,
) -> BrowserTab {
  tab = open_blank_tab(browser: browser)
  if has_touch { tab.add_touch_screen() }
  if window is some((width, height)) { tab.resize(width, height) }
  load(tab, address)
  if is_full { tab.set_storage_full(true) }
  tab.click("Enter the forest")
  tab
}

pub fn wait_for_stop(tab: BrowserTab) {
  expect becomes_true(6s, () => tab.is_visible("It has stopped."))
}

pub fn point_at_cell(tab: BrowserTab, target: Cell) {
  (x, y) = pixel_of(tab, target)
  tab.point_at(css("#surface"), x, y)
}

pub fn drag_through(tab: BrowserTab, path: [Cell]) {
  point_at_cell(tab, path[0])
  tab.pointer_down()
  for target in path[1..] { point_at_cell(tab, target) }
  tab.pointer_up()
}

pub fn is_painted(tab: BrowserTab, target: Cell) -> Bool { mark_at(tab, target).a > 0 }

// Scribbles to and fro over the given parts of a figure, a little way in from their ends.
pub fn paint_parts(tab: BrowserTab, outline: Outline, parts: [Part]) {
  for part in parts {
    var path = List<Cell>()
    cells = cells_of(outline, part)
    for row in row_of(cells[0]) + 2..=row_of(cells[cells.size - 1]) by 6 {
      line = cells.filter(it => row_of(it) == row)
      path.extend([line[line.size / 20], line[line.size * 19 / 20]])
    }

    drag_through(tab, path)
  }
}

// Fills a disc with the outline tool, whose line adds a cell to its radius.
pub fn paint_disc(tab: BrowserTab, column: Int, row: Int, radius: F64) {
  tab.click("Outline")
  drag_through(tab, List.filled_by(25, i => {
    angle = tau * F64(i) / 24.0
    (across, down) = (radius * angle.cos(), radius * angle.sin())
    cell(
      column + across.round().to_int_clamped(-99, 99),
      row + down.round().to_int_clamped(-99, 99),
    )
  }))
}

// Covers the stag of `enter_forest` with a shapeless blob, which gets the longest verdict.
pub fn reveal_blob(tab: BrowserTab) {
  wait_for_stop(tab)
  paint_disc(tab, 62, 54, 35.5)
  tab.click("Reveal")
}

// No button on a verdict acts in its first half second.
pub fn wait_out_verdict_pause() { wait(600ms) }

pub fn press_on_verdict(tab: BrowserTab, label: Str) {
  expect is_at_verdict(tab)
  wait_out_verdict_pause()
  tab.click(label)
}

fn is_at_verdict(tab: BrowserTab) -> Bool { tab.count(css(".match")) == 1 }

pub fn go_on(tab: BrowserTab) { press_on_verdict(tab, "Next figure") }

// The seed of the figures that a tab meets. A fresh outing has `known_seed` only under KnownSeeds.
fn seed_in(tab: BrowserTab) -> Int {
  if tab.address().contains("?forest={linked_seed}") { linked_seed } else { known_seed }
}

// Paints the head and body of the figure that has stopped, which is enough to find it.
pub fn paint_trunk(tab: BrowserTab, number: Size, seed: Int? = none) {
  outline = trail.walk_for(seed else seed_in(tab), number).final_outline()
  paint_parts(tab, outline, [:head, :body])
}

// Plays one figure, which is found or else given up. `seed` is for a link that spells out figures.
pub fn play_figure(tab: BrowserTab, number: Size, finds: Bool, seed: Int? = none) {
  wait_for_stop(tab)
  if finds { paint_trunk(tab, number, seed: seed) }
  tab.click(if finds { "Reveal" } else { "I saw nothing" })
  expect tab.count(css(".match.found")) == Int(finds)
}

// Plays from the first figure to the last one's verdict. In `plan`, "+" is a find and "-" is a
// miss.
pub fn play_figures(tab: BrowserTab, plan: Str, seed: Int? = none) {
  for number in 0..plan.size {
    if number > 0 { go_on(tab) }
    play_figure(tab, number, plan[number] == '+', seed: seed)
  }
}

// Goes on from there to the results.
pub fn play_outing(tab: BrowserTab, plan: Str, seed: Int? = none) {
  play_figures(tab, plan, seed: seed)
  label = if tab.is_visible("Finish here") { "Finish here" } else { "See your results" }
  press_on_verdict(tab, label)
}

pub const copy_label = "Copy a link to these figures"

// Presses the button once it's ready, and returns what it copied.
pub fn copy_link(tab: BrowserTab) -> Text {
  tab.set_clipboard("")
  if is_at_verdict(tab) { wait_out_verdict_pause() }
  tab.click(copy_label)
  expect becomes_true(1s, () => tab.is_visible("Link copied"))
  tab.copied() else panic("the button says that it has copied")
}

pub fn flicker_warning() -> Text { css(".panel small", showing: "flicker") }

// Whether all of this is in the window, and none of it is under the clearing.
pub fn is_in_view(tab: BrowserTab, target: Str, window: WindowSize) -> Bool {
  (box, clearing) = (tab.bounding_box(target), css("#moss"))
  is_covered =
    target != clearing and tab.count(clearing) > 0 and box.overlaps(tab.bounding_box(clearing))

  box.x >= 0.0
    and box.y >= 0.0
    and box.x + box.width <= F64(window.0)
    and box.y + box.height <= F64(window.1)
    and not is_covered
}

pub fn is_above(upper: BoundingBox, lower: BoundingBox) -> Bool {
  upper.y + upper.height <= lower.y
}

pub fn says_luck(tab: BrowserTab) -> Bool {
  tab.screen().lower_ascii().contains("lucky guesses can clear the first level")
}

pub fn count_changes(before: [TestColor], after: [TestColor]) -> Int {
  List.filled_by(before.size, i => before[i] != after[i]).count(differs => differs)
}

// How full the bar inside this element is drawn.
pub fn gauge_percent(tab: BrowserTab, selector: Str) -> Int {
  full = tab.bounding_box(css("{selector} .gauge")).width
  (100.0 * tab.bounding_box(css("{selector} .gauge span")).width / full).round()
    .to_int_clamped(0, 100)
}

// The current level, the marks filled on the ladder, and the lanterns that are burning.
pub fn standing(tab: BrowserTab) -> (Text, Int, Int) {
  level = tab.texts(css(".ladder [aria-current=step]")).join(",")
  (level, tab.count(css(".ladder .filled")), tab.count(css(".lanterns .burning")))
}

// What the first screen offers to carry on with, as in "figure 4, at 70%".
pub fn offer(tab: BrowserTab) -> Text {
  expect tab.is_visible("Enter the forest")
  if not tab.is_visible("Carry on") { return "nothing" }
  tab.texts(css("#left-at"))[0].replace("You left an outing on ", "").replace(" shared motion.", "")
}

// The colors of a canvas, on a lattice that's fine enough to meet any figure.
pub fn picture_of(tab: BrowserTab, canvas: Str) -> List<TestColor> {
  box = tab.bounding_box(css(canvas))
  List.filled_by(96, i => {
    (across, down) = ((F64(i % 12) + 0.53) / 12.0, (F64(i / 12) + 0.53) / 8.0)
    tab.color_at(css(canvas), across * box.width, down * box.height)
  })
}

// Leaves a saved outing unfinished, with a bookmark that's written as every version has written it.
pub fn store_bookmark(tab: BrowserTab, number: Int, seed: Int, figures_met: Int) {
  tab.store(
    :local,
    "journal/bookmark",
    "\{\"number\":{number},\"day\":\"2027-02-14\",\"seed\":{seed},\"figures_met\":{figures_met},\"holder\":\"old\"}",
  )
}

pub fn saved_texts(tab: BrowserTab) -> List<(Text, Text?)> {
  tab.stored_keys(:local).map(key => (key, tab.stored(:local, key)))
}

// Opens the journal, and clears it.
pub fn clear_journal(tab: BrowserTab) {
  tab.click("Journal")
  tab.click("Clear the journal")
  tab.click("Clear it")
}

// The journal's outings, each as in "70% (4 of 7)".
pub fn listed(tab: BrowserTab) -> List<Text> {
  expect tab.is_visible("Your journal")
  shares = tab.texts(css(".outings td:nth-child(2)"))
  found = tab.texts(css(".outings td:nth-child(3)"))
  List.filled_by(shares.size, i => "{shares[i]} ({found[i]})")
}

// What `listed` should give for an outing that went by this plan.
pub fn listing_of(plan: Str) -> Text {
  share = played(plan).least_share().map(it => "{it}%") else "Not measured"
  "{share} ({plan.bytes.count(mark => mark == '+')} of {plan.size})"
}
