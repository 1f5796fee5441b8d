// The outings that are kept in the browser. Each has a key of its own, so that damage to one spares
// the others.
import json
import locale
import page
import time { Date }
import ./best
import ./bookmark { Bookmark, Number, Unfinished }
import ./kept { Kept, SavedOuting }
import ./notes { Entry }
import ./pool { Pool }

pub const listed_count = 20

pub const prefix = "journal/"
const bookmark_key = "{prefix}bookmark"

fn key_of(number: Number) -> Text { "{prefix}{number}" }

// `text` is what it was read from, so that it needn't be checked again until that changes.
pub data Listed { key number: Number, text: Text, kept: Kept }

// The newest is first.
pub var outings = read_outings([])
pub var unfinished = read_unfinished(@outings)
pub live pool = Pool.of(@outings.map(it => it.kept.outing))

// Whether the browser refused this tab's latest save.
pub var has_failed = false

// The outing that this tab is playing, unless it's a linked one or has ended.
var held: Hold? = none

// The outing that has just ended in this tab, if the browser has refused to save its end.
var owed: Hold? = none

// `traces` is how this tab left the storage. Only the tab that has the outing writes there, so any
// change means that this one has lost it.
data Hold { bookmark: Bookmark, traces: Traces }
data Traces { bookmark: Text?, outing: Text?, newest: Number? }

fn Hold.of(bookmark: Bookmark) -> Hold {
  traces = Traces {
    bookmark: Storage.get(:local, bookmark_key),
    outing: Storage.get(:local, key_of(bookmark.number)),
    newest: saved_numbers().first(),
  }

  Hold { bookmark, traces }
}

pub fn read_again() {
  @outings = read_outings(@outings)
  @unfinished = read_unfinished(@outings)
}

// The numbers of all the saved outings, even the damaged ones, with the newest first.
fn saved_numbers() -> List<Number> {
  Storage.keys(:local)
    .filter_map(key => {
      number = try Number.of(try (try key.strip_prefix(prefix)).to_int())
      if key == key_of(number) { number } else { none }
    })
    .sorted()
    .reversed()
}

fn read_outings(known: [Listed]) -> List<Listed> {
  claim result.size <= 20

  var found = List<Listed>()
  for number in saved_numbers() {
    if found.size == listed_count { break }
    text = Storage.get(:local, key_of(number)) else continue
    kept = known.first_where(it => it.text == text)?.kept else Kept.read(text) else continue
    found.push(Listed { number, text, kept })
  }

  found
}

fn read_bookmark() -> Bookmark? {
  json.try_decode<Bookmark>(try Storage.get(:local, bookmark_key))
}

fn read_unfinished(listed: [Listed]) -> Unfinished? {
  bookmark = try read_bookmark()
  if listed.any(it => it.number > bookmark.number) { return none }
  kept = copy listed.first_where(it => it.number == bookmark.number)?.kept

  // A damaged outing mustn't pass for one that has revealed nothing yet.
  if kept is none and saved_numbers().has(bookmark.number) { return none }
  Unfinished.of(bookmark, kept)
}

// Gives this tab a new outing, whose first save ends the unfinished one.
pub fn begin(seed: Int) {
  now = Clock.now()
  day = locale.local_date(now) else time.date(now)
  number = (saved_numbers().first() else 0) + 1
  @held = Hold.of(Bookmark { number, day, seed, figures_met: 1, holder: page.uuid() })
}

// Gives this tab the unfinished outing, as it's saved at this moment.
pub fn take_over() -> Unfinished? {
  read_again()
  left = try @unfinished
  @held = Hold.of(Bookmark { ..left.bookmark, holder: page.uuid() })
  left
}

pub table Loss | reason: Str {
  carried_on   | "Your outing has been carried on in another tab, so it has stopped in this one."
  replaced     | "Another tab has begun a new outing, which ended the one in this tab."
  ended        | "Another tab has ended your outing, or cleared the journal."
}

// Lets go of this tab's outing if another tab has taken it, and says how. It reads the storage
// itself, since a tab that was frozen has heard nothing.
pub fn let_go_if_lost() -> Loss? {
  hold = copy try @held
  if Hold.of(hold.bookmark) == hold { return none }
  @held = none
  read_again()
  other = read_bookmark() else return :ended
  if other.seed == hold.bookmark.seed { :carried_on } else { :replaced }
}

// Saves this tab's outing. `figures_met` is none if it has ended.
pub fn save(entries: [Entry], figures_met: Size?) {
  // No step tries to save the outing and leaves a refused best untried.
  claim best.save_if_refused called

  best.save_if_refused()
  if @held is none { save_owed(entries) }
  bookmark = copy @held?.bookmark else return
  moved = figures_met.map(count => Bookmark { ..bookmark, figures_met: count })
  is_saved = (entries.is_empty() or write_outing(bookmark, entries))
    and write(bookmark_key, moved.map(it => json.encode(it)))

  // An older bookmark would give back a lantern or a look. Removing it takes no room.
  if not is_saved { _ = write(bookmark_key, none) }
  @has_failed = not is_saved
  @held = moved.map(it => Hold.of(it))
  @owed = if moved is none and not is_saved { Hold.of(bookmark) } else { none }
  read_again()
  drop_oldest()
}

// Tries an ended outing again, unless another tab has cleared it or may have taken its number. The
// bookmark is left alone, since it may be another tab's by now.
fn save_owed(entries: [Entry]) {
  hold = @owed.take() else return
  (left, now) = (hold.traces, Hold.of(hold.bookmark).traces)
  has_its_place = if left.outing is none { now == left } else { now.outing == left.outing }
  if not has_its_place { return }
  @has_failed = not write_outing(hold.bookmark, entries)
  if @has_failed { @owed = hold }
  read_again()
  drop_oldest()
}

fn write_outing(bookmark: Bookmark, entries: [Entry]) -> Bool {
  write(key_of(bookmark.number), json.encode(SavedOuting.of(bookmark.day, bookmark.seed, entries)))
}

// Removes every outing, even a damaged one. The bookmark goes first, since it would outlive its
// outing as one that had revealed nothing.
pub fn clear() {
  @owed = none
  _ = write(bookmark_key, none)
  for number in saved_numbers() { _ = write(key_of(number), none) }
  read_again()
}

// Removes the key if `text` is none. Returns false if the browser refused.
fn write(key: Str, text: Str?) -> Bool {
  Storage.get(:local, key) == text or Storage.set(:local, key, text)
}

fn drop_oldest() {
  oldest = @outings.get(listed_count - 1) else return
  for number in saved_numbers() {
    if number < oldest.number { _ = write(key_of(number), none) }
  }
}
