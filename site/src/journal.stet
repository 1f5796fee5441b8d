// The outings that are kept in the browser. Each has a key of its own, so that damage to one spares
// the others.
import json
import locale
import page
import time { Date }
import ./bookmark { Bookmark, Number, Unfinished }
import ./kept { Kept, SavedOuting }
import ./notes { Entry }
import ./pool { Pool }

pub const listed_count = 20

pub const prefix = "journal/"
const bookmark_key = "{prefix}bookmark"

fn key_of(number: Number) -> Text { "{prefix}{number}" }

// `text` is what it was read from, so that it needn't be checked again until that changes.
pub data Listed { key number: Number, text: Text, kept: Kept }

// The newest is first.
pub var outings = read_outings([])
pub var unfinished = read_unfinished(@outings)
pub live pool = Pool.of(@outings.map(it => it.kept.outing))

// Where this tab stands with its own outing. It's `idle` with none, or once one has ended and is
// saved. An ended one that the browser has refused is `owed`, until it's saved, or is `given_up`
// because it has lost its place in the journal.
type Standing = idle | playing(Hold, was_refused: Bool) | owed(Hold) | given_up

var standing = Standing.idle

// Whether the browser refused this tab's latest save.
pub live has_failed = @standing is :playing(_, true) | :owed(_) | :given_up

// `traces` is how this tab left the storage.
data Hold { bookmark: Bookmark, traces: Traces }
data Traces { bookmark: Text?, outing: Text?, newest: Number? }

fn traces_of(number: Number) -> Traces {
  Traces {
    bookmark: Storage.get(:local, bookmark_key),
    outing: Storage.get(:local, key_of(number)),
    newest: saved_numbers().first(),
  }
}

fn Hold.of(bookmark: Bookmark) -> Hold { Hold { bookmark, traces: traces_of(bookmark.number) } }

// Only the tab that has the unfinished outing writes, so a change means that another has taken it.
fn Hold.is_undisturbed(self) -> Bool { traces_of(@bookmark.number) == @traces }

// Whether an ended outing can still be saved under its number.
fn Hold.has_its_place(self) -> Bool {
  // With nothing under that number, another tab's new outing would be given it too. Until its first
  // reveal, that outing shows only in the bookmark, so nothing at all may have changed.
  if @traces.outing is none { return @is_undisturbed() }

  // What's saved holds the number, and other tabs' outings come after it. So they may write as they
  // like, so long as they haven't removed this one.
  traces_of(@bookmark.number).outing == @traces.outing
}

pub fn read_again() {
  @outings = read_outings(@outings)
  @unfinished = read_unfinished(@outings)
}

// The numbers of all the saved outings, even the damaged ones, with the newest first.
fn saved_numbers() -> List<Number> {
  Storage.keys(:local)
    .filter_map(key => {
      number = try Number.of(try (try key.strip_prefix(prefix)).to_int())
      if key == key_of(number) { number } else { none }
    })
    .sorted()
    .reversed()
}

fn read_outings(known: [Listed]) -> List<Listed> {
  claim result.size <= 20

  var found = List<Listed>()
  for number in saved_numbers() {
    if found.size == listed_count { break }
    text = Storage.get(:local, key_of(number)) else continue
    kept = known.first_where(it => it.text == text)?.kept else Kept.read(text) else continue
    found.push(Listed { number, text, kept })
  }

  found
}

fn read_bookmark() -> Bookmark? {
  json.try_decode<Bookmark>(try Storage.get(:local, bookmark_key))
}

fn read_unfinished(listed: [Listed]) -> Unfinished? {
  bookmark = try read_bookmark()
  if listed.any(it => it.number > bookmark.number) { return none }
  kept = copy listed.first_where(it => it.number == bookmark.number)?.kept

  // A damaged outing mustn't pass for one that has revealed nothing yet.
  if kept is none and saved_numbers().has(bookmark.number) { return none }
  Unfinished.of(bookmark, kept)
}

// Gives this tab a new outing, whose first save ends the unfinished one.
pub fn begin(seed: Int) {
  now = Clock.now()
  day = locale.local_date(now) else time.date(now)
  number = (saved_numbers().first() else 0) + 1
  start_playing(Bookmark { number, day, seed, figures_met: 1, holder: page.uuid() })
}

// Gives this tab the unfinished outing, as it's saved at this moment.
pub fn take_over() -> Unfinished? {
  read_again()
  left = try @unfinished
  start_playing(Bookmark { ..left.bookmark, holder: page.uuid() })
  left
}

fn start_playing(bookmark: Bookmark) { @standing = :playing(Hold.of(bookmark), was_refused: false) }

pub table Loss | reason: Str {
  carried_on   | "Your outing has been carried on in another tab, so it has stopped in this one."
  replaced     | "Another tab has begun a new outing, which ended the one in this tab."
  ended        | "Another tab has ended your outing, or cleared the journal."
}

// Lets go of this tab's outing if another tab has taken it, and says how. It reads the storage
// itself, since a tab that was frozen has heard nothing.
pub fn let_go_if_lost() -> Loss? {
  :playing(hold, _) = copy @standing else return none
  if hold.is_undisturbed() { return none }
  @standing = :idle
  read_again()
  other = read_bookmark() else return :ended
  if other.seed == hold.bookmark.seed { :carried_on } else { :replaced }
}

// How far an outing has got, after the figures that it has revealed.
pub type Place = next_figure | verdict | end

// Saves this tab's outing, if it's being played or is still owed.
pub fn save(entries: [Entry], place: Place) {
  match copy @standing {
    :playing(hold, _) => save_step(hold.bookmark, entries, place)
    :owed(hold) if hold.has_its_place() => {
      // The bookmark is left alone, since it may be another tab's by now.
      if write_outing(hold.bookmark, entries) { @standing = :idle }
    }
    :owed(_) => {
      @standing = :given_up
      return
    }
    :idle | :given_up => return
  }

  read_again()
  drop_oldest()
}

fn save_step(bookmark: Bookmark, entries: [Entry], place: Place) {
  moved: Bookmark? = match place {
    :next_figure => Bookmark { ..bookmark, figures_met: entries.size + 1 }
    :verdict => Bookmark { ..bookmark, figures_met: entries.size }
    :end => none
  }

  is_saved = (entries.is_empty() or write_outing(bookmark, entries))
    and write(bookmark_key, moved.map(it => json.encode(it)))

  // An older bookmark would give back a lantern or a look. Removing it takes no room.
  if not is_saved { _ = write(bookmark_key, none) }
  @standing = match moved {
    some(it) => :playing(Hold.of(it), was_refused: not is_saved)
    none if is_saved => :idle
    none => :owed(Hold.of(bookmark))
  }
}

fn write_outing(bookmark: Bookmark, entries: [Entry]) -> Bool {
  write(key_of(bookmark.number), json.encode(SavedOuting.of(bookmark.day, bookmark.seed, entries)))
}

// Removes every outing, even a damaged one. The bookmark goes first, since it would outlive its
// outing as one that had revealed nothing.
pub fn clear() {
  if @standing is :owed(_) { @standing = :given_up }
  _ = write(bookmark_key, none)
  for number in saved_numbers() { _ = write(key_of(number), none) }
  read_again()
}

// Removes the key if `text` is none. Returns false if the browser refused.
fn write(key: Str, text: Str?) -> Bool {
  Storage.get(:local, key) == text or Storage.set(:local, key, text)
}

fn drop_oldest() {
  oldest = @outings.get(listed_count - 1) else return
  for number in saved_numbers() {
    if number < oldest.number { _ = write(key_of(number), none) }
  }
}
