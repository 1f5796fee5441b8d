// Where the player is in the unfinished outing. There's only one bookmark, so writing it for a new
// outing ends the old one.
import json { Json }
import time { Date }
import ./kept { Kept }
import ./notes { Entry }
import ./outing { Level, Outing }
import ./seeds { seed_count }

// Outings are numbered in the order that they began, since a clock can be put back.
pub type Number = Size

// `figures_met` counts a figure from the moment that "Watch…" appears. `holder` is new each time
// that a tab takes the outing, so the tab that had it can tell.
pub data Bookmark { number: Number, day: Date, seed: Int, figures_met: Size, holder: Text }
pub Bookmark is Json { is_saved = true }

// An outing that can be carried on. `kept` is none until its first reveal.
pub type Unfinished { pub readonly bookmark: Bookmark, pub readonly kept: Kept? }
  // It's the bookmark's own outing, it isn't over, and just its last figure may be unrevealed.
  claim match @kept {
    none => @bookmark.figures_met == 1
    some(kept) => kept.saved.seed == @bookmark.seed
      and not kept.outing.is_over()
      and 0 <= @bookmark.figures_met - kept.outing.attempts.size <= 1
  }

// Returns none if play couldn't have left this bookmark in this outing.
pub fn Unfinished.of(bookmark: Bookmark, kept: Kept?) -> Unfinished? {
  claim if result is some(it) {
    it.bookmark == bookmark and identical(it.kept, kept) and not it.outing().is_over()
  }

  fits = match kept {
    none => bookmark.figures_met == 1 and 0 <= bookmark.seed < seed_count
    some(it) => (it.saved.seed, it.saved.day) == (bookmark.seed, bookmark.day)
      and not it.outing.is_over()
      and bookmark.figures_met - it.outing.attempts.size is 0 | 1
  }

  if fits { Unfinished { bookmark, kept } } else { none }
}

pub fn Unfinished.outing(self) -> Outing { @kept?.outing else Outing() }

pub fn Unfinished.entries(self) -> List<Entry> { @kept?.entries() else [] }

pub fn Unfinished.is_at_verdict(self) -> Bool {
  claim @bookmark.figures_met == @outing().attempts.size + (if result { 0 } else { 1 })

  @bookmark.figures_met == @outing().attempts.size
}

// The level of the figure that was left, which its own verdict may have cleared.
pub fn Unfinished.level(self) -> Level {
  outing = @outing()
  outing.attempts.get(@bookmark.figures_met - 1)?.level else outing.level()
}
