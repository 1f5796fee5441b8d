// How well a painting matches a figure's final outline.
import json { Json }
import ./grid { Cell, cell_at, cell_count, column_of, columns, row_of }
import ./outline { Outline, area }
import ./painting { Painting }
import ./parts { Part }

// A figure is found by a match of at least this many percent. That forgives a shaky hand and a
// memory that's several cells out. The best blind blob reaches it between one time in five and
// one in four, or up to about one in three if it's fitted to the creature (guesses.tests).
pub const passing_percent = 30

// A part can't be seen until this many percent of it are painted.
pub const seen_percent = 40

// A part has to stand out from the ground that's within this many columns and rows of it.
pub const surround_reach = 12

pub type Count = Int where 0 <= it <= cell_count

// `inside` and `outside` count painted cells, and `missed` counts the figure's unpainted ones.
pub data Score { inside: Count, outside: Count, missed: Count }
pub Score is Json

spec fn cells_where(test: fn(Int) -> Bool) -> Int { range_list(0, cell_count).count(test) }

pub fn Score.of(painting: Painting, outline: Outline) -> Score {
  claim result.inside == cells_where(i => painting.cells[i] and outline.cells[i] is not none)
  claim result.outside == cells_where(i => painting.cells[i] and outline.cells[i] is none)
  claim result.inside + result.missed == area(outline.cells)
  claim result.inside + result.outside == painting.cells.count(is_painted => is_painted)

  var inside = 0, outside = 0, missed = 0
  for cell in 0..cell_count {
    match (painting.cells[cell], outline.cells[cell] is not none) {
      (true, true) => inside += 1
      (true, false) => outside += 1
      (false, true) => missed += 1
      (false, false) => {}
    }
  }

  Score { inside, outside, missed }
}

// The cells that the paint and the figure share, out of all that either covers. It's rounded down.
pub fn Score.percent(self) -> Int {
  spec whole = @inside + @outside + @missed
  claim if whole > 0 { result * whole <= 100 * @inside < (result + 1) * whole }
  claim 0 <= result <= 100
  claim (result == 100) == (@inside > 0 and @outside == 0 and @missed == 0)

  covered = @inside + @outside + @missed
  if covered == 0 { 0 } else { 100 * @inside / covered }
}

pub fn Score.is_found(self) -> Bool {
  claim result == (@inside > 0 and 7 * @inside >= 3 * (@outside + @missed))

  @percent() >= passing_percent
}

// Whether enough of the paint is on the figure to believe that it was aimed.
fn Score.is_aimed(self) -> Bool { 100 * @inside >= passing_percent * (@inside + @outside) }

// A buried part would have been seen, but for the paint round it.
pub type Outcome = seen | buried | missed

pub data Sighting { part: Part, outcome: Outcome }

pub fn Sighting.is_seen(self) -> Bool { @outcome == :seen }

spec fn size_of(part: Part, outline: Outline) -> Int { cells_where(i => outline.cells[i] == part) }

spec fn paint_on(part: Part, painting: Painting, outline: Outline) -> Int {
  cells_where(i => painting.cells[i] and outline.cells[i] == part)
}

spec fn are_near(a: Int, b: Int) -> Bool {
  -12 <= a % columns - b % columns <= 12 and -12 <= a / columns - b / columns <= 12
}

// A part's surround is the bare ground within 12 columns and 12 rows of any of its cells.
spec fn is_in_surround(cell: Int, part: Part, outline: Outline) -> Bool {
  outline.cells[cell] is none
    and any own in 0..cell_count { outline.cells[own] == part and are_near(own, cell) }
}

spec fn size_round(part: Part, outline: Outline) -> Int {
  cells_where(i => is_in_surround(i, part, outline))
}

spec fn paint_round(part: Part, painting: Painting, outline: Outline) -> Int {
  cells_where(i => painting.cells[i] and is_in_surround(i, part, outline))
}

// The share of the part that's painted is at least twice the share of its surround.
spec fn is_picked_out(part: Part, painting: Painting, outline: Outline) -> Bool {
  paint_on(part, painting, outline) * size_round(part, outline)
    >= 2 * paint_round(part, painting, outline) * size_of(part, outline)
}

// Two fifths of the part are painted, and three tenths of all the paint is on the figure.
spec fn is_hit(part: Part, painting: Painting, outline: Outline) -> Bool {
  inside = cells_where(i => painting.cells[i] and outline.cells[i] is not none)
  5 * paint_on(part, painting, outline) >= 2 * size_of(part, outline)
    and 10 * inside >= 3 * painting.cells.count(is_painted => is_painted)
}

// Judges each part that the figure has. A part is seen if enough of it is painted, by paint that
// was aimed and that picks it out, so neither a blanket nor a shapeless blob sees it.
pub fn sightings(painting: Painting, outline: Outline) -> List<Sighting> {
  // Each part that the figure has is judged once, from the top down, and no other part is.
  claim result.map(it => it.part) == Part.all.filter(part => outline.cells.has(part))
  claim every it in result {
    it.is_seen()
      == (is_hit(it.part, painting, outline) and is_picked_out(it.part, painting, outline))
  }

  claim every it in result {
    (it.outcome == :missed) == not is_hit(it.part, painting, outline)
  }

  claim if result.any(sighting => sighting.is_seen()) { Score.of(painting, outline).is_aimed() }

  is_aimed = Score.of(painting, outline).is_aimed()
  Part.all.filter(part => outline.cells.has(part)).map(part => Sighting {
    part,
    outcome: if is_aimed { outcome_of(part, painting, outline) } else { :missed },
  })
}

fn outcome_of(part: Part, painting: Painting, outline: Outline) -> Outcome {
  claim (result == :missed) == (5 * paint_on(part, painting, outline) < 2 * size_of(part, outline))
  claim if result != :missed { (result == :seen) == is_picked_out(part, painting, outline) }

  own = Cover.of(painting, outline.cells.map(it => it == part))
  if 100 * own.painted < seen_percent * own.size { return :missed }

  // The two shares are cross-multiplied, so that neither is rounded.
  ground = Cover.of(painting, surround(part, outline))
  if own.painted * ground.size >= 2 * ground.painted * own.size { :seen } else { :buried }
}

// How many cells a region has, and how many of them are painted.
data Cover { size: Count, painted: Count }

fn Cover.of(painting: Painting, region: [Bool]) -> Cover {
  require region.size == cell_count
  claim result.size == cells_where(i => region[i])
  claim result.painted == cells_where(i => painting.cells[i] and region[i])

  var size = 0, painted = 0
  for cell in 0..cell_count {
    if not region[cell] { continue }
    size += 1
    if painting.cells[cell] { painted += 1 }
  }

  Cover { size, painted }
}

// Whether each cell is in the part's surround.
fn surround(part: Part, outline: Outline) -> List<Bool> {
  claim result.size == cell_count
  claim every i in 0..cell_count { result[i] == is_in_surround(i, part, outline) }

  var is_near = List.filled(cell_count, false)
  for own in 0..cell_count {
    invariant every i in 0..cell_count {
      is_near[i] == any done in 0..own { outline.cells[done] == part and are_near(done, i) }
    }

    if outline.cells[own] == part { mark_near(edit is_near, own) }
  }

  List.filled_by(cell_count, i => is_near[i] and outline.cells[i] is none)
}

fn mark_near(edit is_near: [Bool], middle: Cell) {
  require is_near.size == cell_count
  claim every i in 0..cell_count { is_near[i] == ((old is_near)[i] or are_near(middle, i)) }

  (x, y) = (column_of(middle), row_of(middle))
  for row in y - surround_reach..=y + surround_reach {
    for column in x - surround_reach..=x + surround_reach {
      // The near cells that come before this one have been marked.
      invariant every i in 0..cell_count {
        is_near[i]
          == ((old is_near)[i]
            or (are_near(middle, i)
              and (i / columns < row or (i / columns == row and i % columns < column))))
      }

      if cell_at(column, row) is some(cell) { is_near[cell] = true }
    }
  }
}

// Painting half of the clearing or more, let alone all of it, finds no figure and sees no part.
pub proof fn blanket_never_wins(painting: Painting, outline: Outline) {
  require 2 * painting.cells.count(is_painted => is_painted) >= cell_count
  claim not Score.of(painting, outline).is_found()
  claim not sightings(painting, outline).any(sighting => sighting.is_seen())
}

pub proof fn exact_painting_is_perfect(painting: Painting, outline: Outline) {
  require every i in 0..cell_count { painting.cells[i] == (outline.cells[i] is not none) }
  claim Score.of(painting, outline).percent() == 100
  claim sightings(painting, outline).all(sighting => sighting.is_seen())
}

// The results never credit a part that the paint didn't touch.
pub proof fn untouched_part_is_unseen(painting: Painting, outline: Outline, part: Part) {
  require every i in 0..cell_count { not (painting.cells[i] and outline.cells[i] == part) }
  claim not sightings(painting, outline).has(Sighting { part, outcome: :seen })
}

// Nor one that's lost in a blob, which has covered most of the ground beside it too.
pub proof fn buried_part_is_unseen(painting: Painting, outline: Outline, part: Part) {
  require 2 * paint_round(part, painting, outline) > size_round(part, outline)
  claim not sightings(painting, outline).has(Sighting { part, outcome: :seen })

  prove if outline.cells.has(part) {
    size_of(part, outline) > 0 and not is_picked_out(part, painting, outline)
  }
}

// On a figure that was found, they call a part that was painted all over seen, so long as no more
// than half of its surround was painted too.
pub proof fn painted_part_is_seen(painting: Painting, outline: Outline, part: Part) {
  require outline.cells.has(part) and Score.of(painting, outline).is_found()
  require 2 * paint_round(part, painting, outline) <= size_round(part, outline)
  require every i in 0..cell_count {
    if outline.cells[i] == part { painting.cells[i] }
  }

  claim sightings(painting, outline).has(Sighting { part, outcome: :seen })

  prove paint_on(part, painting, outline) == size_of(part, outline)
  prove Part.all.filter(it => outline.cells.has(it)).has(part)
}

pub proof fn stray_paint_never_helps(tidy: Score, messy: Score) {
  require messy.inside == tidy.inside and messy.missed == tidy.missed
  require messy.outside >= tidy.outside
  claim messy.percent() <= tidy.percent()
}
