// How well a painting matches a figure's final outline.
import ./grid { cell_count, columns }
import ./outline { Outline, area }
import ./painting { Painting }
import ./parts { Part }

// A figure is found by a match of at least this many percent. That forgives a shaky hand and a
// memory that's several cells out. The best blind blob reaches it between one time in five and
// one in four, or up to about one in three if it's fitted to the creature (guesses.tests).
pub const passing_percent = 30

// A part is seen once this many percent of it are painted.
pub const seen_percent = 40

pub type Count = Int where 0 <= it <= cell_count

// `inside` and `outside` count painted cells, and `missed` counts the figure's unpainted ones.
pub data Score { inside: Count, outside: Count, missed: Count }

spec fn cells_where(test: fn(Int) -> Bool) -> Int { range_list(0, cell_count).count(test) }

pub fn Score.of(painting: Painting, outline: Outline) -> Score {
  claim result.inside == cells_where(i => painting.cells[i] and outline.cells[i] is not none)
  claim result.outside == cells_where(i => painting.cells[i] and outline.cells[i] is none)
  claim result.inside + result.missed == area(outline.cells)
  claim result.inside + result.outside == painting.cells.count(is_painted => is_painted)

  var inside = 0, outside = 0, missed = 0
  for cell in 0..cell_count {
    match (painting.cells[cell], outline.cells[cell] is not none) {
      (true, true) => inside += 1
      (true, false) => outside += 1
      (false, true) => missed += 1
      (false, false) => {}
    }
  }

  Score { inside, outside, missed }
}

// The cells that the paint and the figure share, out of all that either covers. It's rounded down.
pub fn Score.percent(self) -> Int {
  spec whole = @inside + @outside + @missed
  claim if whole > 0 { result * whole <= 100 * @inside < (result + 1) * whole }
  claim 0 <= result <= 100
  claim (result == 100) == (@inside > 0 and @outside == 0 and @missed == 0)

  covered = @inside + @outside + @missed
  if covered == 0 { 0 } else { 100 * @inside / covered }
}

pub fn Score.is_found(self) -> Bool {
  claim result == (@inside > 0 and 7 * @inside >= 3 * (@outside + @missed))

  @percent() >= passing_percent
}

// Whether enough of the paint is on the figure to believe that it was aimed.
fn Score.is_aimed(self) -> Bool { 100 * @inside >= passing_percent * (@inside + @outside) }

pub data Sighting { part: Part, is_seen: Bool }

spec fn size_of(part: Part, outline: Outline) -> Int { cells_where(i => outline.cells[i] == part) }

spec fn paint_on(part: Part, painting: Painting, outline: Outline) -> Int {
  cells_where(i => painting.cells[i] and outline.cells[i] == part)
}

// A part's surround is the bare ground within 12 columns and 12 rows of any of its cells.
spec fn is_in_surround(cell: Int, part: Part, outline: Outline) -> Bool {
  outline.cells[cell] is none and any own in 0..cell_count {
    outline.cells[own] == part
      and -12 <= own % columns - cell % columns <= 12
      and -12 <= own / columns - cell / columns <= 12
  }
}

spec fn size_round(part: Part, outline: Outline) -> Int {
  cells_where(i => is_in_surround(i, part, outline))
}

spec fn paint_round(part: Part, painting: Painting, outline: Outline) -> Int {
  cells_where(i => painting.cells[i] and is_in_surround(i, part, outline))
}

// The share of the part that's painted is at least twice the share of its surround.
spec fn is_picked_out(part: Part, painting: Painting, outline: Outline) -> Bool {
  paint_on(part, painting, outline) * size_round(part, outline)
    >= 2 * paint_round(part, painting, outline) * size_of(part, outline)
}

// Two fifths of the part are painted, and three tenths of all the paint is on the figure.
spec fn counts_as_seen(part: Part, painting: Painting, outline: Outline) -> Bool {
  inside = cells_where(i => painting.cells[i] and outline.cells[i] is not none)
  5 * paint_on(part, painting, outline) >= 2 * size_of(part, outline)
    and 10 * inside >= 3 * painting.cells.count(is_painted => is_painted)
}

// Judges each part that the figure has. A part is seen if enough of it is painted, by paint that
// was aimed, so covering the whole clearing sees nothing.
pub fn sightings(painting: Painting, outline: Outline) -> List<Sighting> {
  // Each part that the figure has is judged once, from the top down, and no other part is.
  claim result.map(it => it.part) == Part.all.filter(part => outline.cells.has(part))
  claim every sighting in result {
    sighting.is_seen == counts_as_seen(sighting.part, painting, outline)
  }

  claim every sighting in result {
    if sighting.is_seen { is_picked_out(sighting.part, painting, outline) }
  }

  claim if result.any(sighting => sighting.is_seen) { Score.of(painting, outline).is_aimed() }

  is_aimed = Score.of(painting, outline).is_aimed()
  Part.all
    .filter(part => outline.cells.has(part))
    .map(part => Sighting { part, is_seen: is_aimed and is_covered(part, painting, outline) })
}

fn is_covered(part: Part, painting: Painting, outline: Outline) -> Bool {
  claim result == (5 * paint_on(part, painting, outline) >= 2 * size_of(part, outline))

  var size = 0, painted = 0
  for cell in 0..cell_count {
    if outline.cells[cell] != part { continue }
    size += 1
    if painting.cells[cell] { painted += 1 }
  }

  100 * painted >= seen_percent * size
}

// Painting half of the clearing or more, let alone all of it, finds no figure and sees no part.
pub proof fn blanket_never_wins(painting: Painting, outline: Outline) {
  require 2 * painting.cells.count(is_painted => is_painted) >= cell_count
  claim not Score.of(painting, outline).is_found()
  claim not sightings(painting, outline).any(sighting => sighting.is_seen)
}

pub proof fn exact_painting_is_perfect(painting: Painting, outline: Outline) {
  require every i in 0..cell_count { painting.cells[i] == (outline.cells[i] is not none) }
  claim Score.of(painting, outline).percent() == 100
  claim sightings(painting, outline).all(sighting => sighting.is_seen)
}

// The results never credit a part that the paint didn't touch.
pub proof fn untouched_part_is_unseen(painting: Painting, outline: Outline, part: Part) {
  require every i in 0..cell_count { not (painting.cells[i] and outline.cells[i] == part) }
  claim not sightings(painting, outline).has(Sighting { part, is_seen: true })
}

// Nor one that's lost in a blob, which has covered most of the ground beside it too.
pub proof fn buried_part_is_unseen(painting: Painting, outline: Outline, part: Part) {
  require 2 * paint_round(part, painting, outline) > size_round(part, outline)
  claim not sightings(painting, outline).any(it => it.part == part and it.is_seen)
}

// Nor do they call a part unseen that was painted all over, on a figure that was found.
pub proof fn painted_part_is_seen(painting: Painting, outline: Outline, part: Part) {
  require outline.cells.has(part) and Score.of(painting, outline).is_found()
  require every i in 0..cell_count {
    if outline.cells[i] == part { painting.cells[i] }
  }

  claim sightings(painting, outline).has(Sighting { part, is_seen: true })

  prove paint_on(part, painting, outline) == size_of(part, outline)
  prove Part.all.filter(it => outline.cells.has(it)).has(part)
}

pub proof fn stray_paint_never_helps(tidy: Score, messy: Score) {
  require messy.inside == tidy.inside and messy.missed == tidy.missed
  require messy.outside >= tidy.outside
  claim messy.percent() <= tidy.percent()
}
