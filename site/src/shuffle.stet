// One tick's rearrangement of the carpet. It speaks only of cells, and never sees a fleck's color.
import random { Rng }
import ./grid { Cell, cell_count }

// Cell i gets the fleck that was in cell `sources[i]`.
pub type Shuffle { pub readonly sources: List<Int> }
  // Every fleck ends up in exactly one cell, so there's never a gap or a pile.
  claim is_permutation(@sources, range_list(0, cell_count))

// A shuffle that leaves every fleck where it is.
pub fn Shuffle.new() -> Shuffle {
  claim result.sources == range_list(0, cell_count)

  var sources = List<Int>()
  for cell in 0..cell_count { sources.push(cell) }
  Shuffle { sources }
}

pub fn Shuffle.swap(edit self, a: Cell, b: Cell) {
  claim @sources == (old @sources).swapped(a, b)

  @sources.swap(a, b)
}

// Deals the flecks that are bound for these cells among them again, at random.
pub fn Shuffle.scatter(edit self, cells: [Cell], edit rng: Rng) {
  claim every cell in 0..cell_count { cells.has(cell) or @sources[cell] == (old @sources)[cell] }

  for i in 1..cells.size { @swap(cells[i], cells[rng.below(i + 1)]) }
}
