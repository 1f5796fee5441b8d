// The carpet of flecks, which is all that a frame of the forest is drawn from.
//
// This file keeps the rule that no single frame gives the figure away. Every fleck is drawn from
// the same lottery before there is any figure, and from then on the flecks only change places, by a
// Shuffle that was planned without seeing them. Independent draws that are rearranged blindly are
// still independent draws, so any frame is as likely with one figure as with another, or with none.
import random
import ./grid { cell_count }
import ./shuffle { Shuffle }

// A fleck's byte picks its shade and its shape, which it keeps wherever it goes.
pub type Fleck = u8

pub type Carpet { pub readonly flecks: List<Fleck> }
  // There's one fleck to a cell, so the density is the same everywhere.
  claim @flecks.size == cell_count

pub fn Carpet.new(seed: Int) -> Carpet {
  var rng = random.new(seed)
  Carpet { flecks: rng.bytes(cell_count) }
}

pub fn Carpet.rearrange(edit self, shuffle: Shuffle) {
  // Where a fleck goes doesn't depend on what it looks like.
  claim @flecks == shuffle.sources.map(source => (old @flecks)[source])

  // No fleck is added, lost or tinted.
  claim is_permutation(@flecks, old @flecks)

  before = @flecks
  @flecks = shuffle.sources.map(source => before[source])
}
