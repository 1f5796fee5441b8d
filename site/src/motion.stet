// Turns a walk into movements of flecks. Nothing here can see the carpet.
//
// At each tick, a share of the figure's flecks step along with it, and the same share of the
// ground's flecks hold still. All of the others are scattered, on the figure and off it alike. So
// at 100 percent only the figure stirs, and at 0 there would be no trace of it.
import random { Rng }
import ./grid { Cell, cell_at, cell_count, column_of, row_of }
import ./outing { Share }
import ./shuffle { Shuffle }
import ./walk { Flesh, Walk }

// A shuffle that's being put together.
type Plan {
  shuffle: Shuffle = Shuffle(),

  // The reverse of the shuffle, which is where each cell's fleck is bound for.
  targets: List<Cell> = List.filled_by(cell_count, cell => Cell(cell)),

  // The cells that have been given their flecks for good.
  is_settled: List<Bool> = List.filled(cell_count, false),
}

// Sends one cell's fleck to another cell, unless that's taken.
fn Plan.send(edit self, from: Cell, to: Cell) {
  if @is_settled[to] { return }
  (vacated, displaced) = (@targets[from], @shuffle.sources[to])
  @shuffle.swap(vacated, to)
  @targets[displaced] = vacated
  @targets[from] = to
  @is_settled[to] = true
}

fn Plan.loose_cells(self) -> List<Cell> {
  var cells = List<Cell>()
  for cell in 0..cell_count {
    if not @is_settled[cell] { cells.push(cell) }
  }

  cells
}

// How the flecks move between this tick and the next.
pub fn shuffle_for(walk: Walk, tick: Int, share: Share, edit rng: Rng) -> Shuffle {
  flesh = walk.flesh_at(tick)
  var plan = Plan {}

  // The figure goes first, so that it pushes the ground's flecks out of its way.
  for cell in 0..cell_count {
    moving = flesh[cell] else continue
    if rng.below(100) < share and step(cell, moving) is some(to) { plan.send(cell, to) }
  }

  for cell in 0..cell_count {
    if flesh[cell] is none and rng.below(100) < share { plan.send(cell, cell) }
  }

  plan.shuffle.scatter(plan.loose_cells(), edit rng)
  plan.shuffle
}

fn step(cell: Cell, flesh: Flesh) -> Cell? {
  cell_at(column_of(cell) + flesh.across, row_of(cell) + flesh.down)
}
