// Turns a walk into movements of flecks. Nothing here can see the carpet.
//
// At each tick, a share of the figure's flecks step along with it. At 100 percent the ground holds
// still, so only the figure stirs. Below that, all other flecks are scattered, on the figure and
// off it alike, since any stillness in the ground would show the figure as a patch of flicker.
import random { Rng }
import ./grid { Cell, cell_at, cell_count, column_of, columns, row_of }
import ./outing { Share }
import ./shuffle { Shuffle }
import ./walk { Flesh, Walk }

// A shuffle that's being put together.
type Plan {
  shuffle: Shuffle = Shuffle(),

  // The reverse of the shuffle, which is where each cell's fleck is bound for.
  targets: List<Cell> = List.filled_by(cell_count, cell => Cell(cell)),

  // The cells that have been given their flecks for good.
  is_settled: List<Bool> = List.filled(cell_count, false),
}
  // `targets` and the shuffle undo each other.
  claim @targets.size == cell_count and @is_settled.size == cell_count
  claim every cell in 0..cell_count { @shuffle.sources[@targets[cell]] == cell }
  claim every cell in 0..cell_count { @targets[@shuffle.sources[cell]] == cell }

// Whether this cell's fleck has been given its place for good.
spec fn Plan.has_sent(self, cell: Cell) -> Bool { @is_settled[@targets[cell]] }

// Sends one cell's fleck to another cell, unless that's taken.
fn Plan.send(edit self, from: Cell, to: Cell) {
  proved require not @has_sent(from)
  claim @is_settled == (old @is_settled).with_item_at(to, true)
  claim (old @is_settled)[to] or @shuffle.sources[to] == from
  claim every cell in 0..cell_count {
    if (old @is_settled)[cell] { @shuffle.sources[cell] == (old @shuffle.sources)[cell] }
  }

  if @is_settled[to] { return }
  (vacated, displaced) = (@targets[from], @shuffle.sources[to])
  @shuffle.swap(vacated, to)
  @targets[displaced] = vacated
  @targets[from] = to
  @is_settled[to] = true
}

fn Plan.loose_cells(self) -> List<Cell> {
  claim every cell in result { not @is_settled[cell] }
  claim every cell in 0..cell_count { @is_settled[cell] or result.has(cell) }

  var cells = List<Cell>()
  for cell in 0..cell_count {
    if not @is_settled[cell] { cells.push(cell) }
  }

  cells
}

// Whether the first cell is on the figure, and its next step takes it to the second.
spec fn steps_to(flesh: [Flesh?], from: Int, to: Int) -> Bool {
  flesh.get(from) is some(some(moving))
    and 0 <= to < cell_count
    and to % columns == from % columns + moving.across
    and to / columns == from / columns + moving.down
}

// How the flecks move between this tick and the next.
pub fn shuffle_for(walk: Walk, tick: Int, share: Share, edit rng: Rng) -> Shuffle {
  spec figure = walk.flesh_at(tick)

  // At the first level, each cell that the figure steps into gets a fleck that made that step.
  claim if share == 100 {
    every from in 0..cell_count {
      every to in 0..cell_count {
        if steps_to(figure, from, to) { steps_to(figure, result.sources[to], to) }
      }
    }
  }

  // The rest of the ground holds still.
  claim if share == 100 {
    every cell in 0..cell_count {
      figure[cell] is not none
        or result.sources[cell] == cell
        or steps_to(figure, result.sources[cell], cell)
    }
  }

  // Below it, nothing but the figure's steps is spared from the scattering, so no other clue can
  // tell the figure from the ground.
  claim Shuffle.scatter.calls.size == 1
  claim before Shuffle.scatter(planned, scattered, _) {
    share == 100 or every cell in 0..cell_count {
      scattered.has(cell) or steps_to(figure, planned.sources[cell], cell)
    }
  }

  flesh = walk.flesh_at(tick)
  var plan = Plan {}

  // The figure goes first, so that it pushes the ground's flecks out of its way.
  for cell in 0..cell_count {
    // A settled cell has a fleck that stepped into it, and at 100 percent no step has been left
    // out.
    invariant every to in 0..cell_count {
      if plan.is_settled[to] {
        plan.shuffle.sources[to] < cell and steps_to(flesh, plan.shuffle.sources[to], to)
      }
    }

    invariant every from in 0..cell {
      every to in 0..cell_count {
        if share == 100 and steps_to(flesh, from, to) { plan.is_settled[to] }
      }
    }

    moving = flesh[cell] else continue
    if rng.below(100) < share and step(cell, moving) is some(to) { plan.send(cell, to) }
  }

  if share == 100 {
    spec stepped = plan
    for cell in 0..cell_count {
      // The figure's flecks keep their places, and any other settled cell keeps its own fleck.
      invariant every to in 0..cell_count {
        if stepped.is_settled[to] {
          plan.is_settled[to] and plan.shuffle.sources[to] == stepped.shuffle.sources[to]
        } else if plan.is_settled[to] {
          to < cell and plan.shuffle.sources[to] == to
        } else {
          to >= cell or flesh[to] is not none
        }
      }

      if flesh[cell] is none { plan.send(cell, cell) }
    }
  }

  plan.shuffle.scatter(plan.loose_cells(), edit rng)
  plan.shuffle
}

fn step(cell: Cell, flesh: Flesh) -> Cell? {
  cell_at(column_of(cell) + flesh.across, row_of(cell) + flesh.down)
}
