// Players who watch the flecks for just one kind of clue, to show which clues give a figure away.
import random
import ./carpet { Carpet }
import ./creatures { Creature }
import ./grid { Cell, cell_at, cell_count, column_of, columns, row_of }
import ./motion { shuffle_for }
import ./outing { Share, level_count, share_at }
import ./painting { Painting }
import ./score { Score }
import ./trail
import ./walk { Walk }

// For each cell, how often in the walk's last eight ticks it got a fleck that seems to have made
// one of these moves. A move is the difference between two cells' numbers.
fn matches(walk: Walk, share: Share, moves: [Int]) -> List<Int> {
  var rng = random.new(1), carpet = Carpet(2), counts = List.filled(cell_count, 0)
  for tick in walk.ticks - 8..walk.ticks {
    before = carpet
    carpet.rearrange(shuffle_for(walk, tick, share, edit rng))
    for cell in 0..cell_count {
      counts[cell] += moves.count(move => before.flecks.get(cell - move) == carpet.flecks[cell])
    }
  }

  counts
}

// Adds up the counts in the square of 25 cells round this one.
fn sum_around(counts: [Int], cell: Cell) -> Int {
  var sum = 0
  for row in row_of(cell) - 2..=row_of(cell) + 2 {
    for column in column_of(cell) - 2..=column_of(cell) + 2 {
      if cell_at(column, row) is some(near) { sum += counts[near] }
    }
  }

  sum
}

fn is_found_by(walk: Walk, is_painted: fn(Cell) -> Bool) -> Bool {
  var painting = Painting()
  painting.paint(List.filled_by(cell_count, cell => Cell(cell)).filter(is_painted))
  Score.of(painting, walk.final_outline()).is_found()
}

// Never follows a fleck, and paints wherever the cells rest less than half as often as usual.
fn is_found_by_flicker(walk: Walk, share: Share) -> Bool {
  rests = matches(walk, share, [0])
  usual = 25.0 * F64(rests.sum()) / F64(cell_count)
  is_found_by(walk, cell => F64(sum_around(rests, cell)) < usual / 2.0)
}

test "below the first level, watching for flicker alone doesn't find the stag" {
  expect not is_found_by_flicker(trail.walk_for(7, 0), each(70, 8))
}

// Paints wherever flecks step forward, level or with a bounce, at over half of the level's share.
fn is_found_by_motion(walk: Walk, share: Share) -> Bool {
  steps = matches(walk, share, [walk.heading - columns, walk.heading, walk.heading + columns])
  is_found_by(walk, cell => 2 * 100 * sum_around(steps, cell) > share * 25 * 8)
}

test "below the first level, any figure is found by its shared motion, and none by its flicker" {
  set_time_limit(2m)
  (creature, level) = (each(Creature.all), each(1..level_count))
  var rng = random.new(level)
  walk = Walk(creature, edit rng)
  expect is_found_by_motion(walk, share_at(level))
  expect not is_found_by_flicker(walk, share_at(level))
}
