// How well a player does who never looks, and paints the same blob for every figure. The blob is
// searched for, so that these tests still meet the best one after the walks or creatures change.
import random
import ./creatures { Creature }
import ./grid { Cell, column_of, columns, row_of, rows }
import ./outing { Outing }
import ./outline { Outline, area }
import ./painting { Painting }
import ./score { Score }
import ./shapes { Point, Stroke }
import ./trail
import ./walk { Walk }

// One straight stroke, of any length, slant and width.
data Blob { from: (Int, Int), to: (Int, Int), radius: Int }

fn Blob.cells(self) -> List<Cell> {
  Stroke {
    from: Point { x: F64(@from.0), y: F64(@from.1) },
    to: Point { x: F64(@to.0), y: F64(@to.1) },
    from_radius: F64(@radius),
    to_radius: F64(@radius),
  }.cells()
}

// A figure that's quick to score, since `running` counts its cells in each row up to each column.
data Target { area: Int, running: List<u8> }

fn target_of(outline: Outline) -> Target {
  var running = List<u8>()
  for row in 0..rows {
    var count: u8 = 0
    running.push(0)
    for column in 0..columns {
      if outline.cells[row * columns + column] is not none { count += 1 }
      running.push(count)
    }
  }

  Target { area: area(outline.cells), running }
}

// Whether the blob finds each of the figures.
fn finds(blob: Blob, targets: [Target]) -> List<Bool> {
  cells = blob.cells()

  // A blob has one run of cells in a row. These are its two ends, as places in `running`.
  var runs = List<(Int, Int)>()
  for i, cell in cells {
    place = row_of(cell) * (columns + 1) + column_of(cell)
    if i == 0 or row_of(cells[i - 1]) != row_of(cell) { runs.push((place, place)) }
    runs[runs.size - 1].1 = place + 1
  }

  targets.map(target => {
    var inside = 0
    for (start, end) in runs { inside += target.running[end] - target.running[start] }
    Score { inside, outside: cells.size - inside, missed: target.area - inside }.is_found()
  })
}

fn percent_found(blob: Blob, targets: [Target]) -> F64 {
  100.0 * F64(finds(blob, targets).count(is_found => is_found)) / F64(targets.size)
}

// Climbs from the left, the middle and the right of the clearing, by ever smaller random changes.
fn best_blob(targets: [Target]) -> Blob {
  var rng = random.new(1), peaks = List<Blob>()
  for x in [60, 96, 132] {
    var best = Blob { from: (x - 10, 68), to: (x + 10, 68), radius: 22 }
    var record = percent_found(best, targets)
    for step in 0..300 {
      reach = 9 - step / 35
      next = Blob {
        from: (best.from.0 + rng.between(-reach, reach), best.from.1 + rng.between(-reach, reach)),
        to: (best.to.0 + rng.between(-reach, reach), best.to.1 + rng.between(-reach, reach)),
        radius: best.radius + rng.between(-1, 1),
      }

      percent = percent_found(next, targets)
      if percent >= record {
        best = next
        record = percent
      }
    }

    peaks.push(best)
  }

  peaks.max_by(peak => finds(peak, targets).count(is_found => is_found)) else panic("it has three")
}

// The first six figures of each forest, starting with this one.
fn outlines_from(first_seed: Int, forest_count: Int) -> List<Outline> {
  List.filled_by(6 * forest_count, i => trail.walk_for(first_seed + i / 6, i % 6).final_outline())
}

test "the quick scoring gives the game's own verdicts" {
  blob = Blob { from: (82, 66), to: (94, 66), radius: 24 }
  var painting = Painting()
  painting.paint(blob.cells())
  outlines = outlines_from(26, 25)
  verdicts = outlines.map(outline => Score.of(painting, outline).is_found())
  expect finds(blob, outlines.map(target_of)) == verdicts
  expect verdicts.count(is_found => is_found) == 25
}

// The lower bounds here show that the search does come near the best.
test "the best blind blob finds more than a fifth of the figures, and fewer than a quarter" {
  set_time_limit(3m)
  targets = outlines_from(0, 400).map(target_of)
  expect 20.0 < percent_found(best_blob(targets), targets) < 25.0
}

test "a blind blob that's fitted to one creature finds it about one time in three at best" {
  set_time_limit(3m)
  creature = each(Creature.all)
  var rng = random.new(2), targets = List<Target>()
  for _ in 0..600 {
    targets.push(target_of(Walk(creature, edit rng).final_outline()))
  }

  expect 18.0 < percent_found(best_blob(targets), targets) < 38.0
}

test "the best blind blob clears a level in about one outing of seven, and two levels in under 3%" {
  set_time_limit(3m)
  var painting = Painting(), cleared = List<Int>()
  painting.paint(best_blob(outlines_from(0, 200).map(target_of)).cells())
  for seed in 1000..1700 {
    var outing = Outing()
    while not outing.is_over() {
      outline = trail.walk_for(seed, outing.attempts.size).final_outline()
      outing.record(Score.of(painting, outline).is_found())
    }

    cleared.push(outing.levels_cleared)
  }

  expect 700 / 10 < cleared.count(levels => levels >= 1) < 700 / 6
  expect cleared.count(levels => levels >= 2) < 700 * 3 / 100
}
