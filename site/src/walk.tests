import random
import ./creatures { Creature }
import ./grid { cell_count, column_of, columns, row_of, rows }
import ./outline { area }
import ./painting { Painting }
import ./score { Score, sightings }
import ./shapes { Point, Stroke }

fn walk_of(creature: Creature, seed: Int) -> Walk {
  var rng = random.new(seed)
  Walk(creature, edit rng)
}

fn is_on_edge(cell: Int) -> Bool {
  column_of(cell) == 0
    or column_of(cell) == columns - 1
    or row_of(cell) == 0
    or row_of(cell) == rows - 1
}

test "a figure never touches the edge of the clearing" (creature: Creature, seed: Int) {
  walk = walk_of(creature, seed)
  for tick in [0, 8, walk.ticks - 8, walk.ticks] {
    cells = walk.outline_at(tick).cells
    expect every cell in 0..cell_count { cells[cell] is none or not is_on_edge(cell) }
  }
}

test "at its smallest and its largest, a creature has an outline whose parts are big enough to paint" {
  walk = Walk { ..walk_of(each(Creature.all), 1), scale: each(0.8, 1.0), stop: 96, ground: 124 }
  outline = walk.final_outline()
  expect 900 < area(outline.cells) < 2900
  for sighting in sightings(Painting(), outline) {
    expect outline.cells.count(part => part == sighting.part) >= 30
  }
}

test "the largest figures have an outline at every tick of their walks" {
  walk = Walk {
    creature: each(Creature.all),
    scale: 1.0,
    heading: 1,
    ticks: 66,
    stop: 130,
    ground: 124,
  }

  expect every tick in 0..=walk.ticks { area(walk.outline_at(tick).cells) < 2900 }
}

test "the body moves one cell forward at every tick" {
  walk = Walk { ..walk_of(each(Creature.all), 1), heading: each(1, -1), stop: 96 }
  for tick in 20..walk.ticks {
    body = walk.flesh_at(tick).filter_map(flesh => flesh).filter(flesh => flesh.part == :body)
    expect body.size > 200 and body.all(flesh => flesh.across == walk.heading)
  }
}

test "a figure faces the way that it walks" {
  walk = Walk { ..walk_of(:fox, 1), heading: each(1, -1), stop: 96 }
  nose = walk.final_outline().cells.find(:head) else panic("a fox has a head")
  expect (column_of(nose) - 96) * walk.heading > 15
}

test "painting where a figure started doesn't find it" (creature: Creature, seed: Int) {
  walk = walk_of(creature, seed)
  var painting = Painting()
  for cell, part in walk.outline_at(0).cells {
    if part is not none { painting.paint([cell]) }
  }

  expect not Score.of(painting, walk.final_outline()).is_found()
}

test "a long, level blob finds at most one figure in six (guesses.tests has the best blob)" {
  (x, radius) = (each(50.0, 96.0, 140.0), each(14.0, 22.0))
  (from, to) = (Point { x: x - 18.0, y: 74.0 }, Point { x: x + 18.0, y: 74.0 })
  var blob = Painting()
  blob.paint(Stroke { from, to, from_radius: radius, to_radius: radius }.cells())

  walks = List.filled_by(300, seed => walk_of(Creature.all[seed % Creature.all.size], seed))
  expect walks.count(walk => Score.of(blob, walk.final_outline()).is_found()) <= 50
}
