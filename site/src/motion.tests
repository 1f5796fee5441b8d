import random
import ./carpet { Carpet }
import ./creatures { Creature }
import ./grid { cell_count, column_of, columns, row_of }
import ./outing { Share, level_count, share_at }
import ./outline { Outline, area }
import ./shuffle { Shuffle }
import ./walk { Walk }

const cells = List.filled_by(cell_count, cell => cell)

fn walk_of(creature: Creature) -> Walk {
  Walk { creature, scale: 1.0, heading: 1, ticks: 60, stop: 120, ground: 110 }
}

fn percent_of(group: [Int], test: fn(Int) -> Bool) -> F64 {
  100.0 * F64(group.count(test)) / F64(group.size)
}

// Measures, over 20 ticks, how many of the figure's flecks step with it and how many others stay.
fn measured_shares(creature: Creature, share: Share) -> (F64, F64) {
  walk = walk_of(creature)
  var rng = random.new(5), stepped = 0.0, stayed = 0.0
  for tick in 0..20 {
    flesh = walk.flesh_at(tick)
    sources = shuffle_for(walk, tick, share, edit rng).sources
    stepped += percent_of(cells.filter(cell => flesh[cell] is not none), cell => {
      moving = flesh[cell] else panic("it's on the figure")
      sources[cell + moving.across + moving.down * columns] == cell
    })

    stayed += percent_of(cells.filter(cell => flesh[cell] is none), cell => sources[cell] == cell)
  }

  (stepped / 20.0, stayed / 20.0)
}

test "the share that a level names is the share of flecks that move together" {
  share = share_at(each(0..level_count))
  (stepped, stayed) = measured_shares(each(Creature.all), share)

  // A few flecks lose their cell to another, where a limb bends or the figure pushes forward.
  expect 0.95 * F64(share) <= stepped <= F64(share) + 0.5
  expect if share == 100 { stayed >= 98.0 } else { stayed < 0.1 }
}

test "with no shared motion, nothing follows the figure" {
  (stepped, stayed) = measured_shares(:stag, 0)
  expect stepped < 0.1 and stayed < 0.1
}

test "at the first level, nothing stirs but the figure and the cells that it steps into" {
  walk = walk_of(each(Creature.all))
  var rng = random.new(1)
  flesh = walk.flesh_at(30)
  var reached = Set<Int>()
  for cell, moving in flesh {
    if moving is some(it) { reached.add(cell + it.across + it.down * columns) }
  }

  sources = shuffle_for(walk, 30, 100, edit rng).sources
  expect cells.all(cell => sources[cell] == cell or flesh[cell] is not none or reached.has(cell))
}

// How far the figure's flecks are from an even mix of the 256 kinds. This is a chi-squared
// statistic, which for independent draws is 255, give or take 23.
fn unevenness(carpet: Carpet, walk: Walk, tick: Int) -> F64 {
  var counts = List.filled(256, 0), total = 0.0
  for cell, part in walk.outline_at(tick).cells {
    if part is not none { counts[carpet.flecks[cell]] += 1 }
  }

  expected = F64(counts.sum()) / 256.0
  for count in counts {
    total += (F64(count) - expected) * (F64(count) - expected) / expected
  }

  total
}

// A fleck that was copied and not moved would leave a streak of twins behind the figure.
fn twins(carpet: Carpet) -> Int {
  cells[1..].count(cell => carpet.flecks[cell] == carpet.flecks[cell - 1])
}

test "in every frame of a walk, the figure's flecks are as mixed as any others" {
  walk = walk_of(each(Creature.all))
  share = each(100, 35)
  var carpet = Carpet(11), rng = random.new(12)
  for tick in 0..walk.ticks {
    carpet.rearrange(shuffle_for(walk, tick, share, edit rng))
    expect 160.0 < unevenness(carpet, walk, tick + 1) < 365.0

    // One neighbor in 256 is a twin by chance, which makes 96, give or take 10.
    expect 55 < twins(carpet) < 140
  }
}

// The cells that a fleck came into by stepping forward. It's read from the shuffle alone, which at
// the first level leaves the ground still.
fn arrivals(shuffle: Shuffle, heading: Int) -> List<Int> {
  cells.filter(cell => {
    source = shuffle.sources[cell]
    (column_of(cell) - column_of(source)) * heading == 1
      and (row_of(cell) - row_of(source)).abs() <= 1
  })
}

// The match between a group of cells and an outline that has been moved along by so many cells.
fn match_percent(group: [Int], outline: Outline, offset: Int) -> Int {
  shared = group.count(cell => outline.cells[cell - offset] is not none)
  100 * shared / (group.size + area(outline.cells) - shared)
}

test "the outline that's scored is where the last step leaves the flecks, and not a cell away" {
  var rng = random.new(each(0..4))
  walk = Walk(each(Creature.all), edit rng)
  stepped = arrivals(shuffle_for(walk, walk.ticks - 1, 100, edit rng), walk.heading)
  outline = walk.final_outline()

  // It's short of 100 because a leg that's swinging doesn't move by just one cell.
  exact = match_percent(stepped, outline, 0)
  expect exact >= 85
  for offset in [-1, 1, -columns, columns] {
    expect match_percent(stepped, outline, offset) < exact
  }
}
