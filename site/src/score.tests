import ./grid { Cell, cell_count, column_of, row_of }
import ./outline { Outline }
import ./painting { Painting }
import ./parts { Part }
import ./trail

// The antlers are cells 0 to 9, the body is 10 to 79, and the legs are 80 to 99.
fn figure() -> Outline {
  var cells = List<Part?>.filled(cell_count, none)
  for cell in 0..100 {
    cells[cell] = if cell < 10 { Part.antlers } else if cell < 80 { Part.body } else { Part.legs }
  }

  Outline.of(cells) else panic("the figure is small")
}

fn painted(from: Int, to: Int) -> Painting {
  var painting = Painting()
  painting.paint(List.filled_by(to - from, i => Cell(from + i)))
  painting
}

fn seen_parts(painting: Painting) -> List<Part> {
  sightings(painting, figure()).filter(it => it.is_seen()).map(it => it.part)
}

test "the score counts painted cells inside and outside the outline" {
  score = Score.of(painted(30, 120), figure())
  expect score == Score { inside: 70, outside: 20, missed: 30 }
  expect score.percent() == 58
}

test "a figure is found from 30 percent up" {
  expect Score.of(painted(0, 30), figure()).is_found()
  expect not Score.of(painted(0, 29), figure()).is_found()
  expect Score.of(painted(0, 333), figure()).is_found()
  expect not Score.of(painted(0, 334), figure()).is_found()
}

test "painting everything, or nothing, scores nothing" {
  size = each(0, cell_count)
  expect Score.of(painted(0, size), figure()).percent() == 0
  expect seen_parts(painted(0, size)).is_empty()
}

test "only the parts that a figure has are judged" {
  expect sightings(Painting(), figure()).map(it => it.part) == [:antlers, :body, :legs]
}

test "a part is seen once 40 percent of it is painted" {
  expect seen_parts(painted(6, 87)) == [:antlers, :body]
  expect seen_parts(painted(7, 88)) == [:body, :legs]
}

test "a part can be seen on a figure that wasn't found" {
  expect seen_parts(painted(0, 10)) == [:antlers]
}

test "an outline that's empty or fills the clearing is refused" {
  expect Outline.of(List<Part?>.filled(cell_count, none)) is none
  expect Outline.of(List<Part?>.filled(cell_count, Part.body)) is none
}

// The first figure of `?forest=7`.
fn stag() -> Outline { trail.walk_for(7, 0).final_outline() }

fn outcomes(painting: Painting) -> List<Outcome> {
  sightings(painting, stag()).map(it => it.outcome)
}

fn all_cells() -> List<Cell> { List.filled_by(cell_count, i => Cell(i)) }

fn painting_of(cells: [Cell]) -> Painting {
  var painting = Painting()
  painting.paint(cells)
  painting
}

fn disc(column: Int, row: Int, radius: Int) -> List<Cell> {
  all_cells().filter(it => {
    (column_of(it) - column).pow(2) + (row_of(it) - row).pow(2) <= radius * radius
  })
}

test "one disc finds the stag, and sees none of its parts" {
  blob = painting_of(disc(62, 54, 36))
  score = Score.of(blob, stag())
  expect score == Score { inside: 1601, outside: 2452, missed: 449 }
  expect score.percent() == 35 and score.is_found()
  expect outcomes(blob) == List.filled(6, Outcome.buried)

  antlers = Cover.of(blob, stag().cells.map(it => it == :antlers))
  expect antlers == Cover { size: 317, painted: 190 }
  expect Cover.of(blob, surround(:antlers, stag())) == Cover { size: 2496, painted: 807 }
}

// The cells within so many columns and rows of any of these, found the slow way.
fn cells_near(cells: [Cell], reach: Int) -> List<Cell> {
  all_cells().filter(it => cells.any(other => {
    (row_of(it) - row_of(other)).abs() <= reach
      and (column_of(it) - column_of(other)).abs() <= reach
  }))
}

fn cells_in(outline: Outline) -> List<Cell> {
  all_cells().filter(it => outline.cells[it] is not none)
}

test "a stag that's painted two cells too fat has every part seen" {
  set_time_limit(1m)
  fat = painting_of(cells_near(cells_in(stag()), 2))
  expect Score.of(fat, stag()).percent() == 61
  expect outcomes(fat) == List.filled(6, Outcome.seen)
}

test "painted antlers are seen with exactly half of their surround painted, and not a cell more" {
  set_time_limit(1m)
  outline = stag()
  antlers = all_cells().filter(it => outline.cells[it] == :antlers)
  ground = cells_near(antlers, 12).filter(it => outline.cells[it] is none)
  expect ground.size == 2496
  expect outcomes(painting_of(cells_in(outline) + ground[..1248]))[0] == :seen
  expect outcomes(painting_of(cells_in(outline) + ground[..1249]))[0] == :buried
}

test "a part that fails in another way too isn't blamed on the paint round it" {
  // This paints half of the antlers' surround, and 30% or 40% of the antlers.
  ground = cells_near([0], 11).filter(it => row_of(it) > 0)
  for (from, outcome) in [(7, Outcome.missed), (6, Outcome.buried)] {
    var painting = painted(from, 100)
    painting.paint(ground)
    expect sightings(painting, figure())[0].outcome == outcome
  }

  expect outcomes(painted(0, cell_count)) == List.filled(6, Outcome.missed)
}

test "a surround stops at the clearing's edges, and doesn't wrap round to the other side" {
  // The antlers are in the corner, so it's 22 columns by 13 rows, less the figure's top row.
  expect surround(:antlers, figure()).count(is_in => is_in) == 22 * 12
}

test "a part with no ground near it is seen when it's painted" {
  var cells = List<Part?>.filled(cell_count, none)
  for it in cells_near([0], 12) {
    cells[it] = if it == 0 { Part.head } else { Part.body }
  }

  outline = Outline.of(cells) else panic("the figure is small")
  expect not surround(:head, outline).has(true)
  expect sightings(painting_of(cells_in(outline)), outline).all(it => it.is_seen())
}
