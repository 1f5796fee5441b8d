import ./grid { Cell, cell_count, column_of, row_of }
import ./outline { Outline }
import ./painting { Painting }
import ./parts { Part }
import ./trail

// The antlers are cells 0 to 9, the body is 10 to 79, and the legs are 80 to 99.
fn figure() -> Outline {
  var cells = List<Part?>.filled(cell_count, none)
  for cell in 0..100 {
    cells[cell] = if cell < 10 { Part.antlers } else if cell < 80 { Part.body } else { Part.legs }
  }

  Outline.of(cells) else panic("the figure is small")
}

fn painted(from: Int, to: Int) -> Painting {
  var painting = Painting()
  painting.paint(List.filled_by(to - from, i => Cell(from + i)))
  painting
}

fn seen_parts(painting: Painting) -> List<Part> {
  sightings(painting, figure()).filter(it => it.is_seen).map(it => it.part)
}

test "the score counts painted cells inside and outside the outline" {
  score = Score.of(painted(30, 120), figure())
  expect score == Score { inside: 70, outside: 20, missed: 30 }
  expect score.percent() == 58
}

test "a figure is found from 30 percent up" {
  expect Score.of(painted(0, 30), figure()).is_found()
  expect not Score.of(painted(0, 29), figure()).is_found()
  expect Score.of(painted(0, 333), figure()).is_found()
  expect not Score.of(painted(0, 334), figure()).is_found()
}

test "painting everything, or nothing, scores nothing" {
  size = each(0, cell_count)
  expect Score.of(painted(0, size), figure()).percent() == 0
  expect seen_parts(painted(0, size)).is_empty()
}

test "only the parts that a figure has are judged" {
  expect sightings(Painting(), figure()).map(it => it.part) == [:antlers, :body, :legs]
}

test "a part is seen once 40 percent of it is painted" {
  expect seen_parts(painted(6, 87)) == [:antlers, :body]
  expect seen_parts(painted(7, 88)) == [:body, :legs]
}

test "a part can be seen on a figure that wasn't found" {
  expect seen_parts(painted(0, 10)) == [:antlers]
}

test "an outline that's empty or fills the clearing is refused" {
  expect Outline.of(List<Part?>.filled(cell_count, none)) is none
  expect Outline.of(List<Part?>.filled(cell_count, Part.body)) is none
}

// The first figure of `?forest=7`.
fn stag() -> Outline { trail.walk_for(7, 0).final_outline() }

fn all_cells() -> List<Cell> { List.filled_by(cell_count, i => Cell(i)) }

fn painting_of(cells: [Cell]) -> Painting {
  var painting = Painting()
  painting.paint(cells)
  painting
}

fn disc(column: Int, row: Int, radius: Int) -> List<Cell> {
  all_cells().filter(it => {
    (column_of(it) - column).pow(2) + (row_of(it) - row).pow(2) <= radius * radius
  })
}

test "one disc finds the stag, and sees none of its parts" {
  blob = painting_of(disc(62, 54, 36))
  score = Score.of(blob, stag())
  expect score == Score { inside: 1601, outside: 2452, missed: 449 }
  expect score.percent() == 35 and score.is_found()
  expect sightings(blob, stag()).map(it => it.is_seen) == List.filled(6, false)
}
