import ./grid { Cell, cell_count }
import ./outline { Outline }
import ./painting { Painting }
import ./parts { Part }

// The antlers are cells 0 to 9, the body is 10 to 79, and the legs are 80 to 99.
fn figure() -> Outline {
  var cells = List<Part?>.filled(cell_count, none)
  for cell in 0..100 {
    cells[cell] = if cell < 10 { Part.antlers } else if cell < 80 { Part.body } else { Part.legs }
  }

  Outline.of(cells) else panic("the figure is small")
}

fn painted(from: Int, to: Int) -> Painting {
  var painting = Painting()
  painting.paint(List.filled_by(to - from, i => Cell(from + i)))
  painting
}

fn seen_parts(painting: Painting) -> List<Part> {
  sightings(painting, figure()).filter(it => it.is_seen).map(it => it.part)
}

test "the score counts painted cells inside and outside the outline" {
  score = Score.of(painted(30, 120), figure())
  expect score == Score { inside: 70, outside: 20, missed: 30 }
  expect score.percent() == 58
}

test "a figure is found from 30 percent up" {
  expect Score.of(painted(0, 30), figure()).is_found()
  expect not Score.of(painted(0, 29), figure()).is_found()
  expect Score.of(painted(0, 333), figure()).is_found()
  expect not Score.of(painted(0, 334), figure()).is_found()
}

test "painting everything, or nothing, scores nothing" {
  size = each(0, cell_count)
  expect Score.of(painted(0, size), figure()).percent() == 0
  expect seen_parts(painted(0, size)).is_empty()
}

test "only the parts that a figure has are judged" {
  expect sightings(Painting(), figure()).map(it => it.part) == [:antlers, :body, :legs]
}

test "a part is seen once 40 percent of it is painted" {
  expect seen_parts(painted(6, 87)) == [:antlers, :body]
  expect seen_parts(painted(7, 88)) == [:body, :legs]
}

test "a part can be seen on a figure that wasn't found" {
  expect seen_parts(painted(0, 10)) == [:antlers]
}

test "an outline that's empty or fills the clearing is refused" {
  expect Outline.of(List<Part?>.filled(cell_count, none)) is none
  expect Outline.of(List<Part?>.filled(cell_count, Part.body)) is none
}
