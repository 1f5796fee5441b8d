// Outings that are made without playing them, for the tests of what's saved.
import time { Date }
import ./grid { Cell, cell_count }
import ./kept { SavedFigure, SavedOuting }
import ./outing { Outing }
import ./painting { Painting }
import ./parts { Part }
import ./score { Score }
import ./trail
import ./walk { Walk }

pub const sample_day = Date { year: 2027, month: 2, day: 14 }

// In `plan`, "+" is a find and "-" is a miss.
pub fn played(plan: Str) -> Outing {
  var outing = Outing()
  for mark in plan.chars { outing.record(mark == '+') }
  outing
}

// A find paints all of its figure but the part that's `left_out`, and a miss paints nothing.
pub fn sample(
  plan: Str,
  seed: Int = 5,
  day: Date = sample_day,
  left_out: Part? = :legs,
) -> SavedOuting {
  figures = List.filled_by(plan.size, number => {
    outline = trail.walk_for(seed, number).final_outline()
    var painting = Painting()
    if plan[number] == '+' {
      cells = List.filled_by(cell_count, cell => Cell(cell))
      painting.paint(cells.filter(cell => outline.cells[cell] is some(part) and part != left_out))
    }

    SavedFigure { paint: painting.packed(), score: Score.of(painting, outline) }
  })

  SavedOuting { day, seed, figures }
}

pub fn first_walks(count: Size, seed: Int = 5) -> List<Walk> {
  List.filled_by(count, number => trail.walk_for(seed, number))
}
