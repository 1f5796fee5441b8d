// An outing as the browser keeps it, and the check that play could have produced it.
import json { Json }
import time { Date }
import ./notes { Entry }
import ./outing { Outing }
import ./painting { Packed, Painting }
import ./score { Score }
import ./seeds { seed_count }
import ./trail

// The score follows from the paint and the seed. It's saved too so that damage to any of the three
// is noticed, and can't pass for another verdict.
pub data SavedFigure { paint: Packed, score: Score }
pub SavedFigure is Json

// The levels and the lanterns aren't saved, since they follow from the verdicts.
pub data SavedOuting { day: Date, seed: Int, figures: List<SavedFigure> }
pub SavedOuting is Json { is_saved = true }

pub fn SavedOuting.of(day: Date, seed: Int, entries: [Entry]) -> SavedOuting {
  claim result.day == day and result.seed == seed and result.figures.size == entries.size
  claim every i, figure in result.figures {
    figure.score == entries[i].score and figure.paint == entries[i].painting.packed()
  }

  figures = entries.map(entry => SavedFigure { paint: entry.painting.packed(), score: entry.score })
  SavedOuting { day, seed, figures }
}

// A saved outing that has been played through again, and came out the same.
pub type Kept { pub readonly saved: SavedOuting, pub readonly outing: Outing }
  // It has revealed a figure, and each one counts once, with the verdict that was saved.
  claim 0 < @saved.figures.size == @outing.attempts.size
  claim every i, attempt in @outing.attempts {
    attempt.is_found == @saved.figures[i].score.is_found()
  }

  // Each score is what its painting gets against that figure of the forest.
  claim every i, figure in @saved.figures {
    figure.score
      == Score.of(Painting.unpacked(figure.paint), trail.walk_for(@saved.seed, i).final_outline())
  }

// Returns none if play couldn't have produced it.
pub fn Kept.of(saved: SavedOuting) -> Kept? {
  claim if result is some(kept) { kept.saved == saved }

  if saved.figures.is_empty() or not (0 <= saved.seed < seed_count) { return none }
  var outing = Outing()
  for number, figure in saved.figures {
    outline = trail.walk_for(saved.seed, number).final_outline()
    score = Score.of(Painting.unpacked(figure.paint), outline)
    if outing.is_over() or score != figure.score { return none }
    outing.record(score.is_found())
  }

  Kept { saved, outing }
}

pub fn Kept.read(text: Str) -> Kept? { Kept.of(try json.try_decode<SavedOuting>(text)) }

// The field notes. Judging the parts takes ten times as long as the check, so it waits until now.
pub fn Kept.entries(self) -> List<Entry> {
  claim result.size == @outing.attempts.size
  claim every i, entry in result {
    entry.level == @outing.attempts[i].level
      and entry.score == @saved.figures[i].score
      and entry.painting == Painting.unpacked(@saved.figures[i].paint)
  }

  List.filled_by(
    @saved.figures.size,
    number => Entry(
      trail.walk_for(@saved.seed, number),
      @outing.attempts[number].level,
      Painting.unpacked(@saved.figures[number].paint),
    ),
  )
}
