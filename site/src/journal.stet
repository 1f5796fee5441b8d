// What's noted about each figure once it has been revealed.
import ./outing { Level }
import ./outline { Outline }
import ./painting { Painting }
import ./score { Score, Sighting, sightings }
import ./walk { Walk }

pub type Entry {
  pub readonly walk: Walk,
  pub readonly level: Level,
  pub readonly outline: Outline,
  pub readonly painting: Painting,
  pub readonly score: Score,
  pub readonly sightings: List<Sighting>,
}

pub fn Entry.new(walk: Walk, level: Level, painting: Painting) -> Entry {
  outline = walk.final_outline()
  Entry {
    walk,
    level,
    outline,
    painting,
    score: Score.of(painting, outline),
    sightings: sightings(painting, outline),
  }
}
