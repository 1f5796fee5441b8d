// What's noted about each figure once it has been revealed.
import ./outing { Attempt, Level, Outing }
import ./outline { Outline }
import ./painting { Painting }
import ./parts { Part }
import ./score { Score, Sighting, sightings }
import ./walk { Walk, is_outline_of }

pub type Entry {
  pub readonly walk: Walk,
  pub readonly level: Level,
  pub readonly outline: Outline,
  pub readonly painting: Painting,
  pub readonly score: Score,
  pub readonly sightings: List<Sighting>,
}
  // The painting was judged against the figure as it stood at its walk's last tick.
  claim is_outline_of(@outline, @walk.flesh_at(@walk.ticks))
  claim @score == Score.of(@painting, @outline) and @sightings == sightings(@painting, @outline)

pub fn Entry.new(walk: Walk, level: Level, painting: Painting) -> Entry {
  claim identical(result.walk, walk) and result.level == level and result.painting == painting

  outline = walk.final_outline()
  Entry {
    walk,
    level,
    outline,
    painting,
    score: Score.of(painting, outline),
    sightings: sightings(painting, outline),
  }
}

// Scores the painting, and moves the outing on by that verdict.
pub fn judge(edit outing: Outing, walk: Walk, painting: Painting) -> Entry {
  require not outing.is_over()
  claim identical(result.walk, walk) and result.painting == painting
  claim result.level == old outing.level()
  claim outing.attempts
    == old outing.attempts + [Attempt { level: result.level, is_found: result.score.is_found() }]

  entry = Entry(walk, outing.level(), painting)
  outing.record(entry.score.is_found())
  entry
}

// Where the figure was at this tick, for a replay.
pub fn Entry.outline_at(self, tick: Int) -> Outline { @walk.outline_at(tick) }

pub fn Entry.unseen_parts(self) -> List<Part> {
  claim every part: Part {
    result.has(part) == @sightings.any(it => it.part == part and not it.is_seen())
  }

  @sightings.filter(it => not it.is_seen()).map(it => it.part)
}

// The parts that went unseen only because too much was painted round them.
pub fn Entry.buried_parts(self) -> List<Part> {
  claim every part: Part {
    result.has(part) == @sightings.has(Sighting { part, outcome: :buried })
  }

  @sightings.filter(it => it.outcome == :buried).map(it => it.part)
}

// How many figures had a part, and on how many of them it went unseen.
pub data Tally { key part: Part, shown: Size, unseen: Size } where unseen <= shown and shown > 0

pub fn Tally.unseen_percent(self) -> Int {
  claim result * @shown <= 100 * @unseen < (result + 1) * @shown

  100 * @unseen / @shown
}

// Tallies each part that any figure had, starting with the one that was most often unseen.
pub fn tallies(sightings: [Sighting]) -> List<Tally> {
  claim every tally in result {
    tally.shown == sightings.count(it => it.part == tally.part)
      and tally.unseen == sightings.count(it => it.part == tally.part and not it.is_seen())
  }

  claim every sighting in sightings { result.any(tally => tally.part == sighting.part) }
  claim every part: Part { result.count(tally => tally.part == part) <= 1 }
  claim every i in 1..result.size { result[i - 1].unseen_percent() >= result[i].unseen_percent() }

  var found = List<Tally>()
  for done, part in Part.all {
    invariant every sighting in sightings {
      if Int(sighting.part) < done { found.any(tally => tally.part == sighting.part) }
    }

    invariant every other: Part {
      found.count(tally => tally.part == other) <= Int(Int(other) < done)
    }

    shown = sightings.count(it => it.part == part)
    unseen = sightings.count(it => it.part == part and not it.is_seen())
    if shown > 0 { found.push(Tally { part, shown, unseen }) }
  }

  found.sorted_by(tally => (-tally.unseen_percent(), -tally.unseen))
}

test "parts are ranked by the share of their showings that went unseen" {
  missed = [Part.legs, Part.tail].map(part => Sighting { part, outcome: :missed })
  unseen = missed + [Sighting { part: :legs, outcome: :buried }]
  seen = [Part.head, Part.legs].map(part => Sighting { part, outcome: :seen })
  expect tallies(seen + unseen) == [
    Tally { part: :tail, shown: 1, unseen: 1 },
    Tally { part: :legs, shown: 3, unseen: 2 },
    Tally { part: :head, shown: 1, unseen: 0 },
  ]
}
