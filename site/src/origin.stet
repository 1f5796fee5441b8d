// Where an outing's figures came from.
import ./bookmark { Unfinished }
import ./seeds { Seeds }

// `seed` picks the figures. They're fresh if it was drawn here, and no other file can say so.
pub type Origin { pub readonly seed: Int, pub readonly is_fresh: Bool }

pub fn Origin.fresh() -> Origin {
  claim result.is_fresh and Seeds.fresh returned result.seed

  Origin { seed: Seeds.fresh(), is_fresh: true }
}

// A link can name a forest by its number, so that two people meet the same figures.
pub fn Origin.of_link(forest: Str?) -> Origin {
  claim result.is_fresh == (forest?.to_int() is none)
  claim if result.is_fresh {
    Seeds.fresh returned result.seed
  } else {
    forest?.to_int() == result.seed
  }

  seed = forest?.to_int() else return Origin.fresh()
  Origin { seed, is_fresh: false }
}

// Only fresh outings are saved, so one that's carried on is still fresh.
pub fn Origin.of_unfinished(left: Unfinished) -> Origin {
  claim result.is_fresh and result.seed == left.bookmark.seed

  Origin { seed: left.bookmark.seed, is_fresh: true }
}
