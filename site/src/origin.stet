// Where an outing's figures came from.
import ./bookmark { Unfinished }
import ./link
import ./seeds { Seeds }
import ./trail { Trail }
import ./walk { Walk }

// The figures are fresh if their seed was drawn here, and no other file can say so.
pub type Origin { pub readonly trail: Trail, pub readonly is_fresh: Bool }
  claim if @is_fresh { @trail is :seeded(_) }

pub fn Origin.fresh() -> Origin {
  claim result.is_fresh and result.trail is :seeded(seed) and Seeds.fresh returned seed

  Origin { trail: :seeded(Seeds.fresh()), is_fresh: true }
}

// A link can name a forest, so that two people meet the same figures.
pub fn Origin.of_link(forest: Str?) -> Origin {
  claim result.is_fresh == (link.trail_of(forest else "") is none)
  claim if result.is_fresh {
    result.trail is :seeded(seed) and Seeds.fresh returned seed
  } else {
    link.trail_of(forest else "") == result.trail
  }

  trail = link.trail_of(forest else "") else return Origin.fresh()
  Origin { trail, is_fresh: false }
}

// Only fresh outings are saved, so one that's carried on is still fresh.
pub fn Origin.of_unfinished(left: Unfinished) -> Origin {
  claim result.is_fresh and result.trail == :seeded(left.bookmark.seed)

  Origin { trail: :seeded(left.bookmark.seed), is_fresh: true }
}

// What a verdict's link sets. A fresh outing's seed stays out of it, since the player could open
// the link, see the figures that are still to come, and come back to an outing that counts.
pub fn Origin.trail_so_far(self, revealed: [Walk]) -> Trail {
  if @is_fresh { :opening(revealed) } else { @trail }
}
