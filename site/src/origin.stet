// Where an outing's figures came from.
import ./bookmark { Unfinished }
import ./link
import ./seeds { Seeds }
import ./trail { Trail }
import ./walk { Walk }

// The figures are fresh if their seed was drawn here, and no other file can say so.
pub type Origin { pub readonly trail: Trail, pub readonly is_fresh: Bool }
  claim if @trail is :opening(walks) { not @is_fresh and link.is_fair(walks) }

pub fn Origin.fresh() -> Origin {
  claim result.is_fresh and result.trail is :seeded(seed) and Seeds.fresh returned seed

  Origin { trail: :seeded(Seeds.fresh()), is_fresh: true }
}

// A link can name a forest, so that two people meet the same figures.
pub fn Origin.of_link(forest: Str?) -> Origin {
  claim result.is_fresh == (link.trail_of(forest else "") is none)
  claim if result.is_fresh {
    result.trail is :seeded(seed) and Seeds.fresh returned seed
  } else {
    link.trail_of(forest else "") == result.trail
  }

  trail = link.trail_of(forest else "") else return Origin.fresh()
  Origin { trail, is_fresh: false }
}

// Only fresh outings are saved, so one that's carried on is still fresh.
pub fn Origin.of_unfinished(left: Unfinished) -> Origin {
  claim result.is_fresh and result.trail == :seeded(left.bookmark.seed)

  Origin { trail: :seeded(left.bookmark.seed), is_fresh: true }
}

// What a verdict's link sets. A fresh outing's seed stays out of it, since the player could open
// the link, see the figures that are still to come, and come back to an outing that counts.
pub fn Origin.trail_so_far(self, revealed: [Walk]) -> Trail {
  if @is_fresh { :opening(revealed) } else { @trail }
}

// A verdict's link can be read, and sets each figure that has been revealed, in its place.
pub proof fn link_sets_what_was_revealed(origin: Origin, revealed: [Walk]) {
  spec sent = origin.trail_so_far(revealed)

  require not revealed.is_empty()
  require every i, walk in revealed {
    origin.trail.walk(i) returns _ and identical(walk, origin.trail.walk(i))
  }

  require link.code_of(sent) returns _ and link.trail_of(link.code_of(sent)) returns _

  claim link.trail_of(link.code_of(sent)) is some(theirs)
    and every i, walk in revealed { theirs.walk(i) == walk }

  prove if origin.is_fresh {
    every i in 0..revealed.size {
      origin.trail.walk(i).is_possible() and revealed[i].is_possible()
    }
  }

  link.code_reads_back(sent)
}

// Two fresh outings that have revealed the same figures give the same link, whatever is still to
// come in each. So the figures that it goes on to owe nothing to either's seed.
pub proof fn link_is_made_only_of_what_was_revealed(one: Origin, other: Origin, revealed: [Walk]) {
  require one.is_fresh and other.is_fresh
  claim identical(one.trail_so_far(revealed), other.trail_so_far(revealed))
}
