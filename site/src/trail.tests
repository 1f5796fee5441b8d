import ./samples { first_walks }

// The longest outing has 20 figures.
type Revealed = Int where 1 <= it <= 20

fn walks_of(trail: Trail) -> List<Walk> { List.filled_by(24, number => trail.walk(number)) }

test "an opening sets its own figures, and then none of those that came after them" (
  seed: u32,
  count: Revealed,
) {
  (mine, theirs) = (first_walks(24, seed: seed), walks_of(:opening(first_walks(count, seed: seed))))
  expect theirs[..count] == mine[..count]
  expect theirs[count..].all(walk => not mine.has(walk))
}

test "after an opening, each lap still meets every creature once, beginning with the stag" (
  seed: u32,
  count: Revealed,
) {
  for lap in walks_of(:opening(first_walks(count, seed: seed))).chunks(6) {
    expect lap[0].creature == :stag
    expect Creature.all.all(creature => lap.any(walk => walk.creature == creature))
  }
}

test "two openings don't go on with the same figures" {
  (one, other) = (walks_of(:opening(first_walks(1))), walks_of(:opening(first_walks(1, seed: 6))))
  expect one.all(walk => not other.has(walk))
}

test "an opening that was made by hand, with one creature over and over, goes on too" {
  opening = List.filled(each(1..=7), walk_for(5, 1))
  expect walks_of(:opening(opening))[opening.size..].all(walk => walk != opening[0])
}

// Links to it have been sent.
test "forest 7 has the figures and stops that it always had" {
  walks = walks_of(:seeded(7))[..6]
  expect walks.map(it => (it.creature, it.scale, it.heading, it.ticks, it.stop, it.ground)) == [
    (:stag, 0.9451136697203669, -1, 60, 68, 98),
    (:fox, 0.9741873780089565, -1, 61, 65, 111),
    (:warden, 0.9118649835130719, 1, 60, 100, 123),
    (:heron, 0.9161921587141795, -1, 66, 50, 125),
    (:hare, 0.9326059763124757, 1, 53, 127, 112),
    (:moose, 0.9246021361095171, -1, 55, 97, 97),
  ]
}
