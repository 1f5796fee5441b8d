// The figures that a forest holds. A trail always gives the same ones, in the same order.
import random
import ./creatures { Creature }
import ./seeds { seed_count }
import ./walk { Walk }

// Either a seed picks all of the figures, or the first ones are spelled out.
pub type Trail = seeded(seed: Int) | opening(walks: List<Walk>)

// Figures are numbered from 0.
pub fn Trail.walk(self, number: Size) -> Walk {
  claim if self is :opening(walks) and number < walks.size { identical(result, walks[number]) }
  claim if self is :seeded(_) { result.is_possible() }

  match self {
    :seeded(seed) => walk_for(seed, number)
    :opening(walks) => walks.get(number) else walk_after(walks, number)
  }
}

pub fn walk_for(seed: Int, number: Size) -> Walk {
  plan(seed, number, lap_of(seed, number)[number % Creature.all.size])
}

// A figure beyond an opening. Its lap goes on with the creatures that the opening left out of it.
fn walk_after(opening: [Walk], number: Size) -> Walk {
  require number >= opening.size

  // The page never draws a negative seed, so these are no fresh outing's figures.
  seed = -1 - opening.sum(walk => Int(walk.scale.bits() % seed_count))
  place = number % Creature.all.size
  met = opening[min(number - place, opening.size)..].map(walk => walk.creature)
  unmet = lap_of(seed, number).filter(creature => not met.has(creature))
  plan(seed, number, unmet[place - met.size])
}

// The lap that a figure is in. Each begins with the stag, and then meets the others once each.
fn lap_of(seed: Int, number: Size) -> List<Creature> {
  // Laps use the even streams of random numbers, and figures use the odd ones.
  var rng = random.stream(seed, 2 * (number / Creature.all.size))
  var order = Creature.all.filter(creature => creature != :stag)
  rng.shuffle(edit order)
  order.insert(0, :stag)
  order
}

fn plan(seed: Int, number: Size, creature: Creature) -> Walk {
  var rng = random.stream(seed, 2 * number + 1)
  Walk(creature, edit rng)
}

test "a lap meets every creature once, beginning with the stag" (seed: Int) {
  lap = List.filled_by(6, place => walk_for(seed, 6 + place).creature)
  expect lap[0] == :stag and Creature.all.all(creature => lap.has(creature))
}

expect walk_for(1, 0) != walk_for(1, 6) and walk_for(1, 0) != walk_for(2, 0)
