// The figures that a forest holds. A seed always gives the same ones, in the same order.
import random
import ./creatures { Creature }
import ./walk { Walk }

// Figures are numbered from 0. Each lap begins with the stag, and then meets the others once each.
pub fn walk_for(seed: Int, number: Size) -> Walk {
  (lap, place) = (number / Creature.all.size, number % Creature.all.size)

  // Laps use the even streams of random numbers, and figures use the odd ones.
  var lap_rng = random.stream(seed, 2 * lap), walk_rng = random.stream(seed, 2 * number + 1)
  var order = Creature.all.filter(creature => creature != :stag)
  lap_rng.shuffle(edit order)
  order.insert(0, :stag)
  Walk(order[place], edit walk_rng)
}

test "a lap meets every creature once, beginning with the stag" (seed: Int) {
  lap = List.filled_by(6, place => walk_for(seed, 6 + place).creature)
  expect lap[0] == :stag and Creature.all.all(creature => lap.has(creature))
}

expect walk_for(1, 0) != walk_for(1, 6) and walk_for(1, 0) != walk_for(2, 0)
