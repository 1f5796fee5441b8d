import random
import ./grid { Cell, cell_count }
import ./shuffle { Shuffle }

test "a swap exchanges two flecks and leaves the others" {
  before = Carpet(1)
  var shuffle = Shuffle(), carpet = Carpet(1)
  shuffle.swap(0, 5)
  carpet.rearrange(shuffle)
  expect carpet.flecks[0] == before.flecks[5] and carpet.flecks[5] == before.flecks[0]
  expect carpet.flecks[1..5] == before.flecks[1..5] and carpet.flecks[6..] == before.flecks[6..]
}

test "scattering mixes the given cells and no others" {
  var shuffle = Shuffle(), rng = random.new(1)
  shuffle.scatter(List.filled_by(100, i => Cell(i)), edit rng)
  expect List.filled_by(100, cell => shuffle.sources[cell] == cell).count(stayed => stayed) < 10
  expect every cell in 100..cell_count { shuffle.sources[cell] == cell }
}

test "every kind of fleck is about as common as any other" {
  carpet = Carpet(7)
  for kind in 0..256 {
    expect 55 < carpet.flecks.count(fleck => fleck == kind) < 140
  }
}
