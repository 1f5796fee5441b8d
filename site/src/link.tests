import ./samples { first_walks }

type Revealed = Int where 1 <= it <= 20
type Position = Int where 0 <= it < bytes_per_walk

test "a seed's code is its number, as it always was" (seed: Int) {
  expect code_of(:seeded(seed)) == "{seed}" and trail_of("{seed}") == :seeded(seed)
}

test "an opening's code reads back as the same walks" (seed: Int, count: Revealed) {
  opening = Trail.opening(first_walks(count, seed: seed))
  code = code_of(opening)
  expect trail_of(code) == opening
  expect code.size == 16 * count and code[code.size - 1] is 'A'..='L'
}

// Links like it have been sent.
test "a code sets the figures that it always did, and goes on with the same ones" {
  trail = trail_of("P-4-XwXOct08RGIAP-8siwIXLsI9QW8C") else panic("it names a trail")
  expect trail == :opening(first_walks(2, seed: 7))
  expect [2, 6].map(number => (trail.walk(number).creature, trail.walk(number).stop))
    == [(:moose, 127), (:stag, 120)]
}

test "a code that's cut short inside a figure, or isn't one at all, names no trail" {
  code = code_of(:opening(first_walks(2)))
  expect trail_of(code[..each(0..16)]) is none and trail_of(code[..each(17..32)]) is none
  expect trail_of(each("oak", "{code}.", "é".repeat(8), "A".repeat(16), "9".repeat(32))) is none
}

test "nor does one with a walk that the forest never takes" {
  stag = first_walks(1, seed: 7)[0]
  odd = each(
    Walk { ..stag, scale: 0.79 },
    Walk { ..stag, scale: 1.01 },
    Walk { ..stag, scale: F64.nan() },
    Walk { ..stag, ticks: 51 },
    Walk { ..stag, ticks: 67 },
    Walk { ..stag, stop: 10 },
    Walk { ..stag, stop: 150 },
    Walk { ..stag, heading: 1 },
    Walk { ..stag, ground: 40 },
    Walk { ..stag, ground: 126 },
  )

  expect trail_of(code_of(:opening([stag, odd]))) is none
}

test "whichever byte is damaged, what's read is a whole figure inside the clearing" (
  seed: Int,
  at: Position,
  byte: u8,
) {
  var bytes = bytes_of(first_walks(2, seed: seed)[1])
  bytes[at] = byte
  walk = (trail_of(codec.base64_url(bytes)) else return).walk(0)
  for tick in [0, walk.ticks] {
    expect every cell, is_inside in walk.outline_at(tick).mask() {
      not is_inside or (0 < cell % 192 < 191 and 0 < cell / 192 < 127)
    }
  }
}
