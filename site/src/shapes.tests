fn stroke(x1: F64, y1: F64, x2: F64, y2: F64, radius: F64) -> Stroke {
  Stroke {
    from: Point { x: x1, y: y1 },
    to: Point { x: x2, y: y2 },
    from_radius: radius,
    to_radius: radius,
  }
}

test "a dab covers the cells whose centers it reaches" {
  expect stroke(1.5, 1.5, 1.5, 1.5, 1.0).cells() == [1, 192, 193, 194, 385]
}

test "a long stroke leaves no gaps" {
  expect stroke(10.5, 5.5, 109.5, 5.5, 1.0).cells().size == 3 * 100 + 2
}

test "a stroke over the edge doesn't wrap round to the other side" {
  expect stroke(-20.0, 1.5, 0.5, 1.5, 0.5).cells() == [192]
  expect stroke(191.5, 0.5, 400.0, 0.5, 0.5).cells() == [191]
  expect stroke(-50.0, -50.0, -9.0, -9.0, 3.0).cells().is_empty()
}

fn path(corners: [(Int, Int)]) -> List<Point> {
  corners.map(((x, y)) => Point { x: F64(x), y: F64(y) })
}

test "a loop holds the same cells whichever way it's drawn, and however many times round" {
  square = path([(1, 1), (3, 1), (3, 3), (1, 3)])
  expect cells_within(each(square, square.reversed(), square + square)) == [193, 194, 385, 386]
}

test "a loop leaves out the gap between two legs" {
  expect cells_within(path([(0, 0), (3, 0), (3, 2), (2, 2), (2, 1), (1, 1), (1, 2), (0, 2)]))
    == [0, 1, 2, 192, 194]
}

test "a loop that strays over the edge holds what's left inside it" {
  expect cells_within(path([(-9, -9), (2, -9), (2, 1), (-9, 1)])) == [0, 1]
}

test "a dot or a line holds nothing" {
  expect cells_within(each(path([]), path([(5, 5)]), path([(5, 5), (5, 50)]))).is_empty()
}
