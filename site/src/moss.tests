import random
import ./carpet { Carpet }
import ./grid { cell_count, column_of, row_of }
import ./motion
import ./walk { Walk }

// The average green of the pixels in the cells that pass the test.
fn greenness(picture: [u32], is_counted: fn(Int) -> Bool) -> F64 {
  var total = 0, count = 0
  for cell in 0..cell_count {
    if not is_counted(cell) { continue }
    corner = (border + row_of(cell) * cell_pixels) * width + border + column_of(cell) * cell_pixels
    for i in 0..25 {
      total += Int((picture[corner + i / 5 * width + i % 5] >> 8) & 255)
    }

    count += 25
  }

  F64(total) / F64(count)
}

test "a figure that has stopped is as bright as the ground round it" {
  var carpet = Carpet(each(0..4)), rng = random.new(99)
  walk = Walk(:stag, edit rng)
  for tick in 0..walk.ticks {
    carpet.rearrange(motion.shuffle_for(walk, tick, 100, edit rng))
  }

  (picture, outline) = (pixels(carpet), walk.final_outline())
  figure = greenness(picture, cell => outline.cells[cell] is not none)
  ground = greenness(picture, cell => outline.cells[cell] is none)
  expect (figure - ground).abs() < 4.0
}
