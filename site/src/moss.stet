// Turns a carpet into pixels. It's given nothing else, so it has no way to hint at a figure.
import math { pi }
import random { Rng }
import ./carpet { Carpet }
import ./grid { cell_count, column_of, columns, row_of, rows }

pub const cell_pixels = 5

// Flecks spill over into their neighbors' cells, so the picture has a border that's never shown.
pub const border = 5
pub const width = columns * cell_pixels + 2 * border
pub const height = rows * cell_pixels + 2 * border

// A small leaf. `offsets` lead from the middle of its cell to each of its pixels.
data Leaf { color: u32, offsets: List<Int> }

const soil = color(13, 28, 17)

const greens = [
  color(22, 50, 28),
  color(30, 68, 38),
  color(44, 84, 34),
  color(44, 104, 58),
  color(78, 122, 42),
  color(92, 148, 70),
  color(136, 170, 62),
  color(172, 202, 104),
]

// There's a leaf for each kind of fleck.
const leaves = grow_leaves()

// A canvas keeps its bytes in the order red, green, blue, alpha.
fn color(red: u32, green: u32, blue: u32) -> u32 { 0xff000000 | (blue << 16) | (green << 8) | red }

fn grow_leaves() -> List<Leaf> {
  var rng = random.new(1), grown = List<Leaf>()
  for kind in 0..256 {
    grown.push(Leaf { color: greens[kind % greens.size], offsets: leaf_shape(edit rng) })
  }

  grown
}

// An oval at any angle, set a little off center so that the grid doesn't show.
fn leaf_shape(edit rng: Rng) -> List<Int> {
  angle = pi * rng.float()
  (center_x, center_y) = (3.0 * rng.float() - 1.5, 3.0 * rng.float() - 1.5)
  var offsets = List<Int>()
  for y in -border..=border {
    for x in -border..=border {
      (right, down) = (F64(x) - center_x, F64(y) - center_y)
      along = (right * angle.cos() + down * angle.sin()) / 4.0
      across = (down * angle.cos() - right * angle.sin()) / 2.1
      if along * along + across * across <= 1.0 { offsets.push(y * width + x) }
    }
  }

  offsets
}

// The picture's pixels, row by row.
pub fn pixels(carpet: Carpet) -> List<u32> {
  var picture = List.filled(width * height, soil)
  for cell in 0..cell_count {
    leaf = leaves[carpet.flecks[cell]]
    middle = middle_of(row_of(cell)) * width + middle_of(column_of(cell))
    for offset in leaf.offsets { picture[middle + offset] = leaf.color }
  }

  picture
}

fn middle_of(row_or_column: Int) -> Int { border + row_or_column * cell_pixels + cell_pixels / 2 }
