// Works out what the clearing has to show, for the page tests that compare its canvases with that.
import random
import test_tabs { BrowserTab, TestColor, css }
import ./carpet { Carpet }
import ./grid { Cell, cell_count, column_of, columns, row_of }
import ./moss
import ./motion
import ./outing { Share }
import ./seeds { Seeds }
import ./walk { Walk }

pub const known_seed = 5

// With this, a page's carpet starts as `first_carpet`, and each walk goes through `frames_of`.
pub data KnownSeeds {}

pub KnownSeeds is Seeds {
  fn fresh(self) -> Int { known_seed }
}

pub fn first_carpet() -> Carpet { Carpet(known_seed) }

// The carpet at each tick of a walk, from 0 to the stop.
pub fn frames_of(walk: Walk, share: Share, start: Carpet) -> List<Carpet> {
  var rng = random.new(known_seed), carpet = start, frames: List<Carpet> = [start]
  for tick in 0..walk.ticks {
    carpet.rearrange(motion.shuffle_for(walk, tick, share, edit rng))
    frames.push(carpet)
  }

  frames
}

// Every so many cells. A step that's prime to the clearing's width reaches all of its columns.
pub fn spread(step: Int) -> List<Cell> { List.filled_by(cell_count / step, i => Cell(i * step)) }

// The cells, of those given, in which the screen shows anything but this carpet. Each is tried at
// another of its pixels, so that a line along the cells' edges would be met too.
pub fn cells_unlike(tab: BrowserTab, carpet: Carpet, cells: [Cell]) -> List<Cell> {
  picture = moss.pixels(carpet)
  scale = tab.bounding_box(css("#moss")).width / F64(columns * moss.cell_pixels)
  cells.filter(cell => {
    x = column_of(cell) * moss.cell_pixels + (cell + 2) % moss.cell_pixels
    y = row_of(cell) * moss.cell_pixels + cell / 7 % moss.cell_pixels
    (left, top) = ((F64(x) + 0.5) * scale, (F64(y) + 0.5) * scale)
    expected = color_of(picture[(moss.border + y) * moss.width + moss.border + x])
    tab.color_at(css("#moss"), left, top) != expected
      or tab.color_at(css("#marks"), left, top).a > 0
  })
}

fn color_of(pixel: u32) -> TestColor {
  TestColor { r: pixel & 255, g: (pixel >> 8) & 255, b: (pixel >> 16) & 255, a: pixel >> 24 }
}
