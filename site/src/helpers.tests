// What the page tests share.
import test_tabs { BrowserTab, TestColor, css }
import ./grid { Cell, column_of, columns, row_of }

// Where the middle of a cell is, in pixels from the corner of the clearing.
pub fn pixel_of(tab: BrowserTab, cell: Cell) -> (F64, F64) {
  size = tab.bounding_box(css("#moss")).width / F64(columns)
  ((F64(column_of(cell)) + 0.5) * size, (F64(row_of(cell)) + 0.5) * size)
}

pub fn mark_at(tab: BrowserTab, cell: Cell) -> TestColor {
  (x, y) = pixel_of(tab, cell)
  tab.color_at(css("#marks"), x, y)
}

pub fn moss_at(tab: BrowserTab, cells: [Cell]) -> List<TestColor> {
  cells.map(cell => {
    (x, y) = pixel_of(tab, cell)
    tab.color_at(css("#moss"), x, y)
  })
}
