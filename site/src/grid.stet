// The clearing is a grid. Each cell holds one fleck, and is also what gets painted and scored.

pub const columns = 192
pub const rows = 128
pub const cell_count = columns * rows

// Cells are numbered along each row, from the top left.
pub type Cell = Int where 0 <= it < cell_count

// Returns none beyond the edge of the clearing.
pub fn cell_at(column: Int, row: Int) -> Cell? {
  if 0 <= column < columns and 0 <= row < rows { row * columns + column } else { none }
}

pub fn column_of(cell: Cell) -> Int { cell % columns }

pub fn row_of(cell: Cell) -> Int { cell / columns }

expect cell_at(3, 2) == 387 and column_of(387) == 3 and row_of(387) == 2
expect cell_at(columns, 0) is none and cell_at(-1, 1) is none and cell_at(0, rows) is none
