// Works out which cells a shape covers. Lengths are in cells, and a cell counts if its center does.
import ./grid { Cell, cell_at, columns, rows }

pub data Point { x: F64, y: F64 }

// A straight stroke with round ends, which may taper. Limbs and brush strokes are made of these.
pub data Stroke { from: Point, to: Point, from_radius: F64, to_radius: F64 }

pub fn blend(from: F64, to: F64, fraction: F64) -> F64 { from + (to - from) * fraction }

pub fn Point.toward(self, other: Point, fraction: F64) -> Point {
  Point { x: blend(@x, other.x, fraction), y: blend(@y, other.y, fraction) }
}

pub fn Point.distance_to(self, other: Point) -> F64 {
  (across, down) = (other.x - @x, other.y - @y)
  (across * across + down * down).sqrt()
}

pub fn center_of(column: Int, row: Int) -> Point {
  Point { x: F64(column) + 0.5, y: F64(row) + 0.5 }
}

// How far along the stroke its nearest point to this one is, from 0 to 1.
pub fn Stroke.fraction_at(self, point: Point) -> F64 {
  (across, down) = (@to.x - @from.x, @to.y - @from.y)
  length_squared = across * across + down * down
  if length_squared == 0.0 { return 0.0 }
  (((point.x - @from.x) * across + (point.y - @from.y) * down) / length_squared).clamp(0.0, 1.0)
}

fn Stroke.covers(self, point: Point) -> Bool {
  fraction = @fraction_at(point)
  point.distance_to(@from.toward(@to, fraction)) <= blend(@from_radius, @to_radius, fraction)
}

// Whatever lies beyond the edge of the clearing is left out.
pub fn Stroke.cells(self) -> List<Cell> {
  reach = max(@from_radius, @to_radius)
  left = (min(@from.x, @to.x) - reach).to_int_clamped(0, columns)
  right = (max(@from.x, @to.x) + reach).to_int_clamped(0, columns)
  top = (min(@from.y, @to.y) - reach).to_int_clamped(0, rows)
  bottom = (max(@from.y, @to.y) + reach).to_int_clamped(0, rows)

  var cells = List<Cell>()
  for row in top..=bottom {
    for column in left..=right {
      if @covers(center_of(column, row)) and cell_at(column, row) is some(cell) { cells.push(cell) }
    }
  }

  cells
}

// The cells that a path winds round, once its end is joined to its start.
pub fn cells_within(path: [Point]) -> List<Cell> {
  var cells = List<Cell>()
  for row in 0..rows {
    crossings = crossings_at(path, F64(row) + 0.5)
    for column in 0..columns {
      winding = crossings.sum(it => if it.x < F64(column) + 0.5 { it.direction } else { 0 })
      if winding != 0 and cell_at(column, row) is some(cell) { cells.push(cell) }
    }
  }

  cells
}

// A place where a path passes a given height. `direction` is 1 going down, and -1 going up.
data Crossing { x: F64, direction: Int }

fn crossings_at(path: [Point], y: F64) -> List<Crossing> {
  var crossings = List<Crossing>()
  for i, from in path {
    to = path[(i + 1) % path.size]
    if (from.y <= y) == (to.y <= y) { continue }
    x = blend(from.x, to.x, (y - from.y) / (to.y - from.y))
    crossings.push(Crossing { x, direction: if to.y > from.y { 1 } else { -1 } })
  }

  crossings
}
