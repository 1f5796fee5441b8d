// The cells that the player has painted.
import ./grid { Cell, cell_count }

pub type Painting { pub readonly cells: List<Bool> }
  claim @cells.size == cell_count

pub fn Painting.new() -> Painting {
  claim result.is_blank()

  Painting { cells: List.filled(cell_count, false) }
}

pub fn Painting.is_blank(self) -> Bool { not @cells.has(true) }

pub fn Painting.paint(edit self, cells: [Cell]) {
  claim every i in 0..cell_count { @cells[i] == ((old @cells)[i] or cells.has(i)) }

  for cell in cells { @cells[cell] = true }
}

pub fn Painting.erase(edit self, cells: [Cell]) {
  claim every i in 0..cell_count { @cells[i] == ((old @cells)[i] and not cells.has(i)) }

  for cell in cells { @cells[cell] = false }
}
