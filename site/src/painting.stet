// The cells that the player has painted.
import ./grid { Cell, cell_count }

pub type Painting { pub readonly cells: List<Bool> }
  claim @cells.size == cell_count

pub fn Painting.new() -> Painting {
  claim result.is_blank()

  Painting { cells: List.filled(cell_count, false) }
}

pub fn Painting.is_blank(self) -> Bool { not @cells.has(true) }

pub fn Painting.paint(edit self, cells: [Cell]) {
  claim every i in 0..cell_count { @cells[i] == ((old @cells)[i] or cells.has(i)) }

  for cell in cells { @cells[cell] = true }
}

pub fn Painting.erase(edit self, cells: [Cell]) {
  claim every i in 0..cell_count { @cells[i] == ((old @cells)[i] and not cells.has(i)) }

  for cell in cells { @cells[cell] = false }
}

// A painting as it's saved, with a bit for each cell. Every painting takes the same room, so a full
// journal always fits in a browser's storage.
pub type Packed = List<u8> where it.size == cell_count / 8

pub fn Painting.packed(self) -> Packed {
  claim every i in 0..cell_count { has_cell(result, i) == @cells[i] }

  List.filled_by(cell_count / 8, byte => {
    var bits = u8(0)
    for bit in 0..8 {
      if @cells[8 * byte + bit] { bits |= u8(1) << bit }
    }

    bits
  })
}

pub fn Painting.unpacked(packed: Packed) -> Painting {
  claim every i in 0..cell_count { result.cells[i] == has_cell(packed, i) }

  Painting { cells: List.filled_by(cell_count, cell => has_cell(packed, cell)) }
}

fn has_cell(packed: Packed, cell: Cell) -> Bool { (packed[cell / 8] >> (cell % 8)) & 1 == 1 }

pub proof fn packing_loses_nothing(painting: Painting) {
  claim Painting.unpacked(painting.packed()) == painting
}
