// The cells that a figure covers once it has stopped, which is what a painting is scored against.
import ./grid { cell_count }
import ./parts { Part }

// Each cell has the part of the body that covers it, or none for bare ground.
pub type Outline { pub readonly cells: List<Part?> }
  claim @cells.size == cell_count

  // A figure is small beside the clearing, which is why painting everything can't win.
  claim 0 < area(@cells) <= cell_count / 8

pub fn area(cells: [Part?]) -> Int { cells.count(part => part is not none) }

// Returns none unless the figure covers something, and no more than an eighth of the clearing.
pub fn Outline.of(take cells: List<Part?>) -> Outline? {
  claim if result is some(outline) { outline.cells == cells }

  if cells.size != cell_count or not (0 < area(cells) <= cell_count / 8) { return none }
  Outline { cells }
}

// Whether each cell is inside the outline.
pub fn Outline.mask(self) -> List<Bool> {
  claim result.size == cell_count
  claim every i in 0..cell_count { result[i] == (@cells[i] is not none) }

  @cells.map(part => part is not none)
}
