// What's drawn over the carpet, on a clear canvas of its own.
import browser
import ./canvas { keep_drawn }
import ./grid { cell_at, cell_count, column_of, columns, row_of, rows }
import ./outline { Outline }
import ./painting { Painting }

pub type Marks = blank | spotlight(Outline) | paint(Painting) | verdict(Painting, Outline)

const dusk = "rgb(4 10 7 / 0.62)"
const moonlight = "#f6f8e4"
const wet_paint = "rgb(255 207 92 / 0.78)"

// These three match the key beside the score, in style.css.
const inside_color = "rgb(255 207 92 / 0.85)"
const outside_color = "rgb(214 84 118 / 0.55)"
const missed_color = "rgb(132 200 255 / 0.7)"

pub view Overlay(marks: Marks, cell_pixels: Int, ...canvas) {
  var surface: HTMLCanvasElement? = none

  task redraw {
    restart on marks, @surface

    await keep_drawn(@surface else return, pen => {
      pen.set_transform(cell_pixels, 0, 0, cell_pixels, 0, 0)
      pen.clear_rect(0, 0, columns, rows)
      draw(pen, marks)
    })
  }

  <canvas
    width={columns * cell_pixels}
    height={rows * cell_pixels}
    on.mount={@surface = element}
    ...
  ></canvas>
}

// The pen's unit is one cell.
fn draw(pen: CanvasRenderingContext2D, marks: Marks) {
  match marks {
    :blank => {}
    :spotlight(outline) => {
      figure = outline.mask()
      fill(pen, dusk, cell => not figure[cell])
      trace(pen, moonlight, figure)
    }
    :paint(painting) => fill(pen, wet_paint, cell => painting.cells[cell])
    :verdict(painting, outline) => {
      (painted, figure) = (painting.cells, outline.mask())
      fill(pen, dusk, cell => not figure[cell])
      fill(pen, inside_color, cell => figure[cell] and painted[cell])
      fill(pen, outside_color, cell => not figure[cell] and painted[cell])
      fill(pen, missed_color, cell => figure[cell] and not painted[cell])
      trace(pen, moonlight, figure)
    }
  }
}

// Fills the cells that pass the test, with a rectangle for each run of them in a row.
fn fill(pen: CanvasRenderingContext2D, color: Str, is_filled: fn(Int) -> Bool) {
  pen.fill_style = color
  for row in 0..rows {
    var start = 0
    for column in 0..=columns {
      if cell_at(column, row) is some(cell) and is_filled(cell) { continue }
      if column > start { pen.fill_rect(start, row, column - start, 1) }
      start = column + 1
    }
  }
}

// Draws a line wherever a cell of the mask meets one that isn't.
fn trace(pen: CanvasRenderingContext2D, color: Str, mask: [Bool]) {
  pen.begin_path()
  for cell in 0..cell_count {
    if not mask[cell] { continue }
    (x, y) = (column_of(cell), row_of(cell))
    if not is_in(mask, x, y - 1) { add_line(pen, x, y, x + 1, y) }
    if not is_in(mask, x, y + 1) { add_line(pen, x, y + 1, x + 1, y + 1) }
    if not is_in(mask, x - 1, y) { add_line(pen, x, y, x, y + 1) }
    if not is_in(mask, x + 1, y) { add_line(pen, x + 1, y, x + 1, y + 1) }
  }

  pen.stroke_style = color
  pen.line_width = 0.4
  pen.line_cap = :round
  pen.stroke()
}

fn is_in(mask: [Bool], column: Int, row: Int) -> Bool {
  cell_at(column, row) is some(cell) and mask[cell]
}

fn add_line(pen: CanvasRenderingContext2D, from_x: Int, from_y: Int, to_x: Int, to_y: Int) {
  pen.move_to(from_x, from_y)
  pen.line_to(to_x, to_y)
}
