// The painting in progress, and the stroke that's being made on it.
import extra/undo { History }
import ./painting { Painting }
import ./shapes { Point, Stroke, cells_within }

pub table Tool | label: Str | hint: Str {
  brush        | "Brush"    | "Drag to paint."
  lasso        | "Outline"  | "Draw round the figure, and the loop fills itself."
  eraser       | "Eraser"   | "Drag to rub paint out."
}

pub const smallest_radius = 2
pub const largest_radius = 12

// A pointer that's down, and the points that it has painted through.
data Gesture { pointer: Int, before: Painting, points: List<Point> = [] }

pub var painting = Painting()
pub var tool = Tool.brush
pub var radius = 5

// The easel takes paint only while the figure stands still.
pub var is_open = false

// Where the brush is, if it's over the clearing.
pub var cursor: Point? = none

var gesture: Gesture? = none
var history = History<Painting>.new(max_steps: 50)

pub live reach = if @tool == :lasso { 1.0 } else { F64(@radius) }
pub live can_undo = @history.can_undo()
pub live can_redo = @history.can_redo()

pub fn reset() {
  @painting = Painting()
  @gesture = none
  @history.clear()
  if @tool == :eraser { @tool = :brush }
}

pub fn open() { @is_open = true }

pub fn close() {
  end_stroke()
  @is_open = false
  @cursor = none
}

pub fn choose(next: Tool) {
  end_stroke()
  @tool = next
}

pub fn resize(next: Int) { @radius = next.clamp(smallest_radius, largest_radius) }

// A press that comes just before the figure stops is kept, and starts to paint once it has.
pub fn press(pointer: Int, point: Point) {
  if is_busy_for(pointer) { return }
  end_stroke()
  @gesture = Gesture { pointer, before: @painting }
  move(pointer, point)
}

pub fn move(pointer: Int, point: Point) {
  if is_busy_for(pointer) { return }
  @cursor = point
  if @is_open and edit @gesture is some(held) {
    from = held.points.last() else point
    held.points.push(point)
    cells = Stroke { from, to: point, from_radius: @reach, to_radius: @reach }.cells()
    if @tool == :eraser { @painting.erase(cells) } else { @painting.paint(cells) }
  }
}

pub fn lift(pointer: Int) {
  if not is_busy_for(pointer) { end_stroke() }
}

// The browser has taken the pointer for something else, so the stroke wasn't meant.
pub fn cancel(pointer: Int) {
  if not is_busy_for(pointer) and @gesture.take() is some(held) { @painting = held.before }
}

pub fn leave(pointer: Int) {
  if not is_busy_for(pointer) { @cursor = none }
}

// Only one pointer paints at a time, so a palm or a second finger that joins it does nothing.
fn is_busy_for(pointer: Int) -> Bool { @gesture is some(held) and held.pointer != pointer }

fn end_stroke() {
  held = @gesture.take() else return
  if @tool == :lasso { @painting.paint(cells_within(held.points)) }
  if @painting != held.before { @history.record(held.before) }
}

pub fn undo() {
  end_stroke()
  @history.undo(edit @painting)
}

pub fn redo() {
  end_stroke()
  @history.redo(edit @painting)
}

pub fn clear() {
  end_stroke()
  @history.change(edit @painting, it => it = Painting())
}
