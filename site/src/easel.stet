// The painting in progress, and the stroke that's being made on it.
import extra/undo { History }
import ./painting { Painting }
import ./shapes { Point, Stroke, cells_within }

pub table Tool | label: Str | hint: Str {
  brush        | "Brush"    | "Drag to paint."
  lasso        | "Outline"  | "Draw round the figure, and the loop fills itself."
  eraser       | "Eraser"   | "Drag to rub paint out."
}

pub const smallest_radius = 2
pub const largest_radius = 12

// What can make a stroke. The numbers are the browser's.
pub type Pointer = keyboard | mouse(Int) | finger(Int) | pen(Int)

// A pointer that's down, and the points that it has painted through.
data Gesture { pointer: Pointer, before: Painting, points: List<Point> = [] }

pub var painting = Painting()
pub var tool = Tool.brush
pub var radius = 5

// The easel takes paint only while the figure stands still.
pub var is_open = false

// Where the brush is, if it's over the clearing.
pub var cursor: Point? = none

var gesture: Gesture? = none
var history = History<Painting>.new(max_steps: 50)

// The fingers that a pen has interrupted. Each does nothing more until it has lifted and lands
// again.
var palms = Set<Pointer>()

pub live reach = if @tool == :lasso { 1.0 } else { F64(@radius) }
pub live can_undo = @history.can_undo()
pub live can_redo = @history.can_redo()

pub fn reset() {
  @painting = Painting()
  @gesture = none
  @history.clear()
  if @tool == :eraser { @tool = :brush }
}

pub fn open() { @is_open = true }

pub fn close() {
  end_stroke()
  @is_open = false
  @cursor = none
}

pub fn choose(next: Tool) {
  end_stroke()
  @tool = next
}

pub fn resize(next: Int) { @radius = next.clamp(smallest_radius, largest_radius) }

// A press that comes just before the figure stops is kept, and starts to paint once it has.
pub fn press(pointer: Pointer, point: Point) {
  _ = @palms.swap_remove(pointer)
  if pointer is :pen(_) { take_back_palm() }
  if is_ignored(pointer) { return }
  end_stroke()
  @gesture = Gesture { pointer, before: @painting }
  move(pointer, point)
}

pub fn move(pointer: Pointer, point: Point) {
  if is_ignored(pointer) { return }
  @cursor = point
  if @is_open and edit @gesture is some(held) {
    from = held.points.last() else point
    held.points.push(point)
    cells = Stroke { from, to: point, from_radius: @reach, to_radius: @reach }.cells()
    if @tool == :eraser { @painting.erase(cells) } else { @painting.paint(cells) }
  }
}

pub fn lift(pointer: Pointer) {
  if not is_ignored(pointer) { end_stroke() }
}

pub fn lift_mouse() {
  if @gesture?.pointer is :mouse(_) { end_stroke() }
}

// The browser has taken the pointer for something else, so the stroke wasn't meant.
pub fn cancel(pointer: Pointer) {
  if not is_ignored(pointer) and @gesture.take() is some(held) { @painting = held.before }
}

// A pen has landed, so a finger that's making a stroke is only a resting palm.
pub fn take_back_palm() {
  :finger(id) = @gesture?.pointer else return
  cancel(:finger(id))
  @palms.add(:finger(id))
}

pub fn leave(pointer: Pointer) {
  if not is_ignored(pointer) { @cursor = none }
}

// Only one pointer paints at a time, so a palm or a second finger that joins it does nothing.
fn is_ignored(pointer: Pointer) -> Bool {
  @palms.has(pointer) or (@gesture is some(held) and held.pointer != pointer)
}

fn end_stroke() {
  held = @gesture.take() else return
  if @tool == :lasso { @painting.paint(cells_within(held.points)) }
  if @painting != held.before { @history.record(held.before) }
}

pub fn undo() {
  end_stroke()
  @history.undo(edit @painting)
}

pub fn redo() {
  end_stroke()
  @history.redo(edit @painting)
}

pub fn clear() {
  end_stroke()
  @history.change(edit @painting, it => it = Painting())
}
