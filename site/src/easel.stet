// The painting in progress, and the stroke that's being made on it.
import ./painting { Painting }
import ./shapes { Point, Stroke }

// A pointer that's down, and the points that it has painted through.
data Gesture { pointer: Int, points: List<Point> = [] }

pub var painting = Painting()
pub var radius = 5

// The easel takes paint only while the figure stands still.
pub var is_open = false

// Where the brush is, if it's over the clearing.
pub var cursor: Point? = none

var gesture: Gesture? = none

pub fn reset() {
  @painting = Painting()
  @gesture = none
}

pub fn open() { @is_open = true }

pub fn close() {
  @gesture = none
  @is_open = false
}

// A press that comes just before the figure stops is kept, and starts to paint once it has.
pub fn press(pointer: Int, point: Point) {
  if @gesture is some(held) and held.pointer != pointer { return }
  @gesture = Gesture { pointer }
  move(pointer, point)
}

pub fn move(pointer: Int, point: Point) {
  if @gesture is some(held) and held.pointer != pointer { return }
  @cursor = point
  if @is_open and edit @gesture is some(held) {
    from = held.points.last() else point
    held.points.push(point)
    @painting.paint(
      Stroke { from, to: point, from_radius: F64(@radius), to_radius: F64(@radius) }.cells()
    )
  }
}

pub fn lift(pointer: Int) {
  if @gesture?.pointer == pointer { @gesture = none }
}

pub fn leave() { @cursor = none }
