// The layer over the clearing that takes the player's strokes, and shows the brush.
import ./easel
import ./grid { columns, rows }
import ./shapes { Point }

fn point_of(event: PointerEvent) -> Point {
  Point { x: event.x * F64(columns) / event.width, y: event.y * F64(rows) / event.height }
}

pub view Surface() {
  <div
    id="surface"
    class.open={easel.is_open}
    on.pointerdown={if event.button == 0 { easel.press(event.id, point_of(event)) }}
    on.pointermove={easel.move(event.id, point_of(event))}
    on.pointerup={easel.lift(event.id)}
    on.pointercancel={easel.cancel(event.id)}
    on.pointerleave={easel.leave()}
  >
    <svg viewBox="0 0 {columns} {rows}" aria-hidden="true">
      if easel.is_open and easel.cursor is some(cursor) {
        <circle class="brush" cx={cursor.x} cy={cursor.y} r={easel.reach}/>
      }
    </svg>
  </div>
}
