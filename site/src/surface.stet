// The layer over the clearing that takes the player's strokes, and shows the brush.
import ./easel { Pointer }
import ./game
import ./grid { columns, rows }
import ./shapes { Point }

fn point_of(event: PointerEvent) -> Point {
  Point { x: event.x * F64(columns) / event.width, y: event.y * F64(rows) / event.height }
}

fn pointer_of(event: PointerEvent) -> Pointer {
  if event.pen {
    :pen(event.id)
  } else if event.touch {
    :finger(event.id)
  } else {
    :mouse(event.id)
  }
}

const cells_per_key = 3.0

fn brush_point() -> Point {
  easel.cursor else Point { x: F64(columns / 2), y: F64(rows / 2) }
}

fn nudge(across: F64, down: F64) {
  from = brush_point()
  x = (from.x + across * cells_per_key).clamp(0.0, F64(columns))
  y = (from.y + down * cells_per_key).clamp(0.0, F64(rows))
  easel.move(:keyboard, Point { x, y })
}

fn hear(event: KeyEvent) {
  if event.ctrl or event.meta or event.alt { return }
  match event.key {
    "ArrowLeft" => nudge(-1, 0)
    "ArrowRight" => nudge(1, 0)
    "ArrowUp" => nudge(0, -1)
    "ArrowDown" => nudge(0, 1)
    " " => if not event.repeat { easel.press(:keyboard, brush_point()) }

    // Giving up costs a lantern, so that takes the button.
    "Enter" => if not easel.painting.is_blank() { game.reveal_figure() }
    else => return
  }

  event.prevent_default()
}

pub view Surface() {
  // A button that's let go over a menu or in another window is never reported.
  task release_mouse {
    loop {
      await Window.wait_for(["contextmenu", "blur"])
      easel.lift_mouse()
    }
  }

  <div
    id="surface"
    role="application"
    aria-label="The clearing. The arrow keys move the brush, Space paints and Enter reveals."
    tabindex="0"
    autofocus
    on.keydown={hear(event)}
    on.keyup={if event.key == " " { easel.lift(:keyboard) }}
    on.blur={easel.lift(:keyboard)}
    class.open={easel.is_open}
    on.pointerdown={if event.button == 0 { easel.press(pointer_of(event), point_of(event)) }}
    on.pointermove={easel.move(pointer_of(event), point_of(event))}
    on.pointerup={easel.lift(pointer_of(event))}
    on.pointercancel={easel.cancel(pointer_of(event))}
    on.pointerleave={easel.leave(pointer_of(event))}
  >
    <svg viewBox="0 0 {columns} {rows}" aria-hidden="true">
      if easel.is_open and easel.cursor is some(cursor) {
        <circle class="brush" cx={cursor.x} cy={cursor.y} r={easel.reach}/>
      }
    </svg>
  </div>
}
