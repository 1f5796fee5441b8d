// Drawing that outlasts a restart of the browser's graphics.
import browser

// Draws now, and again after each restart, which wipes the canvas and resets its pen. It goes on
// until its task is stopped.
pub fn keep_drawn(canvas: HTMLCanvasElement, draw: fn(CanvasRenderingContext2D)) {
  pen = canvas.get_context("2d") else return
  loop {
    draw(pen)
    _ = await canvas.next_contextrestored()
  }
}
