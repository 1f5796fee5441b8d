// The pause after a reveal. The verdict's buttons come up where "Reveal" was, and one of them takes
// the focus, so a second click or key that was meant for "Reveal" would press one unseen.
import browser

const length = 500ms

pub action start() {
  restart if running

  await sleep(length)
}

// Drops every press inside this element while the pause lasts, before any button hears of it. A key
// presses a button by a click too, and it's the mouse's going down that would move the focus.
pub fn drop_presses_in(element: HTMLElement) {
  element.on_click(event => if start.running { event.stop_propagation() }, capture: true)
  element.on_mousedown(event => if start.running { event.prevent_default() })
}
