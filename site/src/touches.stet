// Keeps a thumb that's still steering from pressing a page that has just appeared under it.
import browser

// A player takes a moment to see that the flight is over.
const grace_ms = 1000.0

// When each touch that's down began, by its pointer's id.
var began = Map<Int, F64>()

// When the touch that a click would now come from began. It's none for the mouse.
var clicking_since: F64? = none

// A click doesn't say when its touch began, so these three have to hear the whole page.
pub fn press(event: PointerEvent) {
  @clicking_since = none
  if event.touch or event.pen { @began[event.id] = event.time_stamp }
}

pub fn lift(event: PointerEvent) { @clicking_since = @began.swap_remove(event.id) }

pub fn cancel(event: PointerEvent) { _ = @began.swap_remove(event.id) }

// While the element that mounts this is shown, a touch that began before it, or in its first
// second, neither presses anything nor moves the focus.
pub fn ignore_early_ones() {
  ready_at = window.performance.now() + grace_ms
  window.on_mousedown(event => drop_if_before(event, ready_at), capture: true)
  window.on_click(event => drop_if_before(event, ready_at), capture: true)
}

fn drop_if_before(event: MouseEvent, ready_at: F64) {
  is_from_keys = event.detail == 0
  if @clicking_since is some(time) and time < ready_at and not is_from_keys {
    event.prevent_default()
    event.stop_propagation()
  }
}
