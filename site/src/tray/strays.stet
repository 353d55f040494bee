// Presses that land on the tray, but may not have been meant for it.
import browser
import ../bench

// How long the tray waits once the page has moved under her hand, in milliseconds.
const settling_time = 500.0

var scrolled_at: F64? = none

task listen {
  // Capturing hears the enlarged tray's scrolls too. A zoomed page glides within its viewport.
  window.on_scroll(_ => @scrolled_at = window.performance.now(), capture: true)
  if window.visual_viewport is some(viewport) {
    viewport.on_scroll(_ => @scrolled_at = window.performance.now())
  }

  // A second finger anywhere means a pinch or a palm. This comes after that finger's own
  // pointerdown, so it drops the drag whichever of them began it.
  window.on_touchstart(event => if event.touches.size > 1 { bench.cancel_drag() }, passive: true)
}

// A finger or a pen may have come down only to stop a scroll. A mouse never does.
pub fn is_stray(press: PointerEvent) -> Bool {
  (press.touch or press.pen)
    and @scrolled_at is some(time)
    and press.time_stamp - time < settling_time
}
