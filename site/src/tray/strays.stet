// Presses that land on the tray, but may not have been meant for it. None of them begins a drag.
import browser

// How long the tray waits once the page has moved under her hand, in milliseconds.
const settling_time = 500.0

var scrolled_at: F64? = none

// The latest click or tap that wasn't on the tray.
data Click { element: Element, x: F64, y: F64, time: F64 }

var last_click: Click? = none

task listen {
  // Capturing hears the enlarged tray's scrolls too. A zoomed page glides within its viewport.
  window.on_scroll(_ => @scrolled_at = window.performance.now(), capture: true)
  if window.visual_viewport is some(viewport) {
    viewport.on_scroll(_ => @scrolled_at = window.performance.now())
  }

  window.on_pointerup(event => note_click(event), capture: true)
}

fn note_click(event: browser.PointerEvent) {
  target = event.target_element else return
  if target.closest("#tray") is not none { return }
  @last_click = Click {
    element: target.closest("button") else target,
    x: event.client_x,
    y: event.client_y,
    time: window.performance.now(),
  }
}

// Whether what was clicked is no longer there, as when a dialog or a menu has closed.
fn Click.has_gone(self) -> Bool { not @element.contains(document.element_from_point(@x, @y)) }

pub fn is_stray(press: PointerEvent) -> Bool {
  since = press.time_stamp - settling_time

  // A finger or a pen may have come down only to stop a scroll. A mouse never does.
  if (press.touch or press.pen) and @scrolled_at is some(time) and time > since { return true }

  // Any pointer may be finishing a double click.
  @last_click is some(click) and click.time > since and click.has_gone()
}
