// A drag along the core. A click is one that goes nowhere.
//
// - It begins with a press on the tray that isn't a stray, or with Shift and an arrow.
// - It goes on with whichever began it, and no other pointer can stretch it or end it.
// - It ends when that pointer is lifted or Enter is pressed, and only then is the tool used.
// - It's dropped, and marks nothing, by each call of `drop` here. The bench also drops it for
//   another tool or place, and the keys for Escape or an arrow without Shift.
import browser
import ../bench
import ../rules/tools { Sweep }
import ./layout { position_at, units_per_cm }
import ./strays { is_stray }

// The position at which the drag began, for as long as it's under way.
var anchor: Size? = none

// How a pointer came down on the tray, until it's lifted. That outlasts a drag that's dropped, and
// a drag that the keys began has none.
var press: PointerEvent? = none

// A mouse or a finger shows its own place, but the keys need a cursor.
pub var is_using_keys = false

live is_under_way = @anchor is not none

// What would be marked now. With no drag, that's a click on what's being pointed at.
pub live sweep = bench.pointer.map(end => Sweep { start: @anchor else end, end })

fn begin() {
  @anchor = bench.pointer
  bench.drop_spotlight()
}

pub fn begin_or_go_on() {
  if not @is_under_way { begin() }
}

pub fn drop() { @anchor = none }

pub fn end() {
  if not @is_under_way { return }
  bench.use_tool()
  @anchor = none
}

pub fn pointer_down(event: PointerEvent) {
  if event.button != 0 or is_held_by_another(event) or is_stray(event) { return }
  @press = event
  point_with(event)
  begin()
}

pub fn pointer_move(event: PointerEvent) {
  if is_held_by_another(event) { return }
  match @press {
    // Any drag is then the keys', which the mouse shouldn't stretch by accident.
    none => drop()
    // A tray that scrolls under the pointer would stretch the drag, though her hand is still.
    some(down) => if has_scrolled(down, event) { drop() }
  }

  point_with(event)
}

pub fn pointer_up(event: PointerEvent) {
  if @press?.id != event.id { return }
  @press = none
  end()
}

// The browser has taken the pointer, for a scroll or a zoom.
pub fn pointer_cancel(event: PointerEvent) {
  if @press?.id != event.id { return }
  @press = none
  drop()
  bench.look_away()
}

// A finger leaves whenever it's lifted, and the lens stays where it was.
pub fn pointer_leave(event: PointerEvent) {
  if not event.touch and not @is_under_way { bench.look_away() }
}

pub fn use_keys() { @is_using_keys = true }

pub fn lose_focus() { drop() }

// A second finger anywhere means a pinch or a palm. Its touchstart comes after its own pointerdown,
// so this drops the drag whichever of the two began it.
task drop_for_a_second_finger {
  window.on_touchstart(event => if event.touches.size > 1 { drop() }, passive: true)
}

fn is_held_by_another(event: PointerEvent) -> Bool {
  @is_under_way and @press is some(down) and down.id != event.id
}

fn point_with(event: PointerEvent) {
  // The next row is a meter further on, so a hand that slips by a centimeter stays in its own.
  y = if @press is some(down) and (event.y - down.y).abs() <= centimeter(event) {
    down.y
  } else {
    event.y
  }

  scale = units_per_pixel(event)
  bench.point_at(position_at(bench.tray, event.x * scale, y * scale))
  @is_using_keys = false
}

// Whether the tray has moved in the window by over a centimeter of core, since a press.
fn has_scrolled(down: PointerEvent, now: PointerEvent) -> Bool {
  ((old_left, old_top), (left, top)) = (tray_corner(down), tray_corner(now))
  max((left - old_left).abs(), (top - old_top).abs()) > centimeter(now)
}

// Where the tray's top left corner was in the window. An event measures the same point from the
// window's corner and from the tray's, so the difference leaves out where the pointer was.
fn tray_corner(event: PointerEvent) -> (F64, F64) {
  (event.client_x - event.x, event.client_y - event.y)
}

fn units_per_pixel(event: PointerEvent) -> F64 { F64(layout.width) / event.width }

// A centimeter of core, in pixels.
fn centimeter(event: PointerEvent) -> F64 { F64(units_per_cm) / units_per_pixel(event) }
