// The tray that's on the bench, which hears the pointer and the keys.
import ../bench
import ../keys
import ../logbook
import ../rules/core { tray_span }
import ../rules/lengths { Span }
import ./layout { by_row, core_height, place, position_at, units_per_cm }
import ./marks { Marks }
import ./scenery { Contents, EmptyTray }
import ./strays { is_stray }

// A meter of core is small on a phone, so there it can be enlarged, and scrolled sideways.
pub view Tray() {
  var is_enlarged = false

  <div class.enlarged={@is_enlarged}><Drawing/></div>
  <button class="ghost small narrow-only" on.click={@is_enlarged = not @is_enlarged}>
    if @is_enlarged { "Fit the tray, to drag along it" } else { "Enlarge the tray" }
  </button>
}

// How far the tray has moved in the window between two of its events, in pixels.
fn shift_between(first: PointerEvent, second: PointerEvent) -> F64 {
  across = (second.client_x - second.x) - (first.client_x - first.x)
  down = (second.client_y - second.y) - (first.client_y - first.y)
  max(across.abs(), down.abs())
}

view Drawing() {
  live rows = tray_span(bench.tray)

  // Only the pointer that began a drag can go on with it, so a palm can't stretch the mouse's.
  var dragger: Int? = none
  var pressed = PointerEvent {}

  // A mouse or a finger shows its own place, but the keys need a cursor.
  var is_using_keys = false

  fn press_key(event: KeyEvent) {
    @is_using_keys = true
    keys.press_on_tray(event)
  }

  fn is_ignored(event: PointerEvent) -> Bool {
    bench.is_dragging and @dragger is some(id) and id != event.id
  }

  fn follow(event: PointerEvent) {
    if is_ignored(event) { return }
    @is_using_keys = false

    // A drag that no pointer began is the keys', which the mouse shouldn't stretch by accident.
    if @dragger is none { bench.cancel_drag() }
    scale = F64(layout.width) / event.width
    centimeter = F64(units_per_cm) / scale

    // A tray that scrolls under the pointer would stretch the drag, though her hand is still.
    if shift_between(@pressed, event) > centimeter { bench.cancel_drag() }

    // The next row is a meter further on, so a hand that slips by a centimeter stays in its own.
    is_slip = @dragger is not none and (event.y - @pressed.y).abs() <= centimeter
    y = if is_slip { @pressed.y } else { event.y }
    bench.point_at(position_at(bench.tray, event.x * scale, y * scale))
  }

  fn press(event: PointerEvent) {
    if event.button != 0 or is_ignored(event) or is_stray(event) { return }
    (@dragger, @pressed) = (event.id, event)
    follow(event)
    bench.begin_drag()
  }

  fn release(event: PointerEvent, is_canceled: Bool) {
    if @dragger != event.id { return }
    @dragger = none
    if is_canceled { bench.look_away() } else { bench.finish_drag() }
  }

  <svg
    id="tray"
    viewBox="0 0 {layout.width} {layout.height}"
    role="application"
    aria-label="Core tray"
    tabindex="0"
    on.keydown={press_key(event)}
    on.blur={bench.cancel_drag()}
    on.pointerdown={press(event)}
    on.pointermove={follow(event)}
    on.pointerup={release(event, is_canceled: false)}
    on.pointercancel={release(event, is_canceled: true)}
    on.pointerleave={if not event.touch and not bench.is_dragging { bench.look_away() }}
    // A tap would otherwise end with a click, on the question that it has just opened.
    on.touchend={event.prevent_default()}
  >
    <EmptyTray/>
    <Contents core={logbook.hole.core} rows={@rows}/>
    <Marks hole={logbook.hole} column={logbook.log.column} rows={@rows}/>
    if bench.spotlight is some(span) {
      <g id="spotlight"><Outlines spans={[span]} rows={@rows} kind="spotlight"/></g>
    }
    <Outlines spans={bench.target.spans()} rows={@rows} kind="aim"/>
    if @is_using_keys and bench.pointer is some(at) {
      <path
        class="cursor"
        transform={place(at)}
        d="M-7 -6H7L1.5 2V{core_height - 2}L7 {core_height + 6}H-7L-1.5 {core_height - 2}V2Z"
      />
    }
  </svg>
}

view Outlines(spans: [Span], rows: Span, kind: Literal) {
  for i, span in spans.flat_map(it => by_row(it, rows)) key i {
    <rect
      class={kind}
      transform={place(span.from)}
      y="-2"
      width={span.length() * units_per_cm}
      height={core_height + 4}
      rx="5"
    />
  }
}
