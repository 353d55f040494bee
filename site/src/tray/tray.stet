// The tray that's on the bench, which hears the pointer and the keys.
import ../bench
import ../keys
import ../logbook
import ../rules/core { tray_span }
import ../rules/lengths { Span }
import ./drag
import ./layout { by_row, core_height, place, units_per_cm }
import ./marks { Marks }
import ./scenery { Contents, EmptyTray }

// A meter of core is small on a phone, so there it can be enlarged, and scrolled sideways.
pub view Tray() {
  var is_enlarged = false

  <div class.enlarged={@is_enlarged}><Drawing/></div>
  <button class="ghost small narrow-only" on.click={@is_enlarged = not @is_enlarged}>
    if @is_enlarged { "Fit the tray, to drag along it" } else { "Enlarge the tray" }
  </button>
}

view Drawing() {
  live rows = tray_span(bench.tray)

  <svg
    id="tray"
    viewBox="0 0 {layout.width} {layout.height}"
    role="application"
    aria-label="Core tray"
    tabindex="0"
    on.keydown={keys.press_on_tray(event)}
    on.blur={drag.lose_focus()}
    on.pointerdown={drag.pointer_down(event)}
    on.pointermove={drag.pointer_move(event)}
    on.pointerup={drag.pointer_up(event)}
    on.pointercancel={drag.pointer_cancel(event)}
    on.pointerleave={drag.pointer_leave(event)}
    // A tap would otherwise end with a click, on the question that it has just opened.
    on.touchend={event.prevent_default()}
  >
    <EmptyTray/>
    <Contents core={logbook.hole.core} rows={@rows}/>
    <Marks hole={logbook.hole} column={logbook.log.column} rows={@rows}/>
    if bench.spotlight is some(span) {
      <g id="spotlight"><Outlines spans={[span]} rows={@rows} kind="spotlight"/></g>
    }
    <Outlines spans={bench.target.spans()} rows={@rows} kind="aim"/>
    if drag.is_using_keys and bench.pointer is some(at) {
      <path
        class="cursor"
        transform={place(at)}
        d="M-7 -6H7L1.5 2V{core_height - 2}L7 {core_height + 6}H-7L-1.5 {core_height - 2}V2Z"
      />
    }
  </svg>
}

view Outlines(spans: [Span], rows: Span, kind: Literal) {
  for i, span in spans.flat_map(it => by_row(it, rows)) key i {
    <rect
      class={kind}
      transform={place(span.from)}
      y="-2"
      width={span.length() * units_per_cm}
      height={core_height + 4}
      rx="5"
    />
  }
}
