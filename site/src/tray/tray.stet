// The tray that's on the bench, which hears the pointer.
import ../bench
import ../logbook
import ../rules/core { tray_span }
import ../rules/lengths { Span }
import ./layout { by_row, core_height, place, position_at, units_per_cm }
import ./marks { Marks }
import ./scenery { Contents, EmptyTray }

pub view Tray() {
  live rows = tray_span(bench.tray)

  // Only the pointer that began a drag can go on with it, so a resting palm marks nothing.
  var dragger = 0

  fn is_ignored(event: PointerEvent) -> Bool { bench.is_dragging and event.id != @dragger }

  fn follow(event: PointerEvent) {
    if is_ignored(event) { return }
    scale = F64(layout.width) / event.width
    bench.point_at(position_at(bench.tray, event.x * scale, event.y * scale))
  }

  fn press(event: PointerEvent) {
    if event.button != 0 or is_ignored(event) { return }
    @dragger = event.id
    follow(event)
    bench.begin_drag()
  }

  <svg
    id="tray"
    viewBox="0 0 {layout.width} {layout.height}"
    role="application"
    aria-label="Core tray"
    on.pointerdown={press(event)}
    on.pointermove={follow(event)}
    on.pointerup={if not is_ignored(event) { bench.finish_drag() }}
    on.pointercancel={if not is_ignored(event) { bench.look_away() }}
    on.pointerleave={if not event.touch and not bench.is_dragging { bench.look_away() }}
  >
    <EmptyTray/>
    <Contents core={logbook.hole.core} rows={@rows}/>
    <Marks hole={logbook.hole} column={logbook.log.column} rows={@rows}/>
    if bench.spotlight is some(span) { <Outlines spans={[span]} rows={@rows} kind="spotlight"/> }
    <Outlines spans={bench.target.spans()} rows={@rows} kind="aim"/>
  </svg>
}

view Outlines(spans: [Span], rows: Span, kind: Literal) {
  for i, span in spans.flat_map(it => by_row(it, rows)) key i {
    <rect
      class={kind}
      transform={place(span.from)}
      y="-2"
      width={span.length() * units_per_cm}
      height={core_height + 4}
      rx="5"
    />
  }
}
