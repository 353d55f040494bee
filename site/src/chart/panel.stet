// The chart as it is on the page, where it's tied to the tray that's on the bench.
import ../bench
import ../logbook
import ../rules/core { tray_span }
import ./chart { Chart }
import ./scale { Scale, height, width }

pub view LogPanel() {
  <aside class="log" aria-label="Depth log">
    <Chart
      name={logbook.name}
      ground={logbook.ground}
      log={logbook.log}
      warnings={logbook.log_warnings}
    />
    if not logbook.log.runs.is_empty() {
      <Links scale={Scale { depths: logbook.log.column.depths() }}/>
    }
  </aside>
}

// This lies over the chart. It shows where the open tray and the pointer are, and a click on it
// finds the piece of core from that depth.
view Links(scale: Scale) {
  fn find_in_trays(event: PointerEvent) {
    depth = scale.depth_at(event.y * F64(height) / event.height) else return
    at = logbook.log.column.position_near(depth) else return
    bench.show(logbook.hole.core.piece_at(at) else return)
  }

  <svg
    id="links"
    viewBox="0 0 {width} {height}"
    role="presentation"
    on.click={find_in_trays(event)}
  >
    if logbook.log.column.depths_of(tray_span(bench.tray)) is some(depths) {
      <rect
        class="open-tray"
        x="3"
        y={scale.y(depths.from)}
        width="5"
        height={scale.thickness(depths)}
        rx="2.5"
      >
        <title>"Tray {bench.tray + 1}"</title>
      </rect>
    }
    if bench.pointer is some(at) and logbook.log.column.depth_of(at) is some(depth) {
      <path class="pointed" d="M44 {scale.y(depth)}H{width}"/>
    }
  </svg>
}
