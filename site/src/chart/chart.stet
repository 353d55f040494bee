// The annotated column. It's styled by attributes and not by a style sheet, so that it looks the
// same away from the page.
import ../inks
import ../rules/depth_log { DepthLog }
import ../rules/drafts { Warning }
import ../rules/lengths { meters }
import ../rules/quality { grade_of, percent }
import ../rules/rocks { Ground }
import ./scale { Scale, height, plot_top, width }
import ./symbols { Symbols }
import ./tracks { FractureLine, Fractures, Layers, PercentBar, ZoneBands, ZoneLabels }

const recovery_x = 50
const rqd_x = 94
const column_x = 152
const zones_x = 322

pub view Chart(name: Str, ground: Ground, log: DepthLog, warnings: [Warning]) {
  <svg
    id="chart"
    viewBox="0 0 {width} {height}"
    role="img"
    aria-label="Depth log of {name}"
    fill="currentColor"
    font-family="system-ui, sans-serif"
    font-size="11"
  >
    <Symbols rocks={ground.rocks}/>
    <rect class="paper" width={width} height={height} fill="white"/>
    <text x="14" y="24" font-size="16" font-weight="700">{name}</text>
    // A log is proved to have no more than one warning.
    if warnings.first() is some(warning) {
      words = warning.sentence()
      <text class="caution" x="14" y="55" font-size={warning_size(words)} fill={inks.warning}>
        {words}
      </text>
    }
    if log.runs.is_empty() { <Blank/> } else { <Headings log={log}/><Plot log={log}/><Key/> }
  </svg>
}

// The picture takes whatever font its reader has. In a wide one, 78 letters fill a line at size 10.
fn warning_size(words: Str) -> F64 { 10.0 * 78.0 / F64(max(78, words.size)) }

view Blank() {
  <rect
    x="193"
    y="130"
    width="54"
    height="170"
    fill="none"
    stroke="currentColor"
    stroke-dasharray="5 5"
    opacity="0.4"
  />
  <g text-anchor="middle" font-size="13">
    <text x="220" y="340" font-size="15" font-weight="700">"No depths yet"</text>
    <text x="220" y="364">"Mark two wooden blocks with the Block tool,"</text>
    <text x="220" y="382">"and the core between them is drawn here."</text>
  </g>
}

fn summary(log: DepthLog) -> Text {
  depths = log.column.depths()
  recovery = percent(log.runs.sum(run => run.recovered), depths.length())
  rqd = percent(log.runs.sum(run => run.sound), depths.length())
  fractures = log.fractures.size.with_noun("fracture", "fractures")
  "{depths.in_meters()} · {recovery}% recovered · RQD {rqd}% · {fractures}"
}

view Headings(log: DepthLog) {
  <text class="summary" x="14" y="41" font-size="12" opacity="0.75">{summary(log)}</text>
  <g font-size="10" font-weight="600" transform="translate(0 {plot_top - 9.0})">
    <text x="14">"Depth"</text>
    <text x={recovery_x + 3}>"Rec. %"</text>
    <text x={rqd_x + 3}>"RQD %"</text>
    <text x={column_x}>"Rock and fractures"</text>
    <text x={zones_x}>"Water might enter"</text>
  </g>
}

view Plot(log: DepthLog) {
  live scale = Scale { depths: log.column.depths() }

  for depth in @scale.ticks() {
    <g class="tick" transform="translate(0 {@scale.y(depth)})">
      <text x="41" y="3.5" text-anchor="end" font-size="10">{meters(depth)}</text>
      <path d="M44 0H{recovery_x}" stroke="currentColor"/>
    </g>
  }
  for i, run in log.runs key i {
    <g class="recovery" transform="translate({recovery_x} 0)">
      <PercentBar
        scale={@scale}
        depths={run.depths}
        percent={run.recovery()}
        color={inks.recovery}
      />
    </g>
    <g class="rqd" transform="translate({rqd_x} 0)">
      <PercentBar
        scale={@scale}
        depths={run.depths}
        percent={run.rqd()}
        color={inks.of_grade(grade_of(run.rqd()))}
      />
    </g>
  }
  <g class="column" transform="translate({column_x} 0)">
    <ZoneBands scale={@scale} zones={log.zones}/>
    <Layers scale={@scale} layers={log.layers}/>
    <Fractures scale={@scale} fractures={log.fractures}/>
  </g>
  <g transform="translate({zones_x} 0)"><ZoneLabels scale={@scale} zones={log.zones}/></g>
}

view Key() {
  <g font-size="10" transform="translate(54 {height - 18})">
    <FractureLine y={0.0} length={12} is_stained={false}/>
    <text x="17" y="3">"Fracture"</text>
    <g transform="translate(84 0)"><FractureLine y={0.0} length={12} is_stained={true}/></g>
    <text x="101" y="3">"Stained fracture"</text>
    <path d="M192 -5l20 10m0 -10l-20 10" stroke={inks.lost}/>
    <text x="217" y="3">"Lost core"</text>
    <rect x="276" y="-5" width="20" height="10" fill={inks.zone} opacity="0.3"/>
    <text x="301" y="3">"Broken zone"</text>
  </g>
}
