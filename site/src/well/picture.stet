// The well, with its labels. Like the log's chart, it's styled by attributes. It's narrow enough to
// read on a phone, and grows taller until every label has room.
import ../chart/scale { spread }
import ../inks
import ../rules/drafts { Warning }
import ../rules/lengths { meters }
import ../rules/well { Well }
import ../rules/zones { Zone }
import ./ruler { Ruler, longest_stretch, meter_height }
import ./shaft { Shaft, Shortening, fill_reach, pipe_reach, rock_reach }

const width = 400
const shaft_x = 158
const two_lines = 32

// A label, which points to a place that's `reach` from the middle of the pipe, and `y` down.
data Callout { name: Text, depths: Text, reach: Int, y: F64 }

// The pump is among the items, so it ends a stretch, and is never under the break across one.
fn ruler_for(well: Well, water_level: Int, zones: [Zone]) -> Ruler {
  var cuts: List<Int> = [water_level]
  for item in well.items() { cuts.push(item.depths().to) }
  for zone in zones { cuts.extend([zone.depths.from, zone.depths.to]) }
  Ruler(cuts)
}

// What's outside the pipe. A fill's label points near its top, clear of the zones in the gravel.
fn outer_callouts(ruler: Ruler, well: Well, water_level: Int, zones: [Zone]) -> List<Callout> {
  var callouts = well.fill.map(it => Callout {
    name: it.material.label,
    depths: it.depths.in_meters(),
    reach: fill_reach - 3,
    y: min(ruler.middle(it.depths), ruler.y(it.depths.from) + 24.0),
  })

  depths = "{meters(water_level)} m"
  callouts.push(Callout { name: "Water level", depths, reach: rock_reach, y: ruler.y(water_level) })
  for rank, zone in zones {
    callouts.push(Callout {
      name: "Zone {rank + 1}",
      depths: zone.depths.in_meters(),
      reach: rock_reach,
      y: ruler.middle(zone.depths),
    })
  }

  callouts
}

fn inner_callouts(ruler: Ruler, well: Well) -> List<Callout> {
  var callouts = well.pipe.map(it => Callout {
    name: it.material.label,
    depths: it.depths.in_meters(),
    reach: pipe_reach - 3,
    y: ruler.middle(it.depths),
  })

  depths = "{meters(well.pump)} m"
  callouts.push(Callout { name: "Pump", depths, reach: 5, y: ruler.y(well.pump) })
  callouts
}

// More than two reasons are too long for one line.
fn lines_of(warning: Warning) -> List<Text> {
  warning.phrases().chunks(2).map(line => line.join(" "))
}

pub view Picture(name: Str, well: Well, water_level: Int, zones: [Zone], warnings: [Warning]) {
  live ruler = ruler_for(well, water_level, zones)
  live outer = outer_callouts(@ruler, well, water_level, zones)
  live inner = inner_callouts(@ruler, well)
  live warning_lines = warnings.flat_map(lines_of)
  live ground = 66 + 16 * @warning_lines.size
  live bottom = max(
    @ruler.y(well.fill[well.fill.size - 1].depths.to) + 12.0,
    F64(max(@outer.size * two_lines, @inner.size * meter_height)),
  )
  live height = F64(@ground) + @bottom + 36.0

  <svg
    id="well"
    viewBox="0 0 {width} {@height}"
    role="img"
    aria-label="Well for {name}"
    fill="currentColor"
    font-family="system-ui, sans-serif"
    font-size="12"
  >
    <rect class="paper" width={width} height={@height} fill="white"/>
    <text x="14" y="24" font-size="15" font-weight="700">{name}</text>
    <text x="14" y="41" opacity="0.75">"Well design · {well.pipe_length() / 100} m of pipe"</text>
    for i, line in @warning_lines key i {
      <text class="warning-line" x="14" y={58 + 16 * i} fill={inks.warning}>{line}</text>
    }
    <g transform="translate({shaft_x} {@ground})">
      <Shaft ruler={@ruler} well={well} water_level={water_level} zones={zones}/>
      <text x={rock_reach + 17} y="4" opacity="0.75">"Ground"</text>
      <OuterLabels callouts={@outer} bottom={@bottom}/>
      <InnerLabels callouts={@inner} bottom={@bottom}/>
    </g>
    <g transform="translate(42 {@height - 16.0})">
      <Shortening y={0.0}/>
      <text x="36" y="4" opacity="0.75">
        "A stretch of over {longest_stretch / 100} m, drawn shorter"
      </text>
    </g>
  </svg>
}

view OuterLabels(callouts: [Callout], bottom: F64) {
  for label in spread(callouts.map(it => it.y), two_lines, 0.0, bottom) {
    callout = callouts[label.index]
    <g class="outer-label" text-anchor="end">
      <Leader path="M{-callout.reach} {label.middle}H{-rock_reach - 1}L-43 {label.y}"/>
      <text x="-46" y={label.y - 3.0} font-weight="600">{callout.name}</text>
      <text x="-46" y={label.y + 11.0}>{callout.depths}</text>
    </g>
  }
}

view InnerLabels(callouts: [Callout], bottom: F64) {
  for label in spread(callouts.map(it => it.y), meter_height, 0.0, bottom) {
    callout = callouts[label.index]
    <g class="inner-label">
      <Leader path="M{callout.reach} {label.middle}H{rock_reach + 1}L39 {label.y}"/>
      <text x="42" y={label.y + 4.0}>
        <tspan font-weight="600">{callout.name}</tspan>" {callout.depths}"
      </text>
    </g>
  }
}

view Leader(path: Str) {
  <path d={path} fill="none" stroke="currentColor" opacity="0.6"/>
}
