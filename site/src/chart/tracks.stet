// The strips of the chart, each of which is drawn from its own left edge.
import ../inks
import ../rules/fractures { Fracture }
import ../rules/layers { Layer }
import ../rules/lengths { Span }
import ../rules/zones { Zone }
import ./scale { Scale }

const bar_width = 40.0
const column_width = 54

pub view PercentBar(scale: Scale, depths: Span, percent: Int, color: Literal) {
  live height = scale.thickness(depths)

  <g transform="translate(0 {scale.y(depths.from)})">
    <rect width={bar_width} height={@height} opacity="0.05"/>
    <rect
      class="bar"
      width={bar_width * F64(percent) / 100.0}
      height={@height}
      fill={color}
      opacity="0.45"
    />
    <path d="M0 0H{bar_width}M0 {@height}H{bar_width}" stroke="currentColor" stroke-width="0.6"/>
    if @height >= 12.0 {
      <text x={bar_width / 2.0} y={@height / 2.0 + 4.0} text-anchor="middle">"{percent}"</text>
    }
  </g>
}

pub view Layers(scale: Scale, layers: [Layer]) {
  live thickest_first = layers.sorted_by(layer => -layer.depths.length())

  for layer in layers key layer.depths.from { <LayerBox scale={scale} layer={layer}/> }
  for label in scale.labels(@thickest_first.map(layer => layer.depths), 25) {
    layer = @thickest_first[label.index]
    <g class="layer-label">
      <path
        d="M{column_width} {label.middle}H66L74 {label.y}"
        fill="none"
        stroke="currentColor"
        opacity="0.4"
      />
      <text x="78" y={label.y - 1.0} font-weight="600">{layer.fill.label()}</text>
      <text x="78" y={label.y + 10.0} font-size="10" opacity="0.72">
        {layer.depths.in_meters()}
      </text>
    </g>
  }
}

// Lost core is crossed out, and with a broken line if its depth is only assumed.
view LayerBox(scale: Scale, layer: Layer) {
  live height = scale.thickness(layer.depths)
  live cross = "M0 0L{column_width} {@height}M0 {@height}L{column_width} 0"

  <g class="layer" transform="translate(0 {scale.y(layer.depths.from)})">
    match layer.fill {
      :rock(rock) => <rect width={column_width} height={@height} fill="url(#symbol-{Int(rock)})"/>
      :unnamed => <rect width={column_width} height={@height} opacity="0.12"/>
      :missing => <path d={@cross} stroke={inks.lost}/>
      :unplaced => <path d={@cross} stroke={inks.lost} stroke-dasharray="3 3"/>
    }
    <rect
      width={column_width}
      height={@height}
      fill="none"
      stroke="currentColor"
      stroke-width="0.8"
    />
  </g>
}

pub view Fractures(scale: Scale, fractures: [Fracture]) {
  for fracture in fractures key fracture.at {
    <FractureLine
      y={scale.y(fracture.depth)}
      length={column_width}
      is_stained={fracture.is_stained}
    />
  }
}

// A stained fracture sticks out further, so that it shows without color too.
pub view FractureLine(y: F64, length: Int, is_stained: Bool) {
  <line
    x1={if is_stained { -10 } else { -4 }}
    x2={length}
    y1={y}
    y2={y}
    stroke={if is_stained { inks.stained_line } else { inks.natural_line }}
    stroke-width="1.4"
  />
}

// A band sticks out on both sides of the column, but stops short of the layers' labels.
pub view ZoneBands(scale: Scale, zones: [Zone]) {
  for rank, zone in zones key zone.positions.from {
    <rect
      class="zone-band"
      x="-14"
      y={scale.y(zone.depths.from)}
      width={column_width + 28}
      height={scale.thickness(zone.depths)}
      fill={inks.zone}
      opacity={if rank == 0 { 0.38 } else { 0.2 }}
    />
  }
}

pub view ZoneLabels(scale: Scale, zones: [Zone]) {
  for label in scale.labels(zones.map(zone => zone.depths), 44) {
    zone = zones[label.index]
    <g class="zone-label" transform="translate(0 {label.y})">
      <path d="M-12 {label.middle - label.y}L4 0" stroke={inks.zone}/>
      <path d="M12 -17L21 -4A11 11 0 1 1 3 -4Z" fill={inks.zone_rank}/>
      <text x="12" y="6" text-anchor="middle" fill="white" font-weight="700" font-size="12">
        "{label.index + 1}"
      </text>
      <text x="29" y="-8" font-weight="700">{zone.depths.in_meters()}</text>
      <text x="29" y="4" font-size="10">"{zone.fractures} fractures"</text>
      <text x="29" y="15" font-size="10">"{zone.stained} stained"</text>
    </g>
  }
}
