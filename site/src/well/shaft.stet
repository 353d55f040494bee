// The well itself, in section. Its ground is at 0, and so is the middle of its pipe.
import ../inks
import ../rules/lengths { Span }
import ../rules/well { Material, Part, Well }
import ../rules/zones { Zone }
import ./ruler { Ruler }

// How far each of these reaches from the middle.
pub const pipe_reach = 10
pub const fill_reach = 24
pub const rock_reach = 33

// Each material has a pattern as well as a color, which tells it apart in black and white.
table marks_of(material: Material) -> Str {
  :screen   => "M0 2h8M0 2.6h8M0 6h8M0 6.6h8"
  :cement   => "M0 8L8 0"
  :backfill => "M1 2h2M5 6h2"
  :gravel   => "M1 2a1.2 1.2 0 1 0 0 -.1M5 6a1.2 1.2 0 1 0 0 -.1"
  else      => "M0 0"
}

pub view Shaft(ruler: Ruler, well: Well, water_level: Int, zones: [Zone]) {
  live under_water = Span { from: water_level, to: well.pipe_length() }

  <defs>
    for material in Material.all {
      <pattern id="material-{Int(material)}" width="8" height="8" patternUnits="userSpaceOnUse">
        <rect width="8" height="8" fill={inks.of_material(material)}/>
        <path d={marks_of(material)} fill="none" stroke="black" stroke-opacity="0.6"/>
      </pattern>
    }
  </defs>
  for zone in zones key zone.positions.from {
    <rect
      class="well-zone"
      x={-rock_reach}
      y={ruler.y(zone.depths.from)}
      width={2 * rock_reach}
      height={max(1.5, ruler.thickness(zone.depths))}
      fill={inks.zone}
    />
  }
  for i, part in well.fill key i {
    <PartBox ruler={ruler} part={part} reach={fill_reach}/>
  }
  for i, part in well.pipe key i {
    <PartBox ruler={ruler} part={part} reach={pipe_reach}/>
  }
  <rect
    x={-pipe_reach}
    y={ruler.y(water_level)}
    width={2 * pipe_reach}
    height={ruler.thickness(@under_water)}
    fill={inks.water}
    opacity="0.25"
  />
  <g
    transform="translate(0 {ruler.y(water_level)})"
    stroke={inks.water_line}
    fill={inks.water_line}
  >
    <path class="water" d="M{-rock_reach} 0H{rock_reach}" stroke-width="1.6"/>
    <path d="M{-rock_reach} -7h8l-4 7Z"/>
  </g>
  <path d="M0 0V{ruler.y(well.pump)}" stroke={inks.pump} stroke-width="2"/>
  <rect
    class="pump"
    x="-5"
    y={ruler.y(well.pump) - 8.0}
    width="10"
    height="16"
    rx="2"
    fill={inks.pump}
  />
  <path d="M{-rock_reach - 12} 0H{rock_reach + 12}" stroke="currentColor" stroke-width="2"/>
  for stretch in ruler.shortened() key stretch.from { <Shortening y={ruler.middle(stretch)}/> }
}

view PartBox(ruler: Ruler, part: Part, reach: Int) {
  <rect
    class="part-{part.material.name}"
    x={-reach}
    y={ruler.y(part.depths.from)}
    width={2 * reach}
    height={ruler.thickness(part.depths)}
    fill="url(#material-{Int(part.material)})"
    stroke="#30363d"
  />
}

// The draftsman's sign that some of a length has been left out.
pub view Shortening(y: F64) {
  <g class="shortening" transform="translate(0 {y})">
    <path class="paper" d="M-28 2l56 -9v5l-56 9Z" fill="white"/>
    <path d="M-28 2l56 -9m0 5l-56 9" stroke="currentColor"/>
  </g>
}
