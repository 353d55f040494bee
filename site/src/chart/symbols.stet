// The patterns that geologists draw for each rock, which tell them apart even in black and white.
import ../inks
import ../rules/rocks { Rock }

table symbol(rock: Rock) -> Str {
  :granite      => "M2 4h6M5 1v6M11 12h6M14 9v6"
  :gneiss       => "M0 4q4.5 -4 9 0t9 0M0 12q4.5 -4 9 0t9 0"
  :dolerite     => "M2 2l5 5M7 2l-5 5M11 10l5 5M16 10l-5 5"
  :quartzite    => "M3 4h.6M6 4h.6M4.5 1.5h.6M12 12h.6M15 12h.6M13.5 9.5h.6"
  :sandstone    => "M2 2h.6M11 3h.6M6 6h.6M15 8h.6M2 11h.6M10 11h.6M6 14h.6M15 14h.6"
  :shale        => "M1 2h10M8 6h9M1 10h10M8 14h9"
  :limestone    => "M0 .5h18M0 8.5h18M4 .5v8M13 8.5v8"
  :conglomerate => "M2 4a3 2.4 0 1 0 0 -.1M11 12a2.5 2 0 1 0 0 -.1M14 4h.6M4 12h.6"
  :basalt       => "M2 2l3 4l3 -4M11 10l3 4l3 -4"
  :scoria       => "M2 2l3 4l3 -4M12 12a1.8 1.8 0 1 0 0 -.1"
  :tuff         => "M2 6l3 -4l3 4M11 11h5M11 13h5M14 4h.6M4 12h.6"
  :rhyolite     => "M2 2l4 2l-4 2M16 10l-4 2l4 2"
}

pub view Symbols(rocks: [Rock]) {
  <defs>
    for rock in rocks {
      <pattern id="symbol-{Int(rock)}" width="18" height="16" patternUnits="userSpaceOnUse">
        <rect width="18" height="16" fill={inks.of_rock(rock)}/>
        <path
          d={symbol(rock)}
          fill="none"
          stroke="black"
          stroke-opacity="0.4"
          stroke-linecap="round"
        />
      </pattern>
    }
  </defs>
}
