// What each rock looks like in the tray.
import random
import ../rules/rocks { Rock }

const tile_width = 230
const tile_height = 58

// `count` strokes of one color on each tile. They point every way unless they're `bedded`.
data Grain { color: Literal, count: Int, width: F64, length: F64, is_bedded: Bool }

fn specks(color: Literal, count: Int, width: F64) -> Grain {
  Grain { color, count, width, length: width * 0.8, is_bedded: false }
}

fn bands(color: Literal, count: Int, width: F64, length: F64) -> Grain {
  Grain { color, count, width, length, is_bedded: true }
}

table ground_color(rock: Rock) -> Literal {
  :granite      => "#d3a594"
  :gneiss       => "#9a9a9c"
  :dolerite     => "#46544c"
  :quartzite    => "#e9e3d3"
  :sandstone    => "#dcc08a"
  :shale        => "#59626d"
  :limestone    => "#cdd2ce"
  :conglomerate => "#9c8468"
  :basalt       => "#43464d"
  :scoria       => "#74484a"
  :tuff         => "#c5c69c"
  :rhyolite     => "#bd9fb2"
}

table grains(rock: Rock) -> List<Grain> {
  :granite      => [specks("#bf8272", 110, 5.0), specks("#eee4dc", 150, 3.6), specks("#39312f", 170, 1.9)]
  :gneiss       => [bands("#e4e1dc", 75, 3.2, 34.0), bands("#404146", 85, 2.0, 30.0), specks("#2c2d31", 70, 1.3)]
  :dolerite     => [specks("#2b3630", 260, 2.4), specks("#6c7d6e", 180, 1.8), specks("#b9c4b8", 130, 1.0)]
  :quartzite    => [specks("#dbd2bc", 70, 7.0), specks("#fbf9f3", 130, 3.0), bands("#c9bea4", 10, 0.8, 40.0)]
  :sandstone    => [bands("#cfac70", 26, 4.0, 90.0), specks("#a5834e", 380, 1.0), specks("#f4e5c1", 300, 1.1)]
  :shale        => [bands("#464e58", 80, 1.8, 80.0), bands("#78828d", 70, 0.7, 70.0)]
  :limestone    => [specks("#bcc3c0", 45, 10.0), specks("#f1f2ec", 40, 3.2), specks("#8f9896", 60, 1.2)]
  :conglomerate => [specks("#5e5750", 26, 11.0), specks("#e2d8c4", 28, 9.0), specks("#858a8c", 24, 7.0), specks("#4b3f35", 110, 1.8)]
  :basalt       => [specks("#35373d", 240, 2.2), specks("#666b74", 220, 1.0), specks("#93a05e", 16, 2.2)]
  :scoria       => [specks("#8c5b58", 80, 5.0), specks("#2c1b1d", 60, 4.6), specks("#382224", 150, 2.2)]
  :tuff         => [specks("#e9e8cf", 60, 5.0), specks("#97996f", 200, 1.4), specks("#5b5a48", 26, 3.0)]
  :rhyolite     => [bands("#a48199", 38, 3.0, 60.0), bands("#d8c3cf", 34, 1.6, 55.0), specks("#f6f0ee", 36, 2.6)]
}

fn strokes(grain: Grain, seed: Int) -> Text {
  var rng = random.new(seed), path = ""
  for _ in 0..grain.count {
    angle = if grain.is_bedded { 1.8 + 0.12 * rng.float() } else { 6.3 * rng.float() }
    length = grain.length * (0.3 + rng.float())
    (dx, dy) = (length * angle.cos(), length * angle.sin())
    x = rng.below(tile_width)
    rest =
      "{(F64(rng.below(tile_height)) - dy / 2.0).to_fixed(1)}l{dx.to_fixed(1)} {dy.to_fixed(1)}"

    // A stroke that runs off one side of the tile comes back on the other, so there's no seam.
    twin = if x < tile_width / 2 { x + tile_width } else { x - tile_width }
    path.add("M{x} {rest}M{twin} {rest}")
  }

  path
}

// The page draws this once, and every picture of rock refers to it.
pub view Textures(rocks: [Rock]) {
  <svg class="definitions" aria-hidden="true">
    <defs>
      for rock in rocks {
        <pattern
          id="texture-{Int(rock)}"
          width={tile_width}
          height={tile_height}
          patternUnits="userSpaceOnUse"
        >
          <rect width={tile_width} height={tile_height} fill={ground_color(rock)}/>
          for i, grain in grains(rock) key i {
            <path
              d={strokes(grain, i)}
              stroke={grain.color}
              stroke-width={grain.width}
              stroke-linecap="round"
              opacity="0.85"
            />
          }
        </pattern>
      }
      <linearGradient id="roundness" x2="0" y2="1">
        <stop offset="0" stop-color="black" stop-opacity="0.45"/>
        <stop offset="0.16" stop-color="black" stop-opacity="0"/>
        <stop offset="0.3" stop-color="white" stop-opacity="0.24"/>
        <stop offset="0.52" stop-color="white" stop-opacity="0"/>
        <stop offset="0.7" stop-color="black" stop-opacity="0.1"/>
        <stop offset="1" stop-color="black" stop-opacity="0.6"/>
      </linearGradient>
      <pattern id="wood" width="420" height="31" patternUnits="userSpaceOnUse">
        <rect width="420" height="31" fill="#7a5638"/>
        <path
          d="M0 4q105 -4 210 0t210 0M0 13q105 5 210 0t210 0M0 19h420M0 27q105 -3 210 0t210 0"
          fill="none"
          stroke="#6a492e"
        />
      </pattern>
    </defs>
  </svg>
}
