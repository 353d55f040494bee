// The colors that stand for things, on the trays, in the log and in the well. A color that only
// depicts something, such as wood or the grain of a rock, stays with its drawing.
//
// Two inks are meant to match just where they're made from the same constant.
import ./rules/quality { Grade }
import ./rules/rocks { Rock }
import ./rules/well { Material }

// Blue is for water, and for where it might enter. The light one fills shapes, and the dark one
// draws lines and lies behind white figures. A style sheet can't read these, so findings.css has
// both again, for the zones' cards.
const light_blue: Literal = "#1f9bde"
const dark_blue: Literal = "#1178b8"

pub const natural_pin = light_blue
pub const natural_line = dark_blue
pub const zone = light_blue
pub const zone_rank = dark_blue
pub const water = light_blue
pub const water_line = dark_blue

// Orange is for rust, in a light and a dark shade likewise.
pub const stained_pin: Literal = "#ee7d1b"
pub const stained_line: Literal = "#cf5a00"

// This only happens to be the same as a stained fracture's line.
pub const warning: Literal = "#cf5a00"

pub const drill_pin: Literal = "#4a4744"
pub const lost: Literal = "#c9353f"
pub const recovery: Literal = "#a39a8c"
pub const pump: Literal = "#30363d"

pub table of_rock(rock: Rock) -> Literal {
  :granite      => "#f5b3ad"
  :gneiss       => "#c9c0e3"
  :dolerite     => "#93c7a4"
  :quartzite    => "#f6e9a6"
  :sandstone    => "#f4d77f"
  :shale        => "#adb8c4"
  :limestone    => "#b4e3de"
  :conglomerate => "#dfb088"
  :basalt       => "#a3aec9"
  :scoria       => "#e59f94"
  :tuff         => "#d8e0a0"
  :rhyolite     => "#e8bfe0"
}

pub table of_grade(grade: Grade) -> Literal {
  :very_poor => "#d6403a"
  :poor      => "#e8803a"
  :fair      => "#e0b32c"
  :good      => "#93b845"
  :excellent => "#4c9f6a"
}

pub table of_material(material: Material) -> Literal {
  :plain or :screen => "#ffffff"
  :sump             => "#8d949c"
  :cement           => "#c9ccd1"
  :backfill         => "#e9dcc3"
  :clay             => "#a8683a"
  :gravel           => "#f4d77f"
}
