// The colors that stand for things, on the trays and in the log alike.
import ./rules/quality { Grade }
import ./rules/rocks { Rock }

pub const natural: Literal = "#1f9bde"
pub const stained: Literal = "#ee7d1b"
pub const lost: Literal = "#c9353f"

pub table of_rock(rock: Rock) -> Literal {
  :granite      => "#f5b3ad"
  :gneiss       => "#c9c0e3"
  :dolerite     => "#93c7a4"
  :quartzite    => "#f6e9a6"
  :sandstone    => "#f4d77f"
  :shale        => "#adb8c4"
  :limestone    => "#b4e3de"
  :conglomerate => "#dfb088"
  :basalt       => "#a3aec9"
  :scoria       => "#e59f94"
  :tuff         => "#d8e0a0"
  :rhyolite     => "#e8bfe0"
}

pub table of_grade(grade: Grade) -> Literal {
  :very_poor => "#d6403a"
  :poor      => "#e8803a"
  :fair      => "#e0b32c"
  :good      => "#93b845"
  :excellent => "#4c9f6a"
}
