// Where things go in the drawing of a tray, in the drawing's own units.
import ../rules/core { row_length, rows_per_tray, tray_length }

pub const units_per_cm = 10
pub const margin = 60
pub const row_width = row_length * units_per_cm
pub const core_height = 58

// Each row has a band above its core for the breaks' pins, and one below for the rocks' names.
const row_pitch = 104
const ruler_height = 22
const pin_band = 24

pub const width = row_width + 2 * margin
pub const height = ruler_height + rows_per_tray * row_pitch + 10

pub fn x_of(at: Int) -> Int { margin + at % row_length * units_per_cm }

// The top of the core that's at a position.
pub fn y_of(at: Int) -> Int {
  ruler_height + at % tray_length / row_length * row_pitch + pin_band
}

// Things are drawn with their top left corner at the origin, and moved into place by this.
pub fn place(at: Int) -> Text { "translate({x_of(at)} {y_of(at)})" }

expect place(0) == "translate(60 46)" and place(730) == "translate(360 254)"
