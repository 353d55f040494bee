// Where things go in the drawing of a tray, in the drawing's own units.
import ../rules/core { row_length, rows_per_tray, tray_length }
import ../rules/lengths { Span }

pub const units_per_cm = 10
pub const margin = 60
pub const row_width = row_length * units_per_cm
pub const core_height = 58

// Each row has a band above its core for the breaks' pins, and one below for the rocks' names.
const row_pitch = 104
const ruler_height = 22
const pin_band = 24

pub const width = row_width + 2 * margin
pub const height = ruler_height + rows_per_tray * row_pitch + 10

pub fn x_of(at: Int) -> Int { margin + at % row_length * units_per_cm }

// The top of the core that's at a position.
pub fn y_of(at: Int) -> Int {
  ruler_height + at % tray_length / row_length * row_pitch + pin_band
}

// Things are drawn with their top left corner at the origin, and moved into place by this.
pub fn place(at: Int) -> Text { "translate({x_of(at)} {y_of(at)})" }

expect place(0) == "translate(60 46)" and place(730) == "translate(360 254)"

// The position that's nearest to a point in the drawing of a tray.
pub fn position_at(tray: Int, x: F64, y: F64) -> Size {
  row = ((y - F64(ruler_height)) / F64(row_pitch)).floor().to_int_clamped(0, rows_per_tray - 1)
  along = ((x - F64(margin)) / F64(units_per_cm)).floor().to_int_clamped(0, row_length - 1)
  tray * tray_length + row * row_length + along
}

// Cuts a span at the ends of the rows, and keeps the parts that are within some whole `rows`.
pub fn by_row(span: Span, rows: Span) -> List<Span> {
  var parts = List<Span>()
  for start in rows.from..rows.to by row_length {
    part = Span { from: max(span.from, start), to: min(span.to, start + row_length) }
    if part.length() > 0 { parts.push(part) }
  }

  parts
}

expect position_at(1, 365.0, 260.0) == 730
expect position_at(0, -50.0, -50.0) == 0 and position_at(0, 5000.0, 5000.0) == 499

expect by_row(Span { from: 450, to: 620 }, Span { from: 500, to: 1000 })
  == [Span { from: 500, to: 600 }, Span { from: 600, to: 620 }]
