// Where depths and their labels go down the chart.
import ../rules/lengths { Span }

pub const width = 440
pub const height = 720
pub const plot_top = 80.0
pub const plot_height = 600.0

pub data Scale { depths: Span } where depths.to > depths.from

pub fn Scale.y(self, depth: Int) -> F64 {
  plot_top + plot_height * F64(depth - @depths.from) / F64(@depths.length())
}

pub fn Scale.depth_at(self, y: F64) -> Int? {
  depth = @depths.from + try ((y - plot_top) / plot_height * F64(@depths.length())).floor().to_int()
  if @depths.has(depth) { depth } else { none }
}

pub fn Scale.thickness(self, span: Span) -> F64 { @y(span.to) - @y(span.from) }

pub fn Scale.middle(self, span: Span) -> F64 { (@y(span.from) + @y(span.to)) / 2.0 }

// Round depths to print on the axis, of which there are no more than 21.
pub fn Scale.ticks(self) -> List<Int> {
  step = [10, 20, 50, 100, 200, 500, 1000].first_where(it => @depths.length() <= 20 * it) else 2000
  var ticks = List<Int>()
  for n in @depths.from.ceil_div(step)..=@depths.to / step { ticks.push(n * step) }
  ticks
}

// The label for one of a list of spans. It's at `y`, and points to the span's `middle`.
pub data Label { key index: Size, middle: F64, y: F64 }

// Puts labels that are `spacing` tall beside their spans, and moves them apart where they'd
// overlap. If there's no room for them all, those at the end of the list are left out.
pub fn Scale.labels(self, spans: [Span], spacing: Int) -> List<Label> {
  room = plot_height.to_int_clamped(0, height) / spacing
  middles = spans[..min(room, spans.size)].map(span => @middle(span))
  spread(middles, spacing, plot_top, plot_top + plot_height)
}

// Gives each of `middles` a label between `top` and `bottom`, which have to leave room for them
// all.
pub fn spread(middles: [F64], spacing: Int, top: F64, bottom: F64) -> List<Label> {
  var labels =
    List.filled_by(middles.size, index => Label { index, middle: middles[index], y: 0.0 })
  labels.sort_by(label => label.middle)
  var highest = top + F64(spacing) / 2.0, lowest = bottom - F64(spacing) / 2.0
  for edit label in labels {
    label.y = max(label.middle, highest)
    highest = label.y + F64(spacing)
  }

  for i in reverse 0..labels.size {
    labels[i].y = min(labels[i].y, lowest)
    lowest = labels[i].y - F64(spacing)
  }

  labels
}

expect Scale { depths: Span { from: 1005, to: 1040 } }.ticks() == [1010, 1020, 1030, 1040]
expect Scale { depths: Span { from: 0, to: 30_000 } }.ticks().size == 16

test "labels stay on the chart, and never overlap" (starts: List<u8>) {
  scale = Scale { depths: Span { from: 0, to: 256 } }
  labels = scale.labels(starts.map(at => Span { from: at, to: Int(at) + 1 }), 50)
  expect labels.size == min(12, starts.size)
  expect labels.all(label => 105.0 <= label.y <= 655.0)
  for i in 1..labels.size { expect labels[i].y - labels[i - 1].y >= 50.0 }
}
