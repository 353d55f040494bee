// Where depths go down the well's picture. A meter of screen wouldn't show on 300 m of pipe, so
// each long stretch in which nothing begins or ends is drawn shorter.
import ../rules/lengths { Span }

// A meter is as tall as a line of a label.
pub const meter_height = 16
pub const longest_stretch = 400

pub type Ruler { stretches: List<Span> }

// `cuts` has the depths at which something begins or ends, in any order.
pub fn Ruler.new(cuts: [Int]) -> Ruler {
  var stretches = List<Span>(), from = 0
  for to in cuts.sorted() {
    if to > from { stretches.push(Span { from, to }) }
    from = to
  }

  Ruler { stretches }
}

// How far below the ground a depth is drawn.
pub fn Ruler.y(self, depth: Int) -> F64 {
  var drawn = 0.0
  for stretch in @stretches {
    above = stretch.overlap(Span { from: 0, to: depth })
    drawn += F64(above * min(stretch.length(), longest_stretch)) / F64(stretch.length())
  }

  drawn * F64(meter_height) / 100.0
}

pub fn Ruler.thickness(self, span: Span) -> F64 { @y(span.to) - @y(span.from) }

pub fn Ruler.middle(self, span: Span) -> F64 { (@y(span.from) + @y(span.to)) / 2.0 }

pub fn Ruler.shortened(self) -> List<Span> {
  @stretches.filter(it => it.length() > longest_stretch)
}

test "a stretch is drawn to scale up to 4 m, and a longer one as if it were that long" {
  ruler = Ruler([400, 0, 2450, 2400, 400])
  expect [0, 100, 400, 1400, 2400, 2450].map(depth => ruler.y(depth))
    == [0.0, 16.0, 64.0, 96.0, 128.0, 136.0]
  expect ruler.shortened() == [Span { from: 400, to: 2400 }]
}
