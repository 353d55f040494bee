// Every length and depth is a whole number of centimeters, so nothing is ever rounded, and the
// figures on the screen add up as exactly as those behind them.

// No village well goes deeper than 300 m, so a larger number is a slip of the finger.
pub const max_depth = 30_000

pub type Depth = Int where 0 <= it <= max_depth

// The centimeters from `from` up to `to`, which isn't included.
pub data Span { from: Int, to: Int }

pub inline fn Span.length(self) -> Int { @to - @from }

pub fn Span.has(self, at: Int) -> Bool { @from <= at < @to }

pub inline fn Span.overlap(self, other: Span) -> Int {
  max(0, min(@to, other.to) - max(@from, other.from))
}

pub fn Span.middle(self) -> Int { (@from + @to) / 2 }

// Whether each span ends by the time that the next begins.
pub spec fn are_apart(spans: [Span]) -> Bool {
  every lower in 0..spans.size {
    every upper in 0..lower { spans[upper].to <= spans[lower].from }
  }
}

type Meters = Decimal(2)

pub fn meters(centimeters: Int) -> Text { "{Meters.units(centimeters)}" }

pub fn Span.in_meters(self) -> Text { "{meters(@from)}–{meters(@to)} m" }

// Reads a number of meters as someone would type it, and gives it in centimeters.
pub fn read_meters(typed: Str) -> Depth? {
  text = typed.trim()
  number = (text.strip_suffix("m") else text).trim().replace(",", ".")
  Depth.of((try Meters.read(number)).units)
}

// What to tell someone whose depth `read_meters` refused.
pub const depth_advice =
  "Give a depth from 0 to {max_depth / 100} m, to the centimeter, such as 12.50."

expect meters(1205) == "12.05" and meters(30) == "0.30"
expect read_meters("12.5") == 1250 and read_meters(" 12,05 m") == 1205 and read_meters("7") == 700
expect read_meters(".25") == 25 and read_meters("300") == max_depth
expect read_meters(each("", "m", "deep", "-1", "1.234", "300.01", "1.2.3")) is none

test "every depth is shown exactly, and reads back as itself" {
  for depth in 0..=max_depth {
    expect meters(depth) == "{depth / 100}.{(depth % 100).zero_pad(2)}"
    expect read_meters(meters(depth)) == depth
  }
}
