// How much of each run was recovered, and how broken it is.
import ./column { Column }
import ./fractures { Fracture }
import ./lengths { Span }
import ./runs { Run }

// The Rock Quality Designation, or RQD, is the share of a run that's in sticks at least this long.
pub const sound_length = 10

pub table Grade | label: Str {
  very_poor     | "Very poor"
  poor          | "Poor"
  fair          | "Fair"
  good          | "Good"
  excellent     | "Excellent"
}

pub table grade_of(rqd: Int) -> Grade {
  0..=24  => :very_poor
  25..=49 => :poor
  50..=74 => :fair
  75..=89 => :good
  else    => :excellent
}

// The depths of the sticks of core, as they were in the ground. Only a fracture or a loss ends one,
// so the pieces are fitted back together at every other break, including those between runs.
pub fn sticks_of(column: Column, fractures: [Fracture]) -> List<Span> {
  fractured = Set.of(fractures.map(fracture => fracture.depth))
  var sticks = List<Span>()
  for i, slice in column.slices {
    depth = column.top + i
    if not slice.is_core() { continue }
    if sticks.last()?.to == depth and not fractured.has(depth) {
      sticks[sticks.size - 1].to += 1
    } else {
      sticks.push(Span { from: depth, to: depth + 1 })
    }
  }

  sticks
}

// `sound` is the length of the run's core that counts toward its RQD.
pub data Figures { depths: Span, recovered: Size, lost: Size, sound: Int, fractures: Size }
  where recovered + lost == depths.length() > 0

pub fn figures_of(run: Run, sticks: [Span], fractures: [Fracture]) -> Figures {
  claim result.depths == run.depths() and result.recovered == run.recovered()
  claim result.fractures == fractures.count(it => run.upper.depth <= it.depth < run.lower.depth)

  depths = run.depths()
  Figures {
    depths,
    recovered: run.recovered(),
    lost: run.lost(),
    sound: sticks.filter(it => it.length() >= sound_length).sum(it => it.overlap(depths)),
    fractures: fractures.count(it => depths.has(it.depth)),
  }
}

// Percentages are rounded down, so that 100% always means all of it.
pub fn percent(part: Int, whole: Int) -> Int { 100 * part / whole }

pub fn Figures.recovery(self) -> Int { percent(@recovered, @depths.length()) }

pub fn Figures.rqd(self) -> Int { percent(@sound, @depths.length()) }

// Fractures can't be seen in core that was lost, so this goes by the recovered length.
pub fn Figures.fractures_per_meter(self) -> F64? {
  if @recovered == 0 { none } else { 100.0 * F64(@fractures) / F64(@recovered) }
}
