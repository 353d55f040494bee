// How much of each run was recovered, and how broken it is.
import ./column { Column }
import ./fractures { Fracture }
import ./lengths { Span, are_apart, max_depth }
import ./runs { Run }

part proofs/quality

// The Rock Quality Designation, or RQD, is the share of a run that's in sticks at least this long.
pub const sound_length = 10

pub table Grade | label: Str {
  very_poor     | "Very poor"
  poor          | "Poor"
  fair          | "Fair"
  good          | "Good"
  excellent     | "Excellent"
}

pub table grade_of(rqd: Int) -> Grade {
  0..=24  => :very_poor
  25..=49 => :poor
  50..=74 => :fair
  75..=89 => :good
  else    => :excellent
}

spec fn has_core(column: Column, depth: Int) -> Bool {
  column.top <= depth < column.top + column.slices.size
    and column.slices[depth - column.top] is :core(_)
}

// Whether the centimeter at a depth was in one piece with the one above it, in the ground.
spec fn is_joined(column: Column, fractures: [Fracture], depth: Int) -> Bool {
  has_core(column, depth - 1)
    and has_core(column, depth)
    and every fracture in fractures { fracture.depth != depth }
}

spec fn is_whole(column: Column, fractures: [Fracture], from: Int, to: Int) -> Bool {
  every depth in from + 1..to { is_joined(column, fractures, depth) }
}

// What RQD means, without working out any sticks. A centimeter is sound if a 10 cm ruler can be
// laid over it without crossing a fracture or a loss.
spec fn is_sound(column: Column, fractures: [Fracture], depth: Int) -> Bool {
  any from in depth - 9..depth + 1 { is_whole(column, fractures, from, from + 10) }
}

pub spec fn sound_between(column: Column, fractures: [Fracture], from: Int, to: Int) -> Int {
  range_list(from, to).count(depth => is_sound(column, fractures, depth))
}

spec fn is_stick(column: Column, fractures: [Fracture], stick: Span) -> Bool {
  stick.from < stick.to
    and has_core(column, stick.from)
    and is_whole(column, fractures, stick.from, stick.to)
    and not is_joined(column, fractures, stick.from)
}

// Every centimeter of core is in one stick, and no stick could be longer.
pub spec fn are_sticks_of(column: Column, fractures: [Fracture], sticks: [Span]) -> Bool {
  are_apart(sticks)
    and every stick in sticks {
      is_stick(column, fractures, stick) and not is_joined(column, fractures, stick.to)
    }
    and every depth in column.top..column.top + column.slices.size {
      if has_core(column, depth) {
        any stick in sticks { stick.from <= depth < stick.to }
      }
    }
}

pub spec fn long_overlap(sticks: [Span], from: Int, to: Int) -> Int {
  sticks.filter(it => it.to - it.from >= 10).sum(it => max(0, min(it.to, to) - max(it.from, from)))
}

// The depths of the sticks of core, as they were in the ground. Only a fracture or a loss ends one,
// so the pieces are fitted back together at every other break, including those between runs.
pub fn sticks_of(column: Column, fractures: [Fracture]) -> List<Span> {
  claim are_sticks_of(column, fractures, result)

  fractured = Set.of(fractures.map(fracture => fracture.depth))
  var sticks = List<Span>()
  for i, slice in column.slices {
    invariant are_apart(sticks)
    invariant every stick in sticks {
      is_stick(column, fractures, stick) and stick.to <= column.top + i
    }

    invariant every stick in sticks {
      stick.to == column.top + i or not is_joined(column, fractures, stick.to)
    }

    invariant (sticks.last()?.to == column.top + i) == has_core(column, column.top + i - 1)

    depth = column.top + i
    if not slice.is_core() { continue }
    if sticks.last()?.to == depth and not fractured.has(depth) {
      sticks[sticks.size - 1].to += 1
    } else {
      sticks.push(Span { from: depth, to: depth + 1 })
    }
  }

  sticks
}

// `sound` is the length of the run's core that counts toward its RQD.
pub data Figures { depths: Span, recovered: Size, lost: Size, sound: Int, fractures: Size }
  where recovered + lost == depths.length() > 0

pub fn figures_of(run: Run, sticks: [Span], fractures: [Fracture]) -> Figures {
  proved require every stick in sticks { 0 <= stick.from <= stick.to <= max_depth }
  claim never panics
  claim result.depths == run.depths() and result.recovered == run.recovered()
  claim result.fractures == fractures.count(it => run.upper.depth <= it.depth < run.lower.depth)
  claim result.sound == long_overlap(sticks, run.upper.depth, run.lower.depth)

  depths = run.depths()
  Figures {
    depths,
    recovered: run.recovered(),
    lost: run.lost(),
    sound: sticks.filter(it => it.length() >= sound_length).sum(it => it.overlap(depths)),
    fractures: fractures.count(it => depths.has(it.depth)),
  }
}

// Percentages are rounded down, so that 100% always means all of it.
pub fn percent(part: Int, whole: Int) -> Int {
  require part >= 0 and whole > 0
  claim result * whole <= 100 * part < (result + 1) * whole

  100 * part / whole
}

pub fn Figures.recovery(self) -> Int {
  claim result == 100 * @recovered / (@depths.to - @depths.from)
  claim (result == 100) == (@lost == 0)

  percent(@recovered, @depths.length())
}

pub fn Figures.rqd(self) -> Int {
  claim result == 100 * @sound / (@depths.to - @depths.from)

  percent(@sound, @depths.length())
}

// Fractures can't be seen in core that was lost, so this goes by the recovered length.
pub fn Figures.fractures_per_meter(self) -> F64? {
  if @recovered == 0 { none } else { 100.0 * F64(@fractures) / F64(@recovered) }
}
