// The whole hole, a centimeter at a time, from its first marked block to its last.
import ./hole { Hole }
import ./lengths { Depth, Span }
import ./runs { Run, Slice, runs_of }

pub type Column {
  pub readonly top: Depth,
  pub readonly runs: List<Run>,
  pub readonly slices: List<Slice>,
}

// Whether a column that starts at `top` has a run's slices at the run's own depths.
spec fn shows(top: Depth, slices: [Slice], run: Run) -> Bool {
  (from, to) = (run.upper.depth - top, run.lower.depth - top)
  0 <= from <= to <= slices.size and slices[from..to] == run.slices
}

pub fn Column.new(hole: Hole) -> Column {
  claim result.runs == runs_of(hole)
  claim every run in result.runs { shows(result.top, result.slices, run) }

  all_runs = runs_of(hole)
  top = all_runs.first()?.upper.depth else 0
  var slices = List<Slice>()
  for done, next in all_runs {
    invariant top + slices.size == if done == 0 { top } else { all_runs[done - 1].lower.depth }
    invariant every run in all_runs[..done] { shows(top, slices, run) }

    slices.extend(next.slices)
  }

  Column { top, runs: all_runs, slices }
}

pub fn Column.depths(self) -> Span { Span { from: @top, to: @top + @slices.size } }

// The depth of the core at a position. It has none until a block is marked on each side of it.
pub fn Column.depth_of(self, at: Size) -> Int? { @top + try @slices.find(:core(at)) }

// The depths from the first to the last of the core that's in a part of the trays.
pub fn Column.depths_of(self, positions: Span) -> Span? {
  first = try @slices.find_where(it => it is :core(at) and positions.has(at))
  last = try @slices.find_last_where(it => it is :core(at) and positions.has(at))
  Span { from: @top + first, to: @top + last + 1 }
}

// The position of the core that's at a depth, or the nearest below it, or else the very last.
pub fn Column.position_near(self, depth: Int) -> Size? {
  below = @slices[(depth - @top).clamp(0, @slices.size)..]
  slice = below.first_where(it => it.is_core()) else try @slices.last_where(it => it.is_core())
  slice.core_position()
}

// The length that was given to the loss that's marked at a position.
pub fn Column.missing_at(self, at: Size) -> Size { @slices.count(slice => slice == :missing(at)) }

pub fn Column.run_index(self, at: Int) -> Size? { @runs.find_where(run => run.positions().has(at)) }
