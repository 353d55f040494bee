// The whole hole, a centimeter at a time, from its first marked block to its last.
import ./core { Core }
import ./hole { Hole }
import ./lengths { Depth, Span, max_depth }
import ./runs { Run, Slice, are_runs_of, core_in, rock_between, runs_of }

part proofs/column

pub type Column {
  pub readonly top: Depth,
  pub readonly runs: List<Run>,
  pub readonly slices: List<Slice>,
}
  claim every run in @runs { shows(@top, @slices, run) }
  claim @top + @slices.size <= max_depth
  claim @slices == @runs.flat_map(run => run.slices)

// Whether a column that starts at `top` has a run's slices at the run's own depths.
spec fn shows(top: Depth, slices: [Slice], run: Run) -> Bool {
  (from, to) = (run.upper.depth - top, run.lower.depth - top)
  0 <= from <= to <= slices.size and slices[from..to] == run.slices
}

// No centimeter of core is at two depths, or above one that came out of the ground before it.
pub spec fn is_in_order(slices: [Slice]) -> Bool {
  every j in 0..slices.size {
    every i in 0..j {
      if slices[i] is :core(above) and slices[j] is :core(below) { above < below }
    }
  }
}

pub spec fn is_cut_from(core: Core, slices: [Slice]) -> Bool {
  every slice in slices {
    if slice is :core(at) { core.has_rock(at) }
  }
}

// A hole's column begins at its first marked block and ends at its last, and has all the rock
// between them, in order and just once. Without two blocks, it's empty.
pub spec fn is_column_of(hole: Hole, column: Column) -> Bool {
  if not are_runs_of(hole, column.runs) { return false }
  marked = hole.blocks.keys().sorted()
  if marked.size < 2 { return column.top == 0 and column.slices.is_empty() }
  (first, last) = (marked[0], marked[marked.size - 1])
  column.top == hole.blocks[first]
    and column.top + column.slices.size == hole.blocks[last]
    and core_in(column.slices) == rock_between(hole.core, first, last)
}

pub fn Column.new(hole: Hole) -> Column {
  claim is_column_of(hole, result)
  claim is_in_order(result.slices) and is_cut_from(hole.core, result.slices)

  spec marked = hole.blocks.keys().sorted()
  all_runs = runs_of(hole)
  top = all_runs.first()?.upper.depth else 0
  var slices = List<Slice>()
  for done, next in all_runs {
    invariant top + slices.size == if done == 0 { top } else { all_runs[done - 1].lower.depth }
    invariant every run in all_runs[..done] { shows(top, slices, run) }
    invariant marked.is_empty()
      or core_in(slices) == rock_between(hole.core, marked[0], marked[done])

    proof rock_joins(hole.core, marked[0], marked[done], marked[done + 1])
    slices.extend(next.slices)
  }

  prove if marked.size > 0 { is_in_order(slices) and is_cut_from(hole.core, slices) } by {
    rock_is_in_order(hole.core, marked[0], marked[all_runs.size], slices)
  }

  Column { top, runs: all_runs, slices }
}

pub fn Column.depths(self) -> Span {
  claim result.from == @top and result.to == @top + @slices.size

  Span { from: @top, to: @top + @slices.size }
}

// The depth of the core at a position. It has none until a block is marked on each side of it.
pub fn Column.depth_of(self, at: Size) -> Int? {
  claim if result is some(depth) {
    @slices.get(depth - @top) == :core(at)
  } else {
    not @slices.has(:core(at))
  }

  @top + try @slices.find(:core(at))
}

// The depths from the first to the last of the core that's in a part of the trays.
pub fn Column.depths_of(self, positions: Span) -> Span? {
  first = try @slices.find_where(it => it is :core(at) and positions.has(at))
  last = try @slices.find_last_where(it => it is :core(at) and positions.has(at))
  Span { from: @top + first, to: @top + last + 1 }
}

// The position of the core that's at a depth, or the nearest below it, or else the very last.
pub fn Column.position_near(self, depth: Int) -> Size? {
  below = @slices[(depth - @top).clamp(0, @slices.size)..]
  slice = below.first_where(it => it.is_core()) else try @slices.last_where(it => it.is_core())
  slice.core_position()
}

// The length that was given to the loss that's marked at a position.
pub fn Column.missing_at(self, at: Size) -> Size { @slices.count(slice => slice == :missing(at)) }

pub fn Column.run_index(self, at: Int) -> Size? { @runs.find_where(run => run.positions().has(at)) }
