// Drilling runs, which turn positions in the trays into depths.
import ./core { Block, Core }
import ./hole { Hole, Loss }
import ./lengths { Span }
import ./losses { asked_at, asked_lengths }
import ./rocks { Rock }

// What was found in one centimeter of the hole. It's the core at a position in the trays, or a loss
// that was marked at one, or a loss that nobody has placed.
pub type Slice = core(Size) | missing(Size) | unplaced

pub fn Slice.is_core(self) -> Bool { self is :core(_) }

pub fn Slice.core_position(self) -> Size? {
  if self is :core(at) { at } else { none }
}

// What was drilled between two blocks, with a slice for each centimeter from the top down.
pub type Run {
  pub readonly upper: Block,
  pub readonly lower: Block,
  pub readonly slices: List<Slice>,
}
  claim @slices.size == @lower.depth - @upper.depth > 0

pub fn Run.depths(self) -> Span { Span { from: @upper.depth, to: @lower.depth } }

pub fn Run.positions(self) -> Span { Span { from: @upper.at, to: @lower.at } }

pub fn Run.recovered(self) -> Size { @slices.count(slice => slice.is_core()) }

pub fn Run.lost(self) -> Size {
  claim @recovered() + result == @lower.depth - @upper.depth

  @slices.count(slice => not slice.is_core())
}

// The most that can be missing at a position, given what's been measured elsewhere in its run.
pub fn Run.room_for_loss(self, hole: Hole, at: Size) -> Size {
  var room = @lost()
  for other, loss in hole.losses {
    if other != at and @positions().has(other) and loss is :measured(length) {
      room -= min(room, length)
    }
  }

  room
}

pub spec fn core_in(slices: [Slice]) -> [Size] { slices.filter_map(slice => slice.core_position()) }

pub spec fn rock_between(core: Core, from: Size, to: Size) -> [Int] {
  range_list(from, to).filter(at => core.has_rock(at))
}

spec fn copies(slice: Slice, count: Int) -> [Slice] { range_list(0, count).map(_ => slice) }

// A run's slices as far as a position, and how much of its lost core is still to be placed there.
spec fn hung_up_to(
  rocks: [Rock?],
  losses: Map<Size, Loss>,
  positions: Span,
  lost: Int,
  end: Size,
) -> ([Slice], Int) {
  if end <= max(0, positions.from) { return ([], lost) }
  at: Size = end - 1
  (above, left) = hung_up_to(rocks, losses, positions, lost, at)
  if rocks.get(at) is not some(some(_)) { return (above, left) }
  missing = min(left, asked_at(losses, positions, lost, at))
  (above + copies(:missing(at), missing) + [Slice.core(at)], left - missing)
}

// All of a run's slices. This isn't given the breaks, so no break can move a depth.
spec fn laid_out(
  rocks: [Rock?],
  losses: Map<Size, Loss>,
  from: Size,
  to: Size,
  lost: Int,
) -> [Slice] {
  opaque

  (slices, left) = hung_up_to(rocks, losses, Span { from, to }, lost, to)
  slices + copies(:unplaced, left)
}

// Hangs the core from the upper block, and opens it up at each loss. A loss gets no more than the
// run has left to give, and whatever no loss asks for is taken to be at the bottom.
fn lay_out(hole: Hole, from: Size, to: Size, lost: Size) -> List<Slice> {
  claim result.size == hole.core.recovered(from, to) + lost
  claim result.count(slice => slice.is_core()) == hole.core.recovered(from, to)

  // Each centimeter of rock gets just one depth, in the order that it lies in the trays.
  claim core_in(result) == rock_between(hole.core, from, to)
  claim result == laid_out(hole.core.rocks, hole.losses, from, to, lost)

  asked = asked_lengths(hole.losses, Span { from, to }, lost)
  var slices = List<Slice>(), unplaced = lost
  for at in from..to {
    spec hung = hung_up_to(hole.core.rocks, hole.losses, Span { from, to }, lost, at)

    invariant slices == hung.0 and unplaced == hung.1
    invariant core_in(slices) == rock_between(hole.core, from, at)

    // The prover can find these two by itself, but only after a long search.
    invariant slices.count(slice => slice.is_core()) == hole.core.recovered(from, at)
    invariant slices.size + unplaced == hole.core.recovered(from, at) + lost

    if not hole.core.has_rock(at) { continue }
    missing = min(unplaced, asked.get(at) else 0)
    slices.grow_by(missing, :missing(at))
    unplaced -= missing
    slices.push(:core(at))
  }

  slices.grow_by(unplaced, :unplaced)
  slices
}

fn run_between(hole: Hole, from: Size, to: Size) -> Run {
  require from < to and hole.blocks.has(from) and hole.blocks.has(to)
  claim result.upper.at == from and result.lower.at == to and is_true_to(hole, result)

  upper = Block { at: from, depth: hole.blocks[from] }
  lower = Block { at: to, depth: hole.blocks[to] }
  lost = lower.depth - upper.depth - hole.core.recovered(from, to)
  Run { upper, lower, slices: lay_out(hole, from, to, lost) }
}

// A run has the depths that were marked on its blocks, and all of the rock that lies between them.
// Its lost core is where the losses were marked.
pub spec fn is_true_to(hole: Hole, run: Run) -> Bool {
  (from, to) = (run.upper.at, run.lower.at)
  hole.blocks.get(from) == run.upper.depth
    and hole.blocks.get(to) == run.lower.depth
    and run.recovered() == hole.core.recovered(from, to)
    and core_in(run.slices) == rock_between(hole.core, from, to)
    and run.slices == laid_out(
      hole.core.rocks,
      hole.losses,
      from,
      to,
      run.slices.size - hole.core.recovered(from, to),
    )
}

// There's a run from each marked block to the next.
pub spec fn are_runs_of(hole: Hole, runs: [Run]) -> Bool {
  marked = hole.blocks.keys().sorted()
  runs.size == max(0, marked.size - 1)
    and every i, run in runs { run.upper.at == marked[i] and run.lower.at == marked[i + 1] }
    and every run in runs { is_true_to(hole, run) }
}

pub fn runs_of(hole: Hole) -> List<Run> {
  claim are_runs_of(hole, result)

  places = hole.blocks.keys().sorted()
  List.filled_by(max(0, places.size - 1), i => run_between(hole, places[i], places[i + 1]))
}
