// What's left to log, and where the marks differ from what's really in the core.
import ./core { Block, Core, break_span, gap_before, stretches }
import ./hole { Hole }
import ./lengths { Span, meters }
import ./rocks { Rock }

// Each list has places in the trays, from the top down.
pub data Chores { blocks: List<Span>, rock: List<Span>, breaks: List<Span>, gaps: List<Span> }

// The stretches of core, each of one true rock, whose positions pass a test.
fn core_where(hole: Hole, is_wanted: fn(Size) -> Bool) -> List<(Span, Rock)> {
  wanted =
    List.filled_by(hole.rocks.size, at => if is_wanted(at) { hole.core.rocks[at] } else { none })
  stretches(wanted, Span { from: 0, to: wanted.size })
}

// The blocks that have no depth marked, or one that differs from what's written on them.
fn unsettled(hole: Hole) -> List<Block> {
  hole.core.blocks.filter(it => hole.blocks.get(it.at) != it.depth)
}

fn unplaced(hole: Hole) -> List<Size> { hole.core.gaps.filter(at => not hole.losses.has(at)) }

fn unjudged(hole: Hole) -> List<Size> {
  hole.core.breaks
    .map(it => it.at)
    .filter(at => hole.core.needs_judging(at) and not hole.breaks.has(at))
}

pub fn Chores.are_done(self) -> Bool {
  @blocks.is_empty() and @rock.is_empty() and @breaks.is_empty() and @gaps.is_empty()
}

// A log goes from its first marked block to its last, both included, and it takes two to make one.
spec fn is_in_log(hole: Hole, at: Int) -> Bool {
  any upper, _ in hole.blocks {
    any lower, _ in hole.blocks { upper < lower and upper <= at <= lower }
  }
}

// A log is final if each block in it has the depth that's written on it, each gap has a loss, and
// each break has been judged.
spec fn is_final(hole: Hole) -> Bool {
  core = hole.core
  core.blocks.all(it => not is_in_log(hole, it.at) or hole.blocks.get(it.at) == it.depth)
    and core.gaps.all(at => not is_in_log(hole, at) or hole.losses.has(at))
    and core.breaks.all(it => {
      not is_in_log(hole, it.at) or not core.needs_judging(it.at) or hole.breaks.has(it.at)
    })
}

pub fn chores_of(hole: Hole) -> Chores {
  // A draft always has something left to log.
  claim if result.are_done() { is_final(hole) }

  Chores {
    blocks: unsettled(hole).map(it => it.span()),
    rock: core_where(hole, at => hole.rocks[at] is none).map(((span, _)) => span),
    breaks: unjudged(hole).map(break_span),
    gaps: unplaced(hole).map(at => gap_before(at)),
  }
}

// The warning that a draft carries. Unnamed rock moves no depth or figure, so it doesn't make one.
pub fn caution(hole: Hole) -> Text? {
  claim (result is none) == is_final(hole)

  marked = hole.blocks.keys()
  (first, last) = (try marked.min(), try marked.max())
  if first == last { return none }
  extent = Span { from: first, to: last + 1 }
  prove every at: Int { extent.has(at) == is_in_log(hole, at) }
  blocks = unsettled(hole).filter(it => extent.has(it.at))
  gaps = unplaced(hole).filter(at => extent.has(at))
  breaks = unjudged(hole).filter(at => extent.has(at))
  prove blocks.is_empty() or hole.core.blocks.has(blocks[0])
  prove gaps.is_empty() or hole.core.gaps.has(gaps[0])
  prove breaks.is_empty() or hole.core.has_break(breaks[0])
  if blocks.is_empty() and gaps.is_empty() and breaks.is_empty() { return none }

  misread = blocks.count(it => hole.blocks.has(it.at))
  counts = [
    (misread, "misread block"),
    (blocks.size - misread, "skipped block"),
    (gaps.size, "unplaced gap"),
    (breaks.size, "unjudged break"),
  ]
  words = counts.filter(it => it.0 > 0).map(((count, kind)) => count.with_noun(kind, "{kind}s"))
  "Draft: {words.join(", ")}."
}

// The warnings that a well's design carries. Core outside the log could hold a better zone.
pub fn design_cautions(hole: Hole) -> List<Text> {
  spec blocks = hole.core.blocks
  spec is_covered = blocks.is_empty()
    or (hole.blocks.has(blocks[0].at) and hole.blocks.has(blocks[blocks.size - 1].at))
  claim result.size == Int(not is_final(hole)) + Int(not is_covered)

  var words = List<Text>()
  if caution(hole) is some(draft) { words.push(draft) }
  ends = [hole.core.blocks.first(), hole.core.blocks.last()]
  if ends.any(end => end is some(block) and not hole.blocks.has(block.at)) {
    words.push("Draft: the log doesn't cover the whole core.")
  }

  words
}

pub data Mistake { place: Span, advice: Text }

// Nobody can put the boundary between two rocks closer than this by eye.
const boundary_allowance = 3

// Whether each name in a place is that of a rock which really lies within that allowance of it.
fn is_nearly_right(hole: Hole, place: Span) -> Bool {
  every at in place.from..place.to {
    any near in at - boundary_allowance..at + boundary_allowance + 1 {
      hole.core.rocks.get(near) == hole.rocks.get(at)
    }
  }
}

// The bit can grind away this much at the end of a run, which is lost but isn't in its gap.
const loss_allowance = 3

// What was lost from the run that a position is in, by the drillers' own depths.
fn lost_around(core: Core, at: Size) -> Int? {
  upper = try core.blocks.last_where(it => it.at < at)
  lower = try core.blocks.first_where(it => it.at > at)
  lower.depth - upper.depth - core.recovered(upper.at, lower.at)
}

pub fn mistakes_in(hole: Hole) -> List<Mistake> {
  var mistakes = List<Mistake>()
  for block in hole.core.blocks {
    if hole.blocks.get(block.at) is some(depth) and depth != block.depth {
      mistakes.push(Mistake {
        place: block.span(),
        advice: "This block says {meters(block.depth)} m",
      })
    }
  }

  for (place, rock) in core_where(
    hole,
    at => hole.rocks[at] is some(named) and hole.core.rocks[at] != named,
  ) {
    if not is_nearly_right(hole, place) {
      mistakes.push(Mistake { place, advice: "This is {rock.name}" })
    }
  }

  for found in hole.core.breaks {
    if hole.breaks.get(found.at) is some(cause) and cause != found.cause {
      advice = "This is a {found.cause.label.lower_ascii()}"
      mistakes.push(Mistake { place: break_span(found.at), advice })
    }
  }

  for at in hole.losses.keys().filter(it => not hole.core.gaps.has(it)) {
    mistakes.push(Mistake { place: break_span(at), advice: "No core is missing here" })
  }

  // A generated run has no more than one gap.
  for at in hole.core.gaps {
    if hole.losses.get(at) is some(:measured(length))
        and lost_around(hole.core, at) is some(lost)
        and (length - lost).abs() > loss_allowance {
      advice = "About {lost} cm is missing here, not {length}"
      mistakes.push(Mistake { place: gap_before(at), advice })
    }
  }

  mistakes.sorted_by(mistake => mistake.place.from)
}
