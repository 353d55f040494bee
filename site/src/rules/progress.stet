// What's left to log.
import ./core { Block, break_span, gap_before }
import ./drafts { is_final }
import ./hole { Hole }
import ./lengths { Span }

// Each list has places in the trays, from the top down.
pub data Chores { blocks: List<Span>, rock: List<Span>, breaks: List<Span>, gaps: List<Span> }

// The blocks that have no depth marked, or one that differs from what's written on them.
pub fn unsettled(hole: Hole) -> List<Block> {
  hole.core.blocks.filter(it => hole.blocks.get(it.at) != it.depth)
}

pub fn unplaced(hole: Hole) -> List<Size> { hole.core.gaps.filter(at => not hole.losses.has(at)) }

pub fn unjudged(hole: Hole) -> List<Size> {
  hole.core.breaks
    .map(it => it.at)
    .filter(at => hole.core.needs_judging(at) and not hole.breaks.has(at))
}

pub fn Chores.are_done(self) -> Bool {
  @blocks.is_empty() and @rock.is_empty() and @breaks.is_empty() and @gaps.is_empty()
}

pub fn chores_of(hole: Hole) -> Chores {
  // A draft always has something left to log.
  claim if result.are_done() { is_final(hole) }

  Chores {
    blocks: unsettled(hole).map(it => it.span()),
    rock: hole.core.stretches_where(at => hole.rocks[at] is none).map(((span, _)) => span),
    breaks: unjudged(hole).map(break_span),
    gaps: unplaced(hole).map(at => gap_before(at)),
  }
}
