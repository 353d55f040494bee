// What each tool does when it's clicked on the trays, or dragged along them.
import ./core { Break, Cause, Core, block_length, break_span, gap_before }
import ./hole { Hole }
import ./lengths { Span }
import ./rocks { Rock }

pub type Tool = block | rock(Rock) | cause(Cause) | loss | eraser

// The positions at which the pointer went down and came up, in either order.
pub data Sweep { start: Size, end: Size }

// A hand that slips by a centimeter still meant to click.
fn Sweep.is_click(self) -> Bool { (@end - @start).abs() <= 1 }

fn Sweep.span(self) -> Span { Span { from: min(@start, @end), to: max(@start, @end) + 1 } }

// What a sweep would touch. The page outlines this first, so that nothing is marked by surprise.
pub data Target {
  blocks: List<Size> = [],
  breaks: List<Size> = [],
  losses: List<Size> = [],
  rock: Span? = none,
}

// The places in the trays to outline.
pub fn Target.spans(self) -> List<Span> {
  var spans = @blocks.map(at => Span { from: at, to: at + block_length })
  for at in @breaks + @losses { spans.push(break_span(at)) }
  if @rock is some(span) { spans.push(span) }
  spans
}

// How far from a break or the end of a piece the pointer can be, in centimeters.
const break_reach = 3
const end_reach = 2

// The space between a break's two faces, which is empty unless the drillers left a gap there.
fn opening(core: Core, at: Size) -> Span {
  if core.gaps.has(at) { gap_before(at) } else { Span { from: at, to: at } }
}

// The centimeter on each side of an opening is at no distance from it.
fn distance(at: Int, space: Span) -> Int {
  if at < space.from { space.from - at - 1 } else { max(0, at - space.to) }
}

pub fn break_near(core: Core, at: Int) -> Break? {
  core.breaks
    .filter(it => distance(at, opening(core, it.at)) <= break_reach)
    .min_by(it => distance(at, opening(core, it.at)))
}

// A drag that stops just short of a piece's end takes that in too, so it leaves no sliver unnamed.
fn rock_under(core: Core, sweep: Sweep) -> Span? {
  if sweep.is_click() { return core.piece_at(sweep.start) }
  var span = sweep.span()
  if core.recovered(span.from, span.to) == 0 { return none }
  if core.piece_at(span.from) is some(first) and span.from - first.from <= end_reach {
    span.from = first.from
  }

  if core.piece_at(span.to - 1) is some(last) and last.to - span.to <= end_reach {
    span.to = last.to
  }

  span
}

fn breaks_under(core: Core, sweep: Sweep) -> List<Size> {
  if sweep.is_click() {
    found = break_near(core, sweep.start) else return []
    return [found.at]
  }

  span = sweep.span()
  core.breaks.map(it => it.at).filter(at => span.from <= at and opening(core, at).from < span.to)
}

fn blocks_under(core: Core, sweep: Sweep) -> List<Size> {
  core.blocks.filter(it => it.span().overlap(sweep.span()) > 0).map(it => it.at)
}

// A drag rubs out everything, but a click takes just the mark that's on top.
fn marks_under(hole: Hole, sweep: Sweep) -> Target {
  blocks = blocks_under(hole.core, sweep).filter(at => hole.blocks.has(at))
  losses = breaks_under(hole.core, sweep).filter(at => hole.losses.has(at))
  breaks = breaks_under(hole.core, sweep).filter(at => hole.breaks.has(at))
  rock = rock_under(hole.core, sweep)
  if not sweep.is_click() { return Target { blocks, breaks, losses, rock } }
  if not blocks.is_empty() { return Target { blocks } }
  if not losses.is_empty() { return Target { losses } }
  if not breaks.is_empty() { return Target { breaks } }
  Target { rock }
}

pub fn target_of(hole: Hole, tool: Tool, sweep: Sweep) -> Target {
  // Wherever the pointer goes, it finds only what a hole can have a mark on.
  claim every at in result.blocks { hole.core.has_block(at) }
  claim every at in result.breaks { hole.core.needs_judging(at) }
  claim every at in result.losses { hole.core.has_break(at) }

  // Blocks and losses are marked one at a time, where the pointer comes up.
  release = Sweep { start: sweep.end, end: sweep.end }
  core = hole.core
  match tool {
    :block => Target { blocks: blocks_under(core, release) }
    :rock(_) => Target { rock: rock_under(core, sweep) }
    :cause(_) => Target { breaks: breaks_under(core, sweep).filter(at => core.needs_judging(at)) }
    :loss => Target { losses: breaks_under(core, release) }
    :eraser => marks_under(hole, sweep)
  }
}

// The places that the arrow keys stop at. Every piece begins with a break, so those do for both.
pub fn stops(core: Core, tool: Tool) -> List<Size> {
  (blocks, breaks) = (core.blocks.map(it => it.at), core.breaks.map(it => it.at))
  match tool {
    :block => blocks
    :cause(_) => breaks.filter(at => core.needs_judging(at))
    :rock(_) | :loss => breaks
    :eraser => (blocks + breaks).sorted()
  }
}

// The block tool changes nothing by itself, since it has to ask for a depth.
pub fn apply(edit hole: Hole, tool: Tool, target: Target) {
  // A tool changes no mark but those in the target, which is what the page outlined.
  claim hole.core == old hole.core
  claim hole.water_level == old hole.water_level and hole.screen_on_hand == old hole.screen_on_hand
  claim hole.pump_depth == old hole.pump_depth
  claim every at: Size {
    hole.blocks.get(at)
      == if tool == :eraser and target.blocks.has(at) { none } else { (old hole).blocks.get(at) }
  }

  claim every at: Size {
    hole.breaks.get(at) == match tool {
      :cause(cause) if target.breaks.has(at) and hole.core.needs_judging(at) => some(cause)
      :eraser if target.breaks.has(at) => none
      else => (old hole).breaks.get(at)
    }
  }

  claim every at: Size {
    hole.losses.get(at) == match tool {
      :loss if target.losses.has(at) => some(:share)
      :eraser if target.losses.has(at) => none
      else => (old hole).losses.get(at)
    }
  }

  claim every at, name in hole.rocks {
    is_touched = target.rock is some(span) and span.has(at) and hole.core.has_rock(at)
    name == match tool {
      :rock(rock) if is_touched => some(rock)
      :eraser if is_touched => none
      else => (old hole).rocks[at]
    }
  }

  match tool {
    :block => {}
    :rock(rock) => if target.rock is some(span) { hole.name_rock(span, rock) }
    :cause(cause) => for at in target.breaks { hole.mark_break(at, cause) }
    :loss => for at in target.losses { hole.mark_loss(at, :share) }
    :eraser => {
      for at in target.blocks { hole.unmark_block(at) }
      for at in target.breaks { hole.unmark_break(at) }
      for at in target.losses { hole.unmark_loss(at) }
      if target.rock is some(span) { hole.name_rock(span, none) }
    }
  }
}
