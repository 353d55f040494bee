// A hole's core, the marks that the technician has made on it, and what she has given for its well.
// Only the functions here can change them.
import json { Json }
import ./core { Block, Cause, Core, block_length }
import ./lengths { Depth, Span }
import ./rocks { Rock }

// How much core is missing at a place. The places in a run that take a `share` divide between them
// whatever the run lost that hasn't been measured.
pub type Loss = share | measured(Depth)

// Screen comes in lengths of 1 m, and this counts them.
pub type ScreenOnHand = Int where 1 <= it <= 99

// Why a block can't have a depth. `core` is the length of rock between it and the `other` block.
pub data Clash { other: Block, core: Size }

// Each mark is kept under its position in the trays, and never under a depth, so correcting a block
// moves everything that depends on it. A loss lies just above the break whose position it has.
pub type Hole {
  pub readonly core: Core,
  pub readonly blocks: Map<Size, Depth>,
  pub readonly rocks: List<Rock?>,
  pub readonly breaks: Map<Size, Cause>,
  pub readonly losses: Map<Size, Loss>,
  pub readonly water_level: Depth? = none,
  // With none, there's no limit.
  pub readonly screen_on_hand: ScreenOnHand? = none,
  // Where she'd like the pump. It's kept even while the design can't put it there.
  pub readonly pump_depth: Depth? = none,
} where rocks.size == core.rocks.size
  claim @core.is_well_laid()
  // Each mark is on a thing of its own kind, and so lies within the core.
  claim every at, _ in @blocks { @core.has_block(at) }
  claim every at, name in @rocks { name is none or @core.has_rock(at) }
  claim every at, _ in @breaks { @core.needs_judging(at) }
  claim every at, _ in @losses { @core.has_break(at) }
  // allow(slow-guard): A hole has no more than a couple of dozen blocks.
  claim every upper, top in @blocks {
    every lower, bottom in @blocks {
      if upper < lower {
        top < bottom and @core.recovered(upper, lower) <= bottom - top
      }
    }
  }

// Reading a saved hole tests the claims above, in order. The last counts its way from block to
// block, so it has to come after those that keep the blocks within the core.
pub Hole is Json

pub proof fn marks_lie_within_the_core(hole: Hole) {
  claim every at, _ in hole.blocks { at + block_length <= hole.core.rocks.size }
  claim every at, _ in hole.breaks { hole.core.rocks.get(at) is some(some(_)) }
  claim every at, _ in hole.losses { hole.core.rocks.get(at) is some(some(_)) }
}

pub proof fn ends_are_never_marked(hole: Hole) {
  claim every found in hole.core.breaks {
    if found.cause is :row_end | :run_end { not hole.breaks.has(found.at) }
  }
}

pub fn Hole.new(take core: Core) -> Hole {
  require core.is_well_laid()
  claim result.core == old core and every name in result.rocks { name is none }
  claim result.blocks.is_empty() and result.breaks.is_empty() and result.losses.is_empty()
  claim result.water_level is none and result.screen_on_hand is none and result.pump_depth is none

  rocks: List<Rock?> = List.filled(core.rocks.size, none)
  Hole { core, blocks: Map(), rocks, breaks: Map(), losses: Map() }
}

// Whether the hole gets deep enough between two blocks to hold the rock that lies between them.
fn leaves_room(core: Core, a: Block, b: Block) -> Bool {
  if a.at == b.at { return true }
  (upper, lower) = if a.at < b.at { (a, b) } else { (b, a) }
  lower.depth - upper.depth >= max(1, core.recovered(upper.at, lower.at))
}

// Marks a block, or corrects the depth of one that's marked.
pub fn Hole.mark_block(edit self, block: Block) {
  require @core.has_block(block.at)
  claim succeeds == every at, depth in old @blocks {
    if at < block.at {
      depth < block.depth and depth + @core.recovered(at, block.at) <= block.depth
    } else if block.at < at {
      block.depth < depth and block.depth + @core.recovered(block.at, at) <= depth
    }
  }

  claim if fails { identical(self, old self) } else { @blocks.get(block.at) == block.depth }
  claim every at: Size { at == block.at or @blocks.get(at) == (old @blocks).get(at) }
  claim identical(self, Hole { ..old self, blocks: @blocks })

  in_the_way = @blocks.filter((at, depth) => not leaves_room(@core, Block { at, depth }, block))
  if in_the_way.keys().min_by(at => (at - block.at).abs()) is some(nearest) {
    fail Clash {
      other: Block { at: nearest, depth: @blocks[nearest] },
      core: @core.recovered(min(nearest, block.at), max(nearest, block.at)),
    }
  }

  @blocks[block.at] = block.depth
}

// Names the rock in a span, in place of any name that it had. None takes the name away.
pub fn Hole.name_rock(edit self, span: Span, rock: Rock?) {
  claim identical(self, Hole { ..old self, rocks: @rocks })
  claim every at in 0..@rocks.size {
    @rocks[at] == if span.has(at) and @core.has_rock(at) { rock } else { (old @rocks)[at] }
  }

  @rocks = List.filled_by(@rocks.size, at => {
    if span.has(at) and @core.has_rock(at) { rock } else { @rocks[at] }
  })
}

// Says what caused a break. It does nothing where there's no break to judge.
pub fn Hole.mark_break(edit self, at: Size, cause: Cause) {
  claim if @core.needs_judging(at) { @breaks.get(at) == cause } else { identical(self, old self) }
  claim every other: Size {
    other == at or @breaks.get(other) == (old @breaks).get(other)
  }

  claim identical(self, Hole { ..old self, breaks: @breaks })

  if @core.needs_judging(at) { @breaks[at] = cause }
}

pub fn Hole.mark_loss(edit self, at: Size, loss: Loss) {
  require @core.has_break(at)
  claim @losses.get(at) == loss
  claim every other: Size {
    other == at or @losses.get(other) == (old @losses).get(other)
  }

  claim identical(self, Hole { ..old self, losses: @losses })

  @losses[at] = loss
}

pub fn Hole.unmark_block(edit self, at: Size) {
  claim not @blocks.has(at)
  claim every other: Size {
    other == at or @blocks.get(other) == (old @blocks).get(other)
  }

  claim identical(self, Hole { ..old self, blocks: @blocks })

  @blocks.retain((other, _) => other != at)
}

pub fn Hole.unmark_break(edit self, at: Size) {
  claim not @breaks.has(at)
  claim every other: Size {
    other == at or @breaks.get(other) == (old @breaks).get(other)
  }

  claim identical(self, Hole { ..old self, breaks: @breaks })

  @breaks.retain((other, _) => other != at)
}

pub fn Hole.unmark_loss(edit self, at: Size) {
  claim not @losses.has(at)
  claim every other: Size {
    other == at or @losses.get(other) == (old @losses).get(other)
  }

  claim identical(self, Hole { ..old self, losses: @losses })

  @losses.retain((other, _) => other != at)
}

pub fn Hole.set_water_level(edit self, level: Depth?) {
  claim identical(self, Hole { ..old self, water_level: level })

  @water_level = level
}

pub fn Hole.set_screen_on_hand(edit self, lengths: ScreenOnHand?) {
  claim identical(self, Hole { ..old self, screen_on_hand: lengths })

  @screen_on_hand = lengths
}

pub fn Hole.set_pump_depth(edit self, depth: Depth?) {
  claim identical(self, Hole { ..old self, pump_depth: depth })

  @pump_depth = depth
}

pub spec fn are_alike_but_for_pump_depth(a: Hole, b: Hole) -> Bool {
  identical(b, Hole { ..a, pump_depth: b.pump_depth })
}

// Whether the break at a position counts as a fracture.
pub fn Hole.is_fractured(self, at: Size) -> Bool { @breaks.get(at) is some(:natural | :stained) }
