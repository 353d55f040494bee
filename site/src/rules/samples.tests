// A core that's small enough to work out by hand.
//
//   row 1: [10.00] 7 ━ 40 ━ 46 ━ 52 ━ 60 ━ 100
//   row 2: 100 ━ 105 ━ 130, a gap, 135 ━ 162 [11.80] 169 ━ 175 ━ 198
//   row 3: 200 ━ 240 ━ 271 [12.90]
//
// The first run is 180 cm long and has 150 cm of rock. The second is 110 cm long and has 100.
import ./answers { logged_up_to }
import ./core { Block, Break, Cause, Core }
import ./drilling { drill }
import ./hole { Hole }
import ./lengths { Span, max_depth }
import ./rocks { Rock }

pub fn small_core() -> Core {
  var rocks: List<Rock?> = List.filled(278, none)
  for (from, to) in [(7, 130), (135, 162)] { rocks[from..to].fill(Rock.granite) }
  for (from, to) in [(169, 198), (200, 271)] { rocks[from..to].fill(Rock.gneiss) }

  causes: List<(Size, Cause)> = [
    (7, :run_end), (40, :natural), (46, :stained), (52, :drilling), (60, :stained),
    (100, :row_end), (105, :drilling), (135, :natural), (169, :run_end), (175, :natural),
    (200, :row_end), (240, :drilling),
  ]

  Core {
    rocks,
    breaks: causes.map(((at, cause)) => Break { at, cause }),
    blocks: [
      Block { at: 0, depth: 1000 },
      Block { at: 162, depth: 1180 },
      Block { at: 271, depth: 1290 },
    ],
    gaps: [135],
  }
}

// The small core with its three blocks marked, and nothing else.
pub fn small_hole() -> Hole {
  var hole = Hole(small_core())
  for block in small_core().blocks { hole.mark_block(block) }
  hole
}

// The small core with everything marked as it really is.
pub fn logged_hole() -> Hole {
  var hole = small_hole()
  hole.name_rock(Span { from: 0, to: 162 }, Rock.granite)
  hole.name_rock(Span { from: 162, to: 278 }, Rock.gneiss)
  for found in small_core().breaks { hole.mark_break(found.at, found.cause) }
  hole.mark_loss(135, :share)
  hole
}

// Six trays that are stretched down to 300 m, with every break natural, and a loss at every
// `step`th.
pub fn stretched_hole(step: Size) -> Hole {
  core = drill(:basement, 6, 22)
  var hole = Hole(core)
  for i, block in core.blocks {
    hole.mark_block(Block { at: block.at, depth: max_depth * i / (core.blocks.size - 1) })
  }

  for i, found in core.breaks {
    hole.mark_break(found.at, :natural)
    if i % step == 0 { hole.mark_loss(found.at, :share) }
  }

  hole
}

// The page's example, logged to its last block without a mistake. Its zones are 32.13–32.66,
// 39.98–40.27 and 36.81–37.16 m, and it has lost the core at 31.90–32.13 m.
pub fn finished_example() -> Hole {
  core = drill(:basement, 3, 22)
  logged_up_to(core, core.rocks.size)
}
