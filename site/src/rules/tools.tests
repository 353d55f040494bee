import json
import ./drilling { drill }
import ./rocks { Ground }
import ./samples { logged_hole, small_core }

fn drag(tool: Tool, start: Size, end: Size) -> Target {
  target_of(logged_hole(), tool, Sweep { start, end })
}

fn click(tool: Tool, at: Size) -> Target { drag(tool, at, at) }

test "a click names a whole piece, and a drag names what it covers, in either direction" {
  expect drag(:rock(:shale), 20, 21).rock == Span { from: 7, to: 40 }
  expect drag(:rock(:shale), 120, 20).rock == Span { from: 20, to: 121 }
  expect drag(:rock(:shale), 162, 168) == Target {}
}

test "a drag takes in the last 2 cm of a piece, but no more" {
  expect drag(:rock(:shale), 9, 37).rock == Span { from: 7, to: 40 }
  expect drag(:rock(:shale), 10, 36).rock == Span { from: 10, to: 37 }
}

test "a click finds the nearest break, if there's one in reach" {
  expect [35, 36, 42, 43, 130].map(at => click(:cause(:natural), at).breaks.first() else 0)
    == [0, 40, 40, 46, 135]
}

test "a drag over many breaks passes over the ends of rows and runs" {
  expect drag(:cause(:natural), 90, 210).breaks == [105, 135, 175]
}

test "the eraser takes one mark at a click, and all of them at a drag" {
  expect click(:eraser, 165) == Target { blocks: [162] }
  expect click(:eraser, 135) == Target { losses: [135] }
  expect click(:eraser, 41) == Target { breaks: [40] }
  expect click(:eraser, 20) == Target { rock: Span { from: 7, to: 40 } }

  var hole = logged_hole()
  apply(edit hole, :eraser, drag(:eraser, 0, 499))
  expect hole == Hole(small_core())
}

// This goes by where the rock lies, and not by the length that the tools take a gap to have.
test "a click finds a break from either face, and so does any drag that goes in between them" (
  ground: Ground,
  seed: Int,
) {
  hole = Hole(drill(ground, 2, seed))
  for found in hole.core.breaks.filter(it => hole.core.needs_judging(it.at)) {
    upper_face = hole.core.rocks[..found.at].find_last_where(it => it is not none)
      else panic("rock comes before a break that can be judged")
    for at in upper_face..=found.at {
      expect target_of(hole, :cause(:natural), Sweep { start: at, end: at }).breaks == [found.at]

      from_above = target_of(hole, :cause(:natural), Sweep { start: upper_face - 2, end: at })
      from_below = target_of(hole, :cause(:natural), Sweep { start: found.at + 2, end: at })
      expect from_above.breaks.has(found.at) == (at > upper_face)
      expect from_below.breaks.has(found.at)
    }
  }
}

// The pointer can go anywhere in a tray, even past the end of its core.
type Position = Int where 0 <= it < 500

// Reading tests every claim of Hole, and a hole that it refused would be someone's lost work.
test "whatever the tools do to a hole, it's read back as it was saved" (
  ground: Ground,
  seed: Int,
  strokes: [(Tool, Position, Position); 20],
) {
  core = drill(ground, 1, seed)
  var hole = Hole(core)
  for block in core.blocks { hole.mark_block(block) }
  for (tool, start, end) in strokes {
    target = target_of(hole, tool, Sweep { start, end })
    apply(edit hole, tool, target)
  }

  expect json.try_decode<Hole>(json.encode(hole)) == hole
}
