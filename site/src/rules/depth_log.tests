import ./answers { logged_up_to }
import ./core { Block, Break, Cause, Core }
import ./lengths { Span }
import ./quality { grade_of }
import ./rocks { Rock }
import ./samples { logged_hole, small_core, small_hole }

test "the figures of the small hole" {
  [first, second] = log_of(logged_hole()).runs else panic("it has two runs")

  // The first run's sticks are 33, 6, 14, 70 and 27 cm long.
  expect (first.recovery(), first.sound, first.rqd(), first.fractures) == (83, 144, 80, 4)
  expect first.fractures_per_meter()?.to_fixed(2) == "2.67"

  // The second begins with a piece of 6 cm, which the drill snapped off the 27 above it.
  expect (second.recovery(), second.sound, second.rqd(), second.fractures) == (90, 100, 90, 1)
}

test "a loss ends a stick" {
  var hole = logged_hole()
  hole.unmark_loss(135)
  expect log_of(hole).runs.map(run => run.sound) == [144, 94]
}

test "a stick of exactly 10 cm is sound, and one of 9 isn't" {
  sticks = [Span { from: 1000, to: 1010 }, Span { from: 1010, to: 1019 }]
  expect figures_of(Column(small_hole()).runs[0], sticks, []).sound == 10
}

test "each grade begins at its own percentage" {
  expect [24, 25, 49, 50, 74, 75, 89, 90].map(grade_of)
    == [:very_poor, :poor, :poor, :fair, :fair, :good, :good, :excellent]
}

test "a run with no core has no rate of fracturing" {
  blocks: List<Block> = [Block { at: 0, depth: 100 }, Block { at: 7, depth: 250 }]
  var hole = Hole(Core { rocks: List.filled(14, none), breaks: [], blocks, gaps: [] })
  for block in blocks { hole.mark_block(block) }
  run = log_of(hole).runs[0]
  expect run.lost == 150 and run.recovery() == 0 and run.fractures_per_meter() is none
}

test "a drill break changes nothing in the log" (causes: [Cause; 12]) {
  var hole = small_hole(), without = small_hole()
  for i, found in small_core().breaks {
    hole.mark_break(found.at, causes[i])
    if causes[i] is :natural | :stained and found.cause is not :row_end | :run_end {
      without.mark_break(found.at, causes[i])
    }
  }

  expect log_of(hole) == log_of(without)
}

// Several of these fit in the 30 cm that the first run has lost, and sometimes they ask for more.
type SmallLoss = Int where 0 <= it <= 12

// This lays the first run's pieces along a tape, one by one, as it would be done by hand.
test "depths and RQD agree with a tape measure" (is_natural: [Bool; 8], asked: [SmallLoss; 8]) {
  pieces: List<(Size, Int)> = [
    (7, 33), (40, 6), (46, 6), (52, 8), (60, 40), (100, 5), (105, 25), (135, 27),
  ]
  var hole = small_hole()
  hole.unmark_block(271)
  for i, (at, _) in pieces {
    hole.mark_break(at, if is_natural[i] { :natural } else { :drilling })
    hole.mark_loss(at, :measured(asked[i]))
  }

  log = log_of(hole)
  var depth = 1000, unplaced = 30, sticks: List<Int> = [0]
  for i, (at, length) in pieces {
    gap = min(unplaced, asked[i])
    expect log.column.depth_of(at) == depth + gap
    if gap > 0 or (is_natural[i] and at != 100) { sticks.push(0) }
    sticks[sticks.size - 1] += length
    depth += gap + length
    unplaced -= gap
  }

  expect log.runs[0].sound == sticks.filter(length => length >= 10).sum()
}

// These lengths fall on both sides of the 10 cm of RQD and the 15 cm of a zone.
type StickLength = Int where 1 <= it <= 24
type Offset = Int where 0 <= it <= 92

// A stick as it was in the ground, under a fracture. The drill breaks it after every `cut` cm.
data Stick { length: StickLength, cut: StickLength, is_stained: Bool }

// Lays one run from 10 m down, with its first block at `offset`, and breaks it to fit the rows.
fn laid(sticks: [Stick], offset: Offset) -> Core {
  var rocks: List<Rock?> = List.filled(offset + 7, none), breaks = List<Break>()
  for stick in sticks {
    // A fracture that began a row couldn't be told from the crew's own break.
    if rocks.size % 100 == 0 { rocks.push(none) }
    breaks.push(Break { at: rocks.size, cause: if stick.is_stained { :stained } else { :natural } })
    rocks.push(Rock.shale)
    for along in 1..stick.length {
      at = rocks.size
      if at % 100 == 0 {
        breaks.push(Break { at, cause: :row_end })
      } else if along % stick.cut == 0 {
        breaks.push(Break { at, cause: :drilling })
      }

      rocks.push(Rock.shale)
    }
  }

  lower = Block { at: rocks.size, depth: 1000 + sticks.sum(it => it.length) }
  rocks.grow_by(7, none)
  Core { rocks, breaks, blocks: [Block { at: offset, depth: 1000 }, lower], gaps: [] }
}

test "RQD and the zones are those of the ground, wherever the drill and the rows broke the core" (
  sticks: [Stick; 30],
  offset: Offset,
) {
  // Each zone is its fractures, its stains, its top and its bottom.
  var zones = List<(Int, Int, Int, Int)>(), depth = 1000
  for i, stick in sticks {
    if i == 0 or sticks[i - 1].length > 15 { zones.push((0, 0, depth, depth)) }
    (count, stains, top, _) = zones[zones.size - 1]
    zones[zones.size - 1] = (count + 1, stains + Int(stick.is_stained), top, depth)
    depth += stick.length
  }

  core = laid(sticks, offset)
  log = log_of(logged_up_to(core, core.rocks.size))
  expect log.runs[0].fractures == 30
  expect log.runs[0].sound == sticks.filter(it => it.length >= 10).sum(it => it.length)
  expect log.zones.map(it => (Int(it.fractures), Int(it.stained), it.depths.from, it.depths.to))
    == zones.filter(it => it.0 >= 3).sorted_by(it => (-it.0, -it.1, it.2))
}
