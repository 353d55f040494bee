import ./core { Block, Cause, Core }
import ./lengths { Span }
import ./quality { grade_of }
import ./samples { logged_hole, small_core, small_hole }

test "the figures of the small hole" {
  [first, second] = log_of(logged_hole()).runs else panic("it has two runs")

  // The first run's sticks are 33, 6, 14, 70 and 27 cm long.
  expect (first.recovery(), first.sound, first.rqd(), first.fractures) == (83, 144, 80, 4)
  expect first.fractures_per_meter()?.to_fixed(2) == "2.67"

  // The second begins with a piece of 6 cm, which the drill snapped off the 27 above it.
  expect (second.recovery(), second.sound, second.rqd(), second.fractures) == (90, 100, 90, 1)
}

test "a loss ends a stick" {
  var hole = logged_hole()
  hole.unmark_loss(135)
  expect log_of(hole).runs.map(run => run.sound) == [144, 94]
}

test "a stick of exactly 10 cm is sound, and one of 9 isn't" {
  sticks = [Span { from: 1000, to: 1010 }, Span { from: 1010, to: 1019 }]
  expect figures_of(Column(small_hole()).runs[0], sticks, []).sound == 10
}

test "each grade begins at its own percentage" {
  expect [24, 25, 49, 50, 74, 75, 89, 90].map(grade_of)
    == [:very_poor, :poor, :poor, :fair, :fair, :good, :good, :excellent]
}

test "a run with no core has no rate of fracturing" {
  blocks: List<Block> = [Block { at: 0, depth: 100 }, Block { at: 7, depth: 250 }]
  var hole = Hole(Core { rocks: List.filled(14, none), breaks: [], blocks, gaps: [] })
  for block in blocks { hole.mark_block(block) }
  run = log_of(hole).runs[0]
  expect run.lost == 150 and run.recovery() == 0 and run.fractures_per_meter() is none
}

test "a drill break changes nothing in the log" (causes: [Cause; 12]) {
  var hole = small_hole(), without = small_hole()
  for i, found in small_core().breaks {
    hole.mark_break(found.at, causes[i])
    if causes[i] is :natural | :stained and found.cause is not :row_end | :run_end {
      without.mark_break(found.at, causes[i])
    }
  }

  expect log_of(hole) == log_of(without)
}

// Several of these fit in the 30 cm that the first run has lost, and sometimes they ask for more.
type SmallLoss = Int where 0 <= it <= 12

// This lays the first run's pieces along a tape, one by one, as it would be done by hand.
test "depths and RQD agree with a tape measure" (is_natural: [Bool; 8], asked: [SmallLoss; 8]) {
  pieces: List<(Size, Int)> = [
    (7, 33), (40, 6), (46, 6), (52, 8), (60, 40), (100, 5), (105, 25), (135, 27),
  ]
  var hole = small_hole()
  hole.unmark_block(271)
  for i, (at, _) in pieces {
    hole.mark_break(at, if is_natural[i] { :natural } else { :drilling })
    hole.mark_loss(at, :measured(asked[i]))
  }

  log = log_of(hole)
  var depth = 1000, unplaced = 30, sticks: List<Int> = [0]
  for i, (at, length) in pieces {
    gap = min(unplaced, asked[i])
    expect log.column.depth_of(at) == depth + gap
    if gap > 0 or (is_natural[i] and at != 100) { sticks.push(0) }
    sticks[sticks.size - 1] += length
    depth += gap + length
    unplaced -= gap
  }

  expect log.runs[0].sound == sticks.filter(length => length >= 10).sum()
}
