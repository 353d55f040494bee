import ./core { Block, Cause, Core }
import ./lengths { Span }
import ./quality { grade_of }
import ./samples { logged_hole, small_core, small_hole }

test "the figures of the small hole" {
  [first, second] = log_of(logged_hole()).runs else panic("it has two runs")

  // The first run's sticks are 33, 6, 14, 70 and 27 cm long.
  expect (first.recovery(), first.sound, first.rqd(), first.fractures) == (83, 144, 80, 4)
  expect first.fractures_per_meter()?.to_fixed(2) == "2.67"

  // The second begins with a piece of 6 cm, which the drill snapped off the 27 above it.
  expect (second.recovery(), second.sound, second.rqd(), second.fractures) == (90, 100, 90, 1)
}

test "a loss ends a stick" {
  var hole = logged_hole()
  hole.unmark_loss(135)
  expect log_of(hole).runs.map(run => run.sound) == [144, 94]
}

test "a stick of exactly 10 cm is sound, and one of 9 isn't" {
  sticks = [Span { from: 1000, to: 1010 }, Span { from: 1010, to: 1019 }]
  expect figures_of(Column(small_hole()).runs[0], sticks, []).sound == 10
}

test "each grade begins at its own percentage" {
  expect [24, 25, 49, 50, 74, 75, 89, 90].map(grade_of)
    == [:very_poor, :poor, :poor, :fair, :fair, :good, :good, :excellent]
}

test "a run with no core has no rate of fracturing" {
  var hole = Hole(Core { rocks: [], breaks: [], blocks: [], gaps: [] })
  hole.mark_block(Block { at: 0, depth: 100 })
  hole.mark_block(Block { at: 7, depth: 250 })
  run = log_of(hole).runs[0]
  expect run.lost == 150 and run.recovery() == 0 and run.fractures_per_meter() is none
}

test "a drill break changes nothing in the log" (causes: [Cause; 12]) {
  var hole = small_hole(), without = small_hole()
  for i, found in small_core().breaks {
    hole.mark_break(found.at, causes[i])
    if causes[i] is :natural | :stained and found.cause is not :row_end | :run_end {
      without.mark_break(found.at, causes[i])
    }
  }

  expect log_of(hole) == log_of(without)
}
