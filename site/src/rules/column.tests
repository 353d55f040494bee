import ./core { Block }
import ./samples { small_core, small_hole }

fn depths(hole: Hole, positions: [Size]) -> List<Int> {
  column = Column(hole)
  positions.map(at => column.depth_of(at) else -1)
}

test "core hangs from the block above it, and what's lost is at the bottom of the run" {
  expect depths(small_hole(), [7, 100, 129, 135, 161]) == [1000, 1093, 1122, 1123, 1149]
  expect depths(small_hole(), [169, 197, 200, 270]) == [1180, 1208, 1209, 1279]
  expect Column(small_hole()).runs.map(run => (run.recovered(), run.lost()))
    == [(150, 30), (100, 10)]
}

test "core has no depth until there's a block on each side of it" {
  expect Column(Hole(small_core())).slices.is_empty()
  var hole = small_hole()
  hole.unmark_block(0)
  expect depths(hole, [7, 161, 169]) == [-1, -1, 1180]
}

test "a column goes from its first marked block to its last, whichever was marked first" {
  var hole = Hole(small_core())
  hole.mark_block(Block { at: 271, depth: 1290 })
  expect Column(hole).slices.is_empty()
  hole.mark_block(Block { at: 162, depth: 1180 })
  expect Column(hole).depths() == Span { from: 1180, to: 1290 }
  hole.mark_block(Block { at: 0, depth: 0 })
  expect Column(hole).depths() == Span { from: 0, to: 1290 }
}

test "without the block between them, two runs are one" {
  var hole = small_hole()
  hole.unmark_block(162)
  expect Column(hole).runs.map(run => (run.recovered(), run.lost())) == [(250, 40)]
}

test "a loss pushes down the core below it, in its own run" {
  var hole = small_hole()
  hole.mark_loss(135, :share)
  expect depths(hole, [129, 135, 161, 169]) == [1122, 1153, 1179, 1180]
}

test "losses share what hasn't been measured, to the centimeter" {
  var hole = small_hole()
  for at in [135, 40] { hole.mark_loss(at, :share) }
  hole.mark_loss(60, :measured(9))
  expect [40, 60, 135].map(at => Column(hole).missing_at(at)) == [11, 9, 10]
}

test "a loss shrinks if a corrected block leaves less room for it" {
  var hole = small_hole()
  hole.mark_loss(135, :measured(30))
  hole.mark_block(Block { at: 162, depth: 1162 })
  expect Column(hole).missing_at(135) == 12
}

test "only what's measured elsewhere in its own run leaves a loss less room" {
  var hole = small_hole()
  for (at, length) in [(40, 4), (135, 9), (175, 7)] { hole.mark_loss(at, :measured(length)) }
  hole.mark_loss(60, :share)
  expect Column(hole).runs[0].room_for_loss(hole, 135) == 26
}

test "a depth leads back to the nearest core" {
  column = Column(small_hole())
  expect [0, 1093, 1160, 1285].map(depth => column.position_near(depth) else 0)
    == [7, 100, 169, 270]
}
