import ./answers { logged_up_to }
import ./column { Column }
import ./depth_log { log_of }
import ./drilling { drill }
import ./rocks { Ground }

// The generator's gaps are under 40 cm.
type GapLength = Int where 0 <= it <= 45

// The depth of each fracture, which is what a well is sited by.
fn depths(hole: Hole) -> List<Int> { log_of(hole).fractures.map(it => it.depth) }

test "if the check passes a gap's length, no fracture is over 3 cm from its depth" (
  ground: Ground,
  seed: Int,
  length: GapLength,
) {
  core = drill(ground, 2, seed)
  truth = logged_up_to(core, core.rocks.size)
  expect mistakes_in(truth).is_empty()
  for at in core.gaps {
    var hole = copy truth
    hole.mark_loss(at, :measured(length))
    if mistakes_in(hole).is_empty() {
      found = depths(hole)
      for i, depth in depths(truth) { expect (found[i] - depth).abs() <= 3 }
    }

    // Nor is a right length called wrong, with or without a sliver that the bit ground away.
    lost = Column(truth).missing_at(at)
    for right in [lost, lost - 3] {
      hole.mark_loss(at, :measured(right))
      expect mistakes_in(hole).is_empty()
    }
  }
}

type Position = Int where 0 <= it < 500
type Slip = Int where 1 <= it <= 5
type Choice = Int where 0 <= it < 4

test "if the check passes a rock's name, that rock is really within 3 cm of its depth" (
  ground: Ground,
  seed: Int,
  from: Position,
  length: Slip,
  choice: Choice,
) {
  core = drill(ground, 1, seed)
  var hole = logged_up_to(core, core.rocks.size)
  true_layers = log_of(hole).layers
  hole.name_rock(Span { from, to: from + length }, ground.rocks[choice])
  if mistakes_in(hole).is_empty() {
    for layer in log_of(hole).layers {
      expect true_layers.any(it => {
        it.fill == layer.fill
          and it.depths.from - 3 <= layer.depths.from
          and layer.depths.to <= it.depths.to + 3
      })
    }
  }
}

test "a boundary can be 3 cm out either way, but no more" (ground: Ground, seed: Int, slip: Slip) {
  core = drill(ground, 1, seed)
  for at in 5..core.rocks.size - 5 {
    (above, below) = (core.rocks[at - 1], core.rocks[at])
    if above == below or core.recovered(at - 5, at + 5) < 10 { continue }
    for (from, rock) in [(at, above), (at - slip, below)] {
      var hole = logged_up_to(core, core.rocks.size)
      hole.name_rock(Span { from, to: from + slip }, rock)
      expect mistakes_in(hole).is_empty() == (slip <= 3)
    }
  }
}
