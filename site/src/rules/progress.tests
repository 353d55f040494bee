import ./answers { logged_up_to }
import ./depth_log { log_of }
import ./drilling { drill }
import ./rocks { Ground }

// The generator's gaps are under 40 cm.
type GapLength = Int where 0 <= it <= 45

// The depth of each fracture, which is what a well is sited by.
fn depths(hole: Hole) -> List<Int> { log_of(hole).fractures.map(it => it.depth) }

test "if the check passes a gap's length, no fracture is over 3 cm from its depth" (
  ground: Ground,
  seed: Int,
  length: GapLength,
) {
  core = drill(ground, 2, seed)
  truth = logged_up_to(core, core.rocks.size)
  expect mistakes_in(truth).is_empty()
  for at in core.gaps {
    var hole = copy truth
    hole.mark_loss(at, :measured(length))
    if mistakes_in(hole).is_empty() {
      found = depths(hole)
      for i, depth in depths(truth) { expect (found[i] - depth).abs() <= 3 }
    }

    // Nor is a right length called wrong, with or without a sliver that the bit ground away.
    lost = Column(truth).missing_at(at)
    for right in [lost, lost - 3] {
      hole.mark_loss(at, :measured(right))
      expect mistakes_in(hole).is_empty()
    }
  }
}
