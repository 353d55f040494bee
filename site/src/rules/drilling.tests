import ./answers { logged_up_to }
import ./depth_log { log_of }

test "a seed repeats its core, and another gives another" {
  expect drill(:basin, 2, 5) == drill(:basin, 2, 5) and drill(:basin, 2, 5) != drill(:basin, 2, 6)
}

test "a core fills its trays, and all of its rock is in pieces that stay in their rows" (
  ground: Ground,
  trays: TrayCount,
  seed: Int,
) {
  core = drill(ground, trays, seed)
  pieces = core.breaks.map(found => core.piece_at(found.at) else panic("a break has no rock"))
  expect core.tray_count() == trays
  expect pieces.sum(piece => piece.length()) == core.recovered(0, core.rocks.size)
  expect pieces.all(piece => piece.from / row_length == (piece.to - 1) / row_length)
  expect pieces.all(piece => piece.length() >= shortest_piece)
}

test "a core can be logged just as it is" (ground: Ground, trays: TrayCount, seed: Int) {
  core = drill(ground, trays, seed)
  log = log_of(logged_up_to(core, core.rocks.size))
  expect log.runs.sum(run => run.recovered) == core.recovered(0, core.rocks.size)
  expect log.fractures.size == core.breaks.count(found => found.cause is :natural | :stained)
  expect log.layers.all(layer => layer.fill != :unnamed)
  expect core.gaps.all(at => log.column.missing_at(at) >= 12)
}

// This goes by where the rock lies, and not by the causes that the generator wrote down.
test "a break can be judged unless it's the first in its row or its run" (
  ground: Ground,
  trays: TrayCount,
  seed: Int,
) {
  core = drill(ground, trays, seed)
  for found in core.breaks {
    block = core.blocks.last_where(it => it.at < found.at) else panic("a block comes first")
    start = max(block.at, found.at / 100 * 100)
    expect core.needs_judging(found.at) == core.rocks[start..found.at].any(it => it is not none)
  }
}
