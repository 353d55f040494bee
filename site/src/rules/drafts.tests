import ./answers { logged_up_to }
import ./core { Block, Core }
import ./depth_log { log_of }
import ./drilling { drill }
import ./progress { chores_of }
import ./rocks { Ground }
import ./samples { logged_hole, small_core }

// Each names a block, a gap or a break by counting round and round them.
type Lapse = misread(u8, i8) | skip(u8) | leave_gap(u8) | leave_break(u8)

fn logged_with(core: Core, lapses: [Lapse]) -> Hole {
  var hole = logged_up_to(core, core.rocks.size)
  (blocks, gaps, breaks) = (core.blocks, core.gaps, core.breaks)
  for lapse in lapses {
    match lapse {
      :misread(n, by_cm) => {
        block = blocks[n % blocks.size]

        // The page refuses a depth that clashes, and carries on.
        hole.mark_block(Block { at: block.at, depth: block.depth + by_cm }) catch _ {}
      }
      :skip(n) => hole.unmark_block(blocks[n % blocks.size].at)
      :leave_gap(n) => if not gaps.is_empty() { hole.unmark_loss(gaps[n % gaps.size]) }
      :leave_break(n) => hole.unmark_break(breaks[n % breaks.size].at)
    }
  }

  hole
}

test "whatever was left out or misread, a log with no warning has the true runs and fractures" (
  ground: Ground,
  seed: Int,
  lapses: [Lapse; 2],
) {
  core = drill(ground, 2, seed)
  hole = logged_with(core, lapses)
  (log, truth) = (log_of(hole), log_of(logged_with(core, [])))
  if not log_warnings(hole).is_empty() { return }
  expect log.column.runs.all(run => truth.column.runs.has(run))
  expect log.fractures == truth.fractures.filter(it => log.column.depths().has(it.depth))
}

test "the warning counts what a walk along the trays finds, from the first marked block to the last" (
  ground: Ground,
  seed: Int,
  lapses: List<Lapse>,
) {
  core = drill(ground, 2, seed)
  hole = logged_with(core, lapses)
  marked = hole.blocks.keys().sorted()
  if marked.size < 2 {
    expect log_warnings(hole).is_empty()
    return
  }

  var counts = [0; 4]
  for at in marked[0]..=marked[marked.size - 1] {
    if core.blocks.first_where(it => it.at == at) is some(block) {
      match hole.blocks.get(at) {
        some(depth) => counts[0] += Int(depth != block.depth)
        none => counts[1] += 1
      }
    }

    counts[2] += Int(core.gaps.has(at) and not hole.losses.has(at))
    counts[3] += Int(core.needs_judging(at) and not hole.breaks.has(at))
  }

  var parts = List<Text>()
  for i, kind in ["misread block", "skipped block", "unplaced gap", "unjudged break"] {
    if counts[i] == 1 { parts.push("1 {kind}") }
    if counts[i] > 1 { parts.push("{counts[i]} {kind}s") }
  }

  expected: List<Text> = if parts.is_empty() { [] } else { ["Draft: {parts.join(", ")}."] }
  expect log_warnings(hole).map(it => it.sentence()) == expected
}

test "unnamed rock makes no draft, and nor does a misread block that's the only one marked" {
  var hole = logged_hole()
  hole.name_rock(Span { from: 0, to: 278 }, none)
  expect log_warnings(hole).is_empty()

  hole = Hole(small_core())
  hole.mark_block(Block { at: 162, depth: 118 })
  expect log_warnings(hole).is_empty()

  // It's still to do, in its place among the unmarked ones.
  expect chores_of(hole).blocks.map(it => it.from) == [0, 162, 271]
}
