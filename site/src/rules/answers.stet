// What's really in a generated core, for the worked example and for checking someone's marks.
import ./core { stretches }
import ./hole { Hole }
import ./lengths { Span }

// Marks everything in a span as it really is.
pub fn mark_truly(edit hole: Hole, span: Span) {
  core = copy hole.core
  for block in core.blocks.filter(it => span.has(it.at)) { hole.mark_block(block) }
  for found in core.breaks.filter(it => span.has(it.at)) { hole.mark_break(found.at, found.cause) }
  for at in core.gaps.filter(it => span.has(it)) { hole.mark_loss(at, :share) }
  for (stretch, rock) in stretches(core.rocks, span) { hole.name_rock(stretch, rock) }
}
