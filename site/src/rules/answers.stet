// What's really in a generated core.
import ./core { Core, stretches }
import ./hole { Hole }
import ./lengths { Span }

// A hole in which everything before the position `end` is marked as it really is.
pub fn logged_up_to(core: Core, end: Size) -> Hole {
  var hole = Hole(core)
  for block in core.blocks.filter(it => it.at < end) {
    hole.mark_block(block) catch _ { panic("the drillers' own depths clash") }
  }

  for found in core.breaks.filter(it => it.at < end) { hole.mark_break(found.at, found.cause) }
  for at in core.gaps.filter(it => it < end) { hole.mark_loss(at, :share) }
  for (span, rock) in stretches(core.rocks, Span { from: 0, to: end }) {
    hole.name_rock(span, rock)
  }

  hole
}
