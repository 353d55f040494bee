// Check my marks, which finds where the marks differ from what's really in the core.
import ./core { Core, break_span, gap_before }
import ./hole { Hole }
import ./lengths { Span, meters }

pub data Mistake { place: Span, advice: Text }

// Nobody can put the boundary between two rocks closer than this by eye.
const boundary_allowance = 3

// Whether each name in a place is that of a rock which really lies within that allowance of it.
fn is_nearly_right(hole: Hole, place: Span) -> Bool {
  every at in place.from..place.to {
    any near in at - boundary_allowance..at + boundary_allowance + 1 {
      hole.core.rocks.get(near) == hole.rocks.get(at)
    }
  }
}

// The bit can grind away this much at the end of a run, which is lost but isn't in its gap.
const loss_allowance = 3

// What was lost from the run that a position is in, by the drillers' own depths.
fn lost_around(core: Core, at: Size) -> Int? {
  upper = try core.blocks.last_where(it => it.at < at)
  lower = try core.blocks.first_where(it => it.at > at)
  lower.depth - upper.depth - core.recovered(upper.at, lower.at)
}

pub fn mistakes_in(hole: Hole) -> List<Mistake> {
  var mistakes = List<Mistake>()
  for block in hole.core.blocks {
    if hole.blocks.get(block.at) is some(depth) and depth != block.depth {
      mistakes.push(Mistake {
        place: block.span(),
        advice: "This block says {meters(block.depth)} m",
      })
    }
  }

  for (place, rock) in hole.core.stretches_where(
    at => hole.rocks[at] is some(named) and hole.core.rocks[at] != named
  ) {
    if not is_nearly_right(hole, place) {
      mistakes.push(Mistake { place, advice: "This is {rock.name}" })
    }
  }

  for found in hole.core.breaks {
    if hole.breaks.get(found.at) is some(cause) and cause != found.cause {
      advice = "This is a {found.cause.label.lower_ascii()}"
      mistakes.push(Mistake { place: break_span(found.at), advice })
    }
  }

  for at in hole.losses.keys().filter(it => not hole.core.gaps.has(it)) {
    mistakes.push(Mistake { place: break_span(at), advice: "No core is missing here" })
  }

  // A generated run has no more than one gap.
  for at in hole.core.gaps {
    if hole.losses.get(at) is some(:measured(length))
        and lost_around(hole.core, at) is some(lost)
        and (length - lost).abs() > loss_allowance {
      advice = "About {lost} cm is missing here, not {length}"
      mistakes.push(Mistake { place: gap_before(at), advice })
    }
  }

  mistakes.sorted_by(mistake => mistake.place.from)
}
