// The natural fractures in a column. Every figure about fracturing is worked out from this list,
// and never from the breaks themselves.
import ./column { Column }
import ./core { Cause, row_length }
import ./hole { Hole }

part proofs/fractures

// `at` is the fracture's position in the trays.
pub data Fracture { at: Size, depth: Int, is_stained: Bool }

pub spec fn are_top_down(fractures: [Fracture]) -> Bool {
  every lower in 0..fractures.size {
    every upper in 0..lower { fractures[upper].depth < fractures[lower].depth }
  }
}

// The fractures are just the breaks in the column that were marked as natural or stained, each
// once, and at its own depth.
pub spec fn are_fractures_of(hole: Hole, column: Column, fractures: [Fracture]) -> Bool {
  are_top_down(fractures)
    and every fracture in fractures {
      column.slices.get(fracture.depth - column.top) == :core(fracture.at)
        and hole.breaks.get(fracture.at)
          == if fracture.is_stained { Cause.stained } else { Cause.natural }
    }
    and every i, slice in column.slices {
      if slice is :core(at) and hole.breaks.get(at) is some(:natural | :stained) {
        any fracture in fractures { fracture.depth == column.top + i }
      }
    }
}

pub spec fn have_same_natural_marks(a: Hole, b: Hole) -> Bool {
  every at: Size {
    (a.breaks.get(at) == :natural) == (b.breaks.get(at) == :natural)
      and (a.breaks.get(at) == :stained) == (b.breaks.get(at) == :stained)
  }
}

pub fn fractures_of(hole: Hole, column: Column) -> List<Fracture> {
  // Nothing that the drill did, or that was done to fit a row, counts.
  claim every fracture in result {
    hole.breaks.get(fracture.at) is some(:natural | :stained)
      and fracture.at % row_length != 0
      and hole.core.break_at(fracture.at) is some(found)
      and found.cause != :run_end
  }

  claim are_fractures_of(hole, column, result)

  var fractures = List<Fracture>()
  for i, slice in column.slices {
    if slice is :core(at) and hole.is_fractured(at) {
      is_stained = hole.breaks.get(at) == :stained
      fractures.push(Fracture { at, depth: column.top + i, is_stained })
    }
  }

  fractures
}
