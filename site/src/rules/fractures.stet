// The natural fractures in a column. Every figure about fracturing is worked out from this list,
// and never from the breaks themselves.
import ./column { Column }
import ./core { row_length }
import ./hole { Hole }

// `at` is the fracture's position in the trays.
pub data Fracture { at: Size, depth: Int, is_stained: Bool }

pub spec fn are_top_down(fractures: [Fracture]) -> Bool {
  every lower in 0..fractures.size {
    every upper in 0..lower { fractures[upper].depth < fractures[lower].depth }
  }
}

pub fn fractures_of(hole: Hole, column: Column) -> List<Fracture> {
  // Nothing that the drill did, or that was done to fit a row, counts.
  claim every fracture in result {
    hole.breaks.get(fracture.at) is some(:natural | :stained)
      and fracture.at % row_length != 0
      and hole.core.break_at(fracture.at) is some(found)
      and found.cause != :run_end
  }

  // Every break in the column that was marked as natural counts, just once, and at its own depth.
  claim every i, slice in column.slices {
    if slice is :core(at) and hole.breaks.get(at) is some(:natural | :stained) {
      any fracture in result { fracture.depth == column.top + i }
    }
  }

  claim every fracture in result {
    column.slices.get(fracture.depth - column.top) == :core(fracture.at)
  }

  claim are_top_down(result)
  claim every fracture in result {
    fracture.is_stained == (hole.breaks.get(fracture.at) == :stained)
  }

  var fractures = List<Fracture>()
  for i, slice in column.slices {
    if slice is :core(at) and hole.is_fractured(at) {
      is_stained = hole.breaks.get(at) == :stained
      fractures.push(Fracture { at, depth: column.top + i, is_stained })
    }
  }

  fractures
}
