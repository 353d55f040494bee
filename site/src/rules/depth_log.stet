// All that the page reports about a hole.
import ./column { Column, is_column_of, same_column }
import ./core { row_length }
import ./fractures {
  Fracture, are_fractures_of, fractures_of, have_same_natural_marks, same_fractures,
}
import ./hole { Hole, ends_are_never_marked }
import ./layers { Layer, are_layers_of, layers_of, same_layers }
import ./quality { Figures, figures_of, sound_between, sticks_measure_every_run, sticks_of }
import ./zones { Zone, are_zones_of, same_zones, zones_of }

pub data DepthLog {
  column: Column,
  layers: List<Layer>,
  fractures: List<Fracture>,
  runs: List<Figures>,
  zones: List<Zone>,
}

pub fn log_of(hole: Hole) -> DepthLog {
  // Every hole has a log, so nothing below holds only because the code gave up.
  claim never panics
  claim terminates

  spec marked = hole.blocks.keys().sorted()
  claim result.runs.size == max(0, marked.size - 1)

  claim is_column_of(hole, result.column)
  claim are_fractures_of(hole, result.column, result.fractures)
  claim are_layers_of(hole, result.column, result.layers)

  // The zones go by those fractures, and by no other break.
  claim are_zones_of(hole.core, result.fractures, result.zones)

  // What's reported as recovered is the rock between a run's blocks. With what's reported as lost,
  // it comes to exactly the difference between their depths.
  claim every i, run in result.runs {
    run.recovered == hole.core.recovered(marked[i], marked[i + 1])
      and run.recovered + run.lost == hole.blocks[marked[i + 1]] - hole.blocks[marked[i]]
  }

  claim every i, run in result.runs {
    run.depths.from == hole.blocks[marked[i]] and run.depths.to == hole.blocks[marked[i + 1]]
  }

  // A run is charged with just the fractures at its own depths, and those were all marked as
  // natural.
  claim every run in result.runs {
    run.fractures == result.fractures.count(it => run.depths.from <= it.depth < run.depths.to)
  }

  claim every fracture in result.fractures {
    hole.breaks.get(fracture.at) is some(:natural | :stained) and fracture.at % row_length != 0
  }

  // However she marks them, the breaks at the ends of rows and runs are never fractures.
  claim every fracture in result.fractures {
    every found in hole.core.breaks {
      if found.cause is :row_end | :run_end { found.at != fracture.at }
    }
  }

  // RQD goes by those same fractures, and by no other break.
  claim every run in result.runs {
    run.sound == sound_between(result.column, result.fractures, run.depths.from, run.depths.to)
  }

  // Core that was lost is never called sound.
  claim every run in result.runs { 0 <= run.sound <= run.recovered }

  // No depth carries two rock types.
  claim every a in result.layers {
    every b in result.layers {
      a.fill == b.fill or a.depths.to <= b.depths.from or b.depths.to <= a.depths.from
    }
  }

  // However badly the drill and the crew broke the core, they can't make it look as if it has
  // water.
  claim if every _, cause in hole.breaks { cause is :drilling | :run_end | :row_end } {
    result.zones.is_empty() and every run in result.runs { run.fractures == 0 }
  }

  column = Column(hole)
  fractures = fractures_of(hole, column)
  prove fractures.is_empty() or hole.is_fractured(fractures[0].at)
  proof ends_are_never_marked(hole)
  sticks = sticks_of(column, fractures)
  proof sticks_measure_every_run(column, fractures, sticks)
  DepthLog {
    layers: layers_of(hole, column),
    runs: column.runs.map(run => figures_of(run, sticks, fractures)),
    zones: zones_of(hole.core, fractures),
    fractures,
    column,
  }
}

// Take two holes with the same rock in the same places, and the same marks on it but for the breaks
// that don't count. However many more times the drill or the crew broke one of them, and whether or
// not those breaks were marked, the two have the same log, with the same RQD and the same zones.
pub proof fn other_breaks_change_nothing(a: Hole, b: Hole) {
  require a.core.rocks == b.core.rocks and a.rocks == b.rocks
  require identical(a.blocks, b.blocks) and identical(a.losses, b.losses)
  require have_same_natural_marks(a, b)
  claim if log_of(a) returns one and log_of(b) returns other { one == other }

  if log_of(a) returns one and log_of(b) returns other {
    same_column(a, b, one.column, other.column)
    same_layers(a, b, one.column, one.layers, other.layers)
    same_fractures(a, b, one.column, one.fractures, other.fractures)

    // Those settle the zones, and each run's RQD.
    same_zones(a.core, b.core, one.fractures, one.zones, other.zones)
    prove every i in 0..one.runs.size { one.runs[i] == other.runs[i] }
  }
}
