// All that the page reports about a hole's well.
import ./depth_log { DepthLog }
import ./hole { Hole }
import ./lengths { Depth }
import ./screens { Screening, meter_span, screening_of }
import ./well { Well, well_for }
import ./zones { Zone }

// There's no well if no meter is screened.
pub data Design { water_level: Depth, screening: Screening, well: Well? }

// It takes a water level and a log to make a design.
pub fn design_of(hole: Hole, log: DepthLog) -> Design? {
  water_level = try hole.water_level
  if log.runs.is_empty() { return none }
  screening = screening_of(log, water_level, hole.screen_on_hand)
  if screening.screens.is_empty() { return Design { water_level, screening, well: none } }
  Design { water_level, screening, well: well_for(screening.screens, log.column.depths().to) }
}

// How many of a zone's fractures are behind a screen.
pub fn Design.screened_in(self, log: DepthLog, zone: Zone) -> Size {
  log.fractures.count(it => {
    zone.depths.from <= it.depth <= zone.depths.to
      and @screening.screens.any(meter => meter_span(meter).has(it.depth))
  })
}
