// All that the page reports about a hole's well.
import ./depth_log { DepthLog, log_of, other_breaks_change_nothing }
import ./hole { Hole, are_alike_but_for_pump_depth }
import ./lengths { Depth }
import ./screens { Meter, Screening, is_screening_of, is_top_down, meter_span, screening_of, wants }
import ./well {
  Well, casing_in, is_well_for, plain_casing_reaches_the_first_screen, pump_for, pump_room,
  screen_in, stacked_parts_tile, well_for,
}
import ./zones { Zone }

// A pump depth that wasn't used, and the first and last of the depths that would be.
pub data UnsafePump { asked: Depth, shallowest: Int, deepest: Int }

pub data Design {
  water_level: Depth,
  screening: Screening,
  // There's no well if no meter is screened.
  well: Well? = none,
  unsafe_pump: UnsafePump? = none,
  // The depth that the hole has to reach, if the pipe ends below the log.
  drill_on_to: Int? = none,
}

// A pump at this depth is in plain casing, at least 2 m under water, and above every screen.
spec fn is_pump_safe(well: Well, water_level: Int, pump: Int) -> Bool {
  pump >= water_level + 200
    and well.pipe.any(it => it.material == :plain and it.depths.from < pump < it.depths.to)
    and every it in well.pipe { it.material != :screen or pump < it.depths.from }
}

// All of every screen is on a wanted meter, at least 10 m deep, with gravel around it.
spec fn are_screens_sound(log: DepthLog, well: Well) -> Bool {
  every screen in well.pipe {
    if screen.material == :screen {
      every depth in screen.depths.from..screen.depths.to {
        depth >= 1000
          and wants(log, depth / 100)
          and well.fill.any(it => it.material == :gravel and it.depths.has(depth))
      }
    }
  }
}

proof fn wanted_screens_are_sound(log: DepthLog, screens: [Meter], log_bottom: Int, well: Well) {
  require is_top_down(screens) and is_well_for(screens, log_bottom, well)
  require every meter in screens { meter >= 10 and wants(log, meter) }
  claim are_screens_sound(log, well)
}

// Every depth of the pipe has exactly one part and one fill.
spec fn has_no_gap_or_overlap(well: Well) -> Bool {
  well.pipe.size > 0 and every depth in 0..well.pipe[well.pipe.size - 1].depths.to {
    well.pipe.count(it => it.depths.has(depth)) == 1
      and well.fill.count(it => it.depths.has(depth)) == 1
  }
}

// It takes a water level and a log to make a design.
pub fn design_of(hole: Hole, log: DepthLog) -> Design? {
  claim never panics
  claim (result is none) == (hole.water_level is none or log.runs.is_empty())

  // The design follows the owner's rules.
  claim if result is some(design) {
    screens = design.screening.screens
    hole.water_level == design.water_level
      and is_screening_of(log, design.water_level, hole.screen_on_hand, design.screening)
      and match design.well {
        some(well) => is_well_for(screens, log.column.depths().to, well)
        none => screens.is_empty()
      }
  }

  // The pump is where she'd like it whenever that's safe, and otherwise 1 m above the first screen.
  claim if result is some(design) and design.well is some(well) {
    well.pump == match hole.pump_depth {
      some(depth) if is_pump_safe(well, design.water_level, depth) => depth
      else => 100 * (design.screening.screens[0] - 1)
    }
  }

  // She's told just when her pump depth isn't safe, and is offered just the depths that are.
  claim if result is some(design) and design.well is some(well) {
    match design.unsafe_pump {
      some(it) => hole.pump_depth == it.asked
        and not is_pump_safe(well, design.water_level, it.asked)
        and every depth: Int {
          is_pump_safe(well, design.water_level, depth) == (it.shallowest <= depth <= it.deepest)
        }
      none => hole.pump_depth is none or hole.pump_depth == well.pump
    }
  }

  // She's told to drill on just when the pipe ends below the log, and then as far as its end.
  claim if result is some(design) and design.well is some(well) {
    end = well.pipe[well.pipe.size - 1].depths.to
    design.drill_on_to == if end > log.column.depths().to { some(end) } else { none }
  }

  // Whatever those rules say, no well does any of these harms.
  claim if result?.well is some(well) {
    hole.water_level is some(level) and is_pump_safe(well, level, well.pump)
  }

  claim if result?.well is some(well) { are_screens_sound(log, well) }
  claim if result?.well is some(well) { has_no_gap_or_overlap(well) }

  // What's ordered is whole meters that add up to the pipe, with no more screen than is on hand.
  claim if result?.well is some(well) {
    (screen, casing) = (screen_in(well.pipe), casing_in(well.pipe))
    screen + casing == well.pipe[well.pipe.size - 1].depths.to
      and screen % 100 == 0
      and casing % 100 == 0
      and if hole.screen_on_hand is some(most) { screen <= 100 * most }
  }

  water_level = try hole.water_level
  if log.runs.is_empty() { return none }
  screening = screening_of(log, water_level, hole.screen_on_hand)
  if screening.screens.is_empty() { return Design { water_level, screening } }
  pump = pump_for(water_level, screening.screens[0], hole.pump_depth)
  log_bottom = log.column.depths().to
  well = well_for(screening.screens, log_bottom, pump)
  proof stacked_parts_tile(well.pipe, well.pipe[well.pipe.size - 1].depths.to)
  proof plain_casing_reaches_the_first_screen(screening.screens, log_bottom, well)
  proof wanted_screens_are_sound(log, screening.screens, log_bottom, well)
  Design {
    water_level,
    screening,
    unsafe_pump: unsafe_pump_for(water_level, screening.screens[0], hole.pump_depth),
    drill_on_to: if well.pipe_length() > log_bottom { well.pipe_length() } else { none },
    well,
  }
}

fn unsafe_pump_for(water_level: Depth, first_screen: Meter, pump_depth: Depth?) -> UnsafePump? {
  (asked, room) = (try pump_depth, pump_room(water_level, first_screen))
  if room.has(asked) { return none }
  UnsafePump { asked, shallowest: room.from, deepest: room.to - 1 }
}

// Two holes that differ only in their pump depths have the same log.
pub proof fn pump_depth_leaves_the_log(a: Hole, b: Hole) {
  require are_alike_but_for_pump_depth(a, b)
  claim if log_of(a) returns one and log_of(b) returns other { one == other }

  other_breaks_change_nothing(a, b)
}

// From that log they get the same screens, pipe and fill, and so the same order.
pub proof fn pump_depth_moves_only_the_pump(a: Hole, b: Hole, log: DepthLog) {
  require are_alike_but_for_pump_depth(a, b)
  claim if design_of(a, log) returns one and design_of(b, log) returns other {
    one?.screening == other?.screening
      and one?.well?.pipe == other?.well?.pipe
      and one?.well?.fill == other?.well?.fill
  }
}

// The screens are chosen among the first 300 meters, and no hole wants any other.
pub proof fn no_wanted_meter_is_missed(hole: Hole, meter: Int) {
  claim if log_of(hole) returns log and wants(log, meter) { 0 <= meter < 300 }
}

// How many of a zone's fractures are behind a screen.
pub fn Design.screened_in(self, log: DepthLog, zone: Zone) -> Size {
  log.fractures.count(it => {
    zone.depths.from <= it.depth <= zone.depths.to
      and @screening.screens.any(meter => meter_span(meter).has(it.depth))
  })
}
