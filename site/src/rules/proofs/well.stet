// What follows from a well's parts being stacked one on another.
part of well

pub proof fn stacked_parts_tile(parts: [Part], bottom: Int) {
  require are_stacked(parts, bottom)
  claim every it in parts { 0 <= it.depths.from and it.depths.to <= bottom }
  claim every depth in 0..bottom { parts.count(it => it.depths.has(depth)) == 1 }

  last = parts.size - 1
  if last > 0 { stacked_parts_tile(parts[..last], parts[last].depths.from) }
}

pub proof fn plain_casing_reaches_the_first_screen(screens: [Meter], log_bottom: Int, well: Well) {
  require is_top_down(screens) and is_well_for(screens, log_bottom, well) and screens[0] >= 10
  claim well.pipe[0].material == :plain and well.pipe[0].depths.to == 100 * screens[0]
  claim every it in well.pipe { it.material != :screen or 100 * screens[0] <= it.depths.from }
  claim well.pipe.size > 1 and well.pipe[1].material == :screen

  prove pipe_at(screens, 100 * screens[0]) == :screen
  prove every it in well.pipe { it.material == pipe_at(screens, it.depths.from) }
}
