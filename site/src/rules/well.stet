// The pipe and the fill around it, which follow from where the screens are, and the pump.
import ./lengths { Depth, Span }
import ./screens { Meter, is_top_down, meter_span }

part proofs/well

const sump_length = 100
const cement_length = 600
const clay_length = 100

// How far above the first screen the pump is by default, and the gravel begins.
const pump_rise = 100
const gravel_rise = 200

// The pump is at least this far under water.
pub const pump_cover = 200

pub table Material | label: Str {
  plain            | "Plain casing"
  screen           | "Screen"
  sump             | "Sump"
  cement           | "Cement"
  backfill         | "Backfill"
  clay             | "Clay"
  gravel           | "Gravel"
}

pub data Part { depths: Span, material: Material }

// The pipe and the fill each go from the ground down. `pump` is a depth.
pub data Well { pipe: List<Part>, fill: List<Part>, pump: Int }

// The length of pipe to buy. The sump is made of plain casing.
pub data Order { screen: Int, plain: Int }

fn part_of(material: Material, from: Int, to: Int) -> Part {
  Part { depths: Span { from, to }, material }
}

// The parts go from the ground to `bottom`. Each begins where the last ended, and differs from it.
pub spec fn are_stacked(parts: [Part], bottom: Int) -> Bool {
  parts.size > 0
    and parts[0].depths.from == 0
    and parts[parts.size - 1].depths.to == bottom
    and every it in parts { it.depths.from < it.depths.to }
    and every i in 1..parts.size {
      parts[i - 1].depths.to == parts[i].depths.from and parts[i - 1].material != parts[i].material
    }
}

// What each depth of the pipe should be.
spec fn pipe_at(screens: [Meter], depth: Int) -> Material {
  if any meter in screens { 100 * meter <= depth < 100 * meter + 100 } { return :screen }
  if every meter in screens { 100 * meter < depth } { :sump } else { :plain }
}

pub spec fn is_pipe_for(screens: [Meter], pipe: [Part]) -> Bool {
  screens.size > 0
    and are_stacked(pipe, 100 * screens[screens.size - 1] + 200)
    and every it in pipe {
      every depth in it.depths.from..it.depths.to { it.material == pipe_at(screens, depth) }
    }
}

pub spec fn is_well_for(screens: [Meter], log_bottom: Int, well: Well) -> Bool {
  if not is_pipe_for(screens, well.pipe) { return false }
  (first, last) = (screens[0], screens[screens.size - 1])
  [cement, backfill, clay, gravel] = well.fill else return false
  are_stacked(well.fill, max(log_bottom, 100 * (last + 2)))
    and cement.material == :cement
    and cement.depths.to == 600
    and backfill.material == :backfill
    and clay.material == :clay
    and clay.depths.length() == 100
    and gravel.material == :gravel
    and gravel.depths.from == 100 * (first - 2)
}

pub spec fn screen_in(pipe: [Part]) -> Int {
  pipe.sum(it => if it.material == :screen { it.depths.to - it.depths.from } else { 0 })
}

pub spec fn casing_in(pipe: [Part]) -> Int {
  pipe.sum(it => if it.material != :screen { it.depths.to - it.depths.from } else { 0 })
}

fn pipe_for(screens: [Meter]) -> List<Part> {
  proved require screens.size > 0 and screens[0] > 0 and is_top_down(screens)
  claim is_pipe_for(screens, result)
  claim screen_in(result) == 100 * screens.size
  claim screen_in(result) + casing_in(result) == result[result.size - 1].depths.to

  var pipe = List<Part>(), end = 0
  for done, meter in screens {
    invariant end == if done == 0 { 0 } else { 100 * screens[done - 1] + 100 }
    invariant if done == 0 {
      pipe.is_empty()
    } else {
      are_stacked(pipe, end) and pipe[pipe.size - 1].material == :screen
    }

    invariant every it in pipe {
      every depth in it.depths.from..it.depths.to { it.material == pipe_at(screens, depth) }
    }

    invariant screen_in(pipe) == 100 * done and screen_in(pipe) + casing_in(pipe) == end

    span = meter_span(meter)
    if span.from == end {
      pipe[pipe.size - 1].depths.to = span.to
    } else {
      pipe.push(part_of(:plain, end, span.from))
      pipe.push(part_of(:screen, span.from, span.to))
    }

    end = span.to
  }

  pipe.push(part_of(:sump, end, end + sump_length))
  pipe
}

// The depths at which a pump is safe. Any higher it could run dry, and any lower it isn't above
// every screen.
pub fn pump_room(water_level: Depth, first_screen: Meter) -> Span {
  Span { from: water_level + pump_cover, to: meter_span(first_screen).from }
}

pub fn pump_for(water_level: Depth, first_screen: Meter, wish: Depth?) -> Int {
  room = pump_room(water_level, first_screen)
  if wish is some(depth) and room.has(depth) { depth } else { room.to - pump_rise }
}

// `screens` is from the top down, and `log_bottom` is how deep the hole is known to go.
pub fn well_for(screens: [Meter], log_bottom: Int, pump: Int) -> Well {
  proved require screens.size > 0 and screens[0] >= 10 and is_top_down(screens)
  claim is_well_for(screens, log_bottom, result) and result.pump == pump
  claim screen_in(result.pipe) == 100 * screens.size
  claim screen_in(result.pipe) + casing_in(result.pipe) == result.pipe_length()

  pipe = pipe_for(screens)
  first_screen = meter_span(screens[0]).from
  gravel_top = first_screen - gravel_rise
  clay_top = gravel_top - clay_length
  fill: List<Part> = [
    part_of(:cement, 0, cement_length),
    part_of(:backfill, cement_length, clay_top),
    part_of(:clay, clay_top, gravel_top),
    part_of(:gravel, gravel_top, max(log_bottom, pipe[pipe.size - 1].depths.to)),
  ]
  Well { pipe, fill, pump }
}

pub fn Well.pipe_length(self) -> Int { @pipe[@pipe.size - 1].depths.to }

pub fn Well.order(self) -> Order {
  claim result.screen == screen_in(@pipe) and result.plain == casing_in(@pipe)

  Order {
    screen: @pipe.sum(it => if it.material == :screen { it.depths.length() } else { 0 }),
    plain: @pipe.sum(it => if it.material == :screen { 0 } else { it.depths.length() }),
  }
}

// A line of the list on the page, or a row of the Well sheet.
pub type Item = part(Part) | pump(Int)

pub fn Item.label(self) -> Str {
  match self {
    :part(it) => it.material.label
    :pump(_) => "Pump"
  }
}

pub fn Item.depths(self) -> Span {
  match self {
    :part(it) => it.depths
    :pump(depth) => Span { from: depth, to: depth }
  }
}

// The items come in three groups: the pipe, then the fill, and then the pump.
pub fn Well.listing(self) -> List<List<Item>> {
  [@pipe.map(it => Item.part(it)), @fill.map(it => Item.part(it)), [Item.pump(@pump)]]
}

pub fn Well.items(self) -> List<Item> { @listing().flat_map(group => group) }
