// The pipe, the fill around it and the pump, which all follow from where the screens are.
import ./lengths { Span }
import ./screens { Meter, meter_span }

const sump_length = 100
const cement_length = 600
const clay_length = 100

// How far above the first screen the pump is, and the gravel begins.
const pump_rise = 100
const gravel_rise = 200

pub table Material | label: Str {
  plain            | "Plain casing"
  screen           | "Screen"
  sump             | "Sump"
  cement           | "Cement"
  backfill         | "Backfill"
  clay             | "Clay"
  gravel           | "Gravel"
}

pub data Part { depths: Span, material: Material }

// The pipe and the fill each go from the ground down. `pump` is a depth.
pub data Well { pipe: List<Part>, fill: List<Part>, pump: Int }

// The length of pipe to buy. The sump is made of plain casing.
pub data Order { screen: Int, plain: Int }

fn part(material: Material, from: Int, to: Int) -> Part {
  Part { depths: Span { from, to }, material }
}

fn pipe_for(screens: [Meter]) -> List<Part> {
  var pipe = List<Part>(), end = 0
  for meter in screens {
    span = meter_span(meter)
    if span.from == end {
      pipe[pipe.size - 1].depths.to = span.to
    } else {
      pipe.push(part(:plain, end, span.from))
      pipe.push(part(:screen, span.from, span.to))
    }

    end = span.to
  }

  pipe.push(part(:sump, end, end + sump_length))
  pipe
}

// `screens` is from the top down, and `log_bottom` is how deep the hole is known to go.
pub fn well_for(screens: [Meter], log_bottom: Int) -> Well {
  pipe = pipe_for(screens)
  first_screen = meter_span(screens[0]).from
  gravel_top = first_screen - gravel_rise
  clay_top = gravel_top - clay_length
  fill: List<Part> = [
    part(:cement, 0, cement_length),
    part(:backfill, cement_length, clay_top),
    part(:clay, clay_top, gravel_top),
    part(:gravel, gravel_top, max(log_bottom, pipe[pipe.size - 1].depths.to)),
  ]
  Well { pipe, fill, pump: first_screen - pump_rise }
}

pub fn Well.pipe_length(self) -> Int { @pipe[@pipe.size - 1].depths.to }

pub fn Well.order(self) -> Order {
  Order {
    screen: @pipe.sum(it => if it.material == :screen { it.depths.length() } else { 0 }),
    plain: @pipe.sum(it => if it.material == :screen { 0 } else { it.depths.length() }),
  }
}

// What's listed on the page and in the sheet: the pipe, then the fill, and then the pump.
pub fn Well.listing(self) -> List<(Str, Span)> {
  var rows = (@pipe + @fill).map(it => (it.material.label, it.depths))
  rows.push(("Pump", Span { from: @pump, to: @pump }))
  rows
}
