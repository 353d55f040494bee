// Which meters of a hole get slotted screen. A meter is known by its top, so meter 31 is 31–32 m.
import ./depth_log { DepthLog }
import ./hole { ScreenOnHand }
import ./lengths { Depth, Span, max_depth }

// A screen's top is at least this far below the ground, and this far below the water level.
const least_depth = 1000
const least_water = 300

pub type Meter = Int where 0 <= it < max_depth / 100

// `screens` is from the top down. The other two count the wanted meters that were left out.
pub data Screening { screens: List<Meter>, too_shallow: Size, lacking_screen: Size }

pub fn meter_span(meter: Meter) -> Span { Span { from: 100 * meter, to: 100 * (meter + 1) } }

// A zone's depths end at its last fracture, which is in it too.
fn is_wanted(log: DepthLog, meter: Meter) -> Bool {
  span = meter_span(meter)
  log.layers.any(layer => layer.fill == :missing and layer.depths.overlap(span) > 0)
    or log.fractures.any(it => {
      span.has(it.depth) and log.zones.any(zone => zone.depths.from <= it.depth <= zone.depths.to)
    })
}

// The meter whose rank is lowest has the first call on the screen.
fn rank_of(log: DepthLog, meter: Meter) -> (Int, Int, Int) {
  held = log.fractures.filter(it => meter_span(meter).has(it.depth))
  (-held.size, -held.count(it => it.is_stained), -meter)
}

pub fn screening_of(log: DepthLog, water_level: Depth, on_hand: ScreenOnHand?) -> Screening {
  var wanted = List<Meter>()
  for meter in 0..max_depth / 100 {
    if is_wanted(log, meter) { wanted.push(meter) }
  }

  usable = wanted.filter(meter => 100 * meter >= max(least_depth, water_level + least_water))
  var kept = usable.sorted_by(meter => rank_of(log, meter))
  kept.truncate(on_hand else usable.size)
  Screening {
    screens: kept.sorted(),
    too_shallow: wanted.size - usable.size,
    lacking_screen: usable.size - kept.size,
  }
}
