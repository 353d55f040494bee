// Which meters of a hole get slotted screen. A meter is known by its top, so meter 31 is 31–32 m.
import ./depth_log { DepthLog }
import ./fractures { Fracture }
import ./hole { ScreenOnHand }
import ./lengths { Depth, Span, max_depth }

// A screen's top is at least this far below the ground, and this far below the water level.
const least_depth = 1000
const least_water = 300

pub type Meter = Int where 0 <= it < max_depth / 100

// `screens` is from the top down. The other two count the wanted meters that were left out.
pub data Screening { screens: List<Meter>, too_shallow: Size, lacking_screen: Size }

pub fn meter_span(meter: Meter) -> Span { Span { from: 100 * meter, to: 100 * (meter + 1) } }

// A wanted meter holds a fracture of a zone, or core whose loss has been placed.
pub spec fn wants(log: DepthLog, meter: Int) -> Bool {
  (top, bottom) = (100 * meter, 100 * meter + 100)
  has_zone = any fracture in log.fractures {
    top <= fracture.depth < bottom
      and any zone in log.zones { zone.depths.from <= fracture.depth <= zone.depths.to }
  }

  has_zone or any layer in log.layers {
    first_shared = max(top, layer.depths.from)
    layer.fill == :missing and first_shared < bottom and first_shared < layer.depths.to
  }
}

spec fn is_too_shallow(water_level: Int, meter: Int) -> Bool {
  meter < 10 or 100 * meter - water_level < 300
}

spec fn fractures_in(log: DepthLog, meter: Int) -> [Fracture] {
  log.fractures.filter(it => 100 * meter <= it.depth < 100 * meter + 100)
}

spec fn beats(log: DepthLog, a: Int, b: Int) -> Bool {
  (in_a, in_b) = (fractures_in(log, a), fractures_in(log, b))
  (stained_a, stained_b) = (in_a.count(it => it.is_stained), in_b.count(it => it.is_stained))
  if in_a.size != in_b.size { return in_a.size > in_b.size }
  if stained_a != stained_b { return stained_a > stained_b }
  a > b
}

// The screens are as many of the wanted meters that are deep enough as there's screen for, and each
// beats every one that goes without. The rest are counted as left out.
pub spec fn is_screening_of(
  log: DepthLog,
  water_level: Int,
  on_hand: ScreenOnHand?,
  screening: Screening,
) -> Bool {
  wanted = range_list(0, 300).filter(meter => wants(log, meter))
  usable = wanted.filter(meter => not is_too_shallow(water_level, meter))
  screens = screening.screens
  screens.size == min(usable.size, on_hand else usable.size)
    and screening.lacking_screen == usable.size - screens.size
    and screening.too_shallow == wanted.count(meter => is_too_shallow(water_level, meter))
    and is_top_down(screens)
    and every meter in screens { wants(log, meter) and not is_too_shallow(water_level, meter) }
    and every other in usable {
      screens.has(other) or every meter in screens { beats(log, meter, other) }
    }
}

pub spec fn is_top_down(screens: [Meter]) -> Bool {
  every lower in 0..screens.size {
    every upper in 0..lower { screens[upper] < screens[lower] }
  }
}

// A zone's depths end at its last fracture, which is in it too.
fn is_wanted(log: DepthLog, meter: Meter) -> Bool {
  claim result == wants(log, meter)

  span = meter_span(meter)
  has_loss = log.layers.any(it => {
    it.fill == :missing and max(it.depths.from, span.from) < min(it.depths.to, span.to)
  })

  has_loss or log.fractures.any(it => {
    span.has(it.depth) and log.zones.any(zone => zone.depths.from <= it.depth <= zone.depths.to)
  })
}

// The meter whose rank is lowest has the first call on the screen.
fn rank_of(log: DepthLog, meter: Meter) -> (Int, Int, Int) {
  held = log.fractures.filter(it => meter_span(meter).has(it.depth))
  (-held.size, -held.count(it => it.is_stained), -meter)
}

pub fn screening_of(log: DepthLog, water_level: Depth, on_hand: ScreenOnHand?) -> Screening {
  claim is_screening_of(log, water_level, on_hand, result)

  var wanted = List<Meter>()
  for meter in 0..max_depth / 100 {
    invariant is_top_down(wanted) and every it in wanted { it < meter }

    if is_wanted(log, meter) { wanted.push(meter) }
  }

  usable = wanted.filter(meter => 100 * meter >= max(least_depth, water_level + least_water))
  var kept = usable.sorted_by(meter => rank_of(log, meter))
  spec ranked = kept
  prove every j in 0..ranked.size {
    every i in 0..j { ranked[i] != ranked[j] }
  }

  // No two meters tie, so each beats all that are ranked after it.
  prove every j in 0..ranked.size {
    every i in 0..j { beats(log, ranked[i], ranked[j]) }
  }

  kept.truncate(on_hand else usable.size)
  screens = kept.sorted()

  // The prover can find these by itself, but only after a long search.
  prove is_top_down(screens)
  prove every other in usable {
    kept.has(other) or every meter in kept { beats(log, meter, other) }
  }

  prove every meter in usable { screens.has(meter) == kept.has(meter) }
  prove every meter in screens { kept.has(meter) and usable.has(meter) }
  Screening {
    screens,
    too_shallow: wanted.size - usable.size,
    lacking_screen: usable.size - kept.size,
  }
}
