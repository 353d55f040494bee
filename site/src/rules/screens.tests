import ./answers { logged_up_to }
import ./core { Block, Break, Cause }
import ./depth_log { log_of }
import ./drilling { TrayCount, drill }
import ./hole { Hole }
import ./rocks { Ground }
import ./samples { finished_example, logged_hole, small_core }

fn screens(hole: Hole, water_level: Depth, on_hand: ScreenOnHand? = none) -> List<Meter> {
  screening_of(log_of(hole), water_level, on_hand).screens
}

test "a screen's top is at least 3 m under water" {
  hole = finished_example()
  expect screens(hole, 2800) == [31, 32, 36, 37, 39, 40]
  expect screens(hole, 2801) == [32, 36, 37, 39, 40]
  expect screens(hole, 3700) == [40] and screens(hole, 3701).is_empty()
  expect screens(hole, max_depth).is_empty()
}

test "a screen's top is at least 10 m deep" {
  var hole = logged_hole()
  expect screens(hole, 0) == [10, 11]

  // That lifts the zone to 9.33–9.53 m, and the loss to 10.23–11.53 m.
  hole.mark_block(Block { at: 0, depth: 900 })
  expect screening_of(log_of(hole), 0, none)
    == Screening { screens: [10, 11], too_shallow: 1, lacking_screen: 0 }
}

test "lost core is wanted only once it's placed, and not in the meter that it ends at" {
  var hole = logged_hole()
  for at in [40, 46, 60] { hole.mark_break(at, :drilling) }
  hole.mark_block(Block { at: 271, depth: 1500 })
  hole.mark_block(Block { at: 162, depth: 1227 })
  expect log_of(hole).layers[1].depths == Span { from: 1123, to: 1200 }
  expect screens(hole, 0) == [11]
  hole.unmark_loss(135)
  expect screens(hole, 0).is_empty()
}

test "a meter inside a zone isn't wanted if it has no fracture, and its loss isn't placed" {
  var core = small_core()
  core.breaks.insert(8, Break { at: 155, cause: :natural })
  core.breaks.insert(9, Break { at: 160, cause: :natural })
  var hole = logged_up_to(core, core.rocks.size)
  hole.unmark_loss(135)
  hole.mark_block(Block { at: 271, depth: 1600 })
  hole.mark_block(Block { at: 162, depth: 1400 })
  expect log_of(hole).zones.any(zone => zone.depths == Span { from: 1143, to: 1406 })
  expect screens(hole, 0) == [10, 11, 14]
}

test "a zone's last fracture, on a joint, belongs to the meter below" {
  var hole = finished_example()
  for at in [818, 822, 830] { hole.mark_break(at, :drilling) }
  expect screens(hole, 2000) == [31, 32, 36, 37, 39, 40]
}

test "scarce screen goes by fractures, in a zone or not, then by stains, and then to the deepest" {
  var hole = finished_example()
  expect screens(hole, 2000, 1) == [32] and screens(hole, 2000, 3) == [32, 37, 40]
  hole.mark_break(250, :stained)
  expect screens(hole, 2000, 5) == [32, 36, 37, 39, 40]
  hole.mark_break(1119, :natural)
  expect screens(hole, 2000, 5) == [31, 32, 36, 37, 40]

  // The meter at 40 m has five fractures of a zone, and one more, against these five.
  for at in [310, 314, 319, 325] { hole.mark_break(at, :drilling) }
  hole.mark_break(363, :stained)
  expect screens(hole, 2000, 1) == [40]
}

// This walks down the column a centimeter at a time, and hands out screen a length at a time.
fn by_hand(log: DepthLog, water_level: Int, on_hand: Int) -> (List<Int>, Int, Int) {
  var wanted = Set<Int>(), scores = List.filled(300, 0)
  for i, slice in log.column.slices {
    meter = (log.column.top + i) / 100
    if slice is :missing(_) { wanted.add(meter) }
    :core(at) = slice else continue
    fracture = log.fractures.first_where(it => it.at == at) else continue
    scores[meter] += if fracture.is_stained { 1001 } else { 1000 }
    if log.zones.any(it => it.positions.from <= at <= it.positions.to) { wanted.add(meter) }
  }

  var waiting = List<Int>(), screened = List<Int>(), too_shallow = 0
  for meter in wanted {
    if meter < 10 or (meter - 3) * 100 < water_level {
      too_shallow += 1
    } else {
      waiting.push(meter)
    }
  }

  while screened.size < on_hand and not waiting.is_empty() {
    var best = 0
    for i, meter in waiting {
      if scores[meter] >= scores[waiting[best]] { best = i }
    }

    screened.push(waiting.remove(best))
  }

  (screened.sorted(), too_shallow, waiting.size)
}

type Few = Int where 1 <= it <= 8

test "the screens are those that would be chosen by hand" (
  ground: Ground,
  trays: TrayCount,
  seed: Int,
  causes: List<(u8, Cause)>,
  lift: u16,
  water: u16,
  on_hand: Few?,
) {
  core = drill(ground, trays, seed)
  var hole = logged_up_to(core, core.rocks.size)
  for (which, cause) in causes {
    hole.mark_break(core.breaks[Int(which) % core.breaks.size].at, cause)
  }

  // Reading the first block too shallow gives its run a long loss.
  first = core.blocks[0]
  hole.mark_block(Block { at: first.at, depth: first.depth - Int(lift) % (first.depth + 1) })
  log = log_of(hole)
  water_level = Int(water) % log.column.depths().to
  found = screening_of(log, water_level, on_hand)
  expect (found.screens.map(it => Int(it)), Int(found.too_shallow), Int(found.lacking_screen))
    == by_hand(log, water_level, on_hand else 300)
}
