import ./samples { small_core }

fn zone_positions(places: [Size], stained: [Size] = []) -> List<(Int, Int)> {
  found = places.map(at => Fracture { at, depth: 1000 + at, is_stained: stained.has(at) })
  zones_of(small_core(), found).map(zone => (zone.positions.from, zone.positions.to))
}

test "a zone needs three fractures, each within 15 cm of the next" {
  expect zone_positions([]).is_empty() and zone_positions([10, 25, 41]).is_empty()
  expect zone_positions([10, 25, 40, 56]) == [(10, 40)]
}

test "a gap or a block between two fractures doesn't keep them apart" {
  expect zone_positions([120, 140, 155, 177]) == [(120, 177)]
}

test "zones are ranked by their fractures, then by their stains, and then from the top" {
  expect zone_positions([10, 12, 14, 40, 42, 44, 70, 72, 74, 100, 108, 116, 124], stained: [72])
    == [(100, 124), (70, 74), (10, 14), (40, 44)]
}

test "a zone's depths take in the core that was lost from it" {
  found = [(120, 1113), (129, 1122), (135, 1153)].map(((at, depth)) => {
    Fracture { at, depth, is_stained: at != 129 }
  })

  [zone] = zones_of(small_core(), found) else panic("there's one zone")
  expect (zone.depths.from, zone.depths.to, zone.fractures, zone.stained) == (1113, 1153, 3, 2)
}
