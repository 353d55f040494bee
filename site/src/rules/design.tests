import ./samples { finished_example }

// With the water no lower than 28 m, the finished example's first screen begins at 31 m.
fn pump_at(water_level: Depth, wish: Depth?) -> Int? {
  var hole = finished_example()
  hole.set_water_level(water_level)
  hole.set_pump_depth(wish)
  design_of(hole, log_of(hole))?.well?.pump
}

test "the pump goes where she'd like it, from 2 m under water to just above the first screen" {
  depth: Depth = each(2200, 2400, 2725, 3000, 3099)
  expect pump_at(2000, depth) == depth
  expect pump_at(0, 200) == 200 and pump_at(2801, 3199) == 3199
}

test "with no pump depth, the pump is 1 m above the first screen" {
  expect pump_at(2000, none) == 3000 and pump_at(2801, none) == 3100
}

test "a pump depth with too little water over it isn't used" {
  expect pump_at(2000, each(0, 1999, 2000, 2199)) == 3000
}

test "nor is one in a screen, in the casing between two, in the sump or below the pipe" {
  expect pump_at(2000, each(3100, 3200, 3450, 4150, 4200, 30_000)) == 3000
}

test "a pump depth makes no well where there would be none" { expect pump_at(3701, 3950) is none }
