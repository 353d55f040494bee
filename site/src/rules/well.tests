fn listed(well: Well) -> Text {
  well.items().map(it => "{it.label()} {it.depths().from}-{it.depths().to}").join(", ")
}

test "neighboring screens are joined, and the gravel goes to the bottom of the log" {
  well = well_for([31, 32, 36], 4340, 3000)
  expect listed(well)
    == "Plain casing 0-3100, Screen 3100-3300, Plain casing 3300-3600, Screen 3600-3700, "
      + "Sump 3700-3800, Cement 0-600, Backfill 600-2800, Clay 2800-2900, Gravel 2900-4340, "
      + "Pump 3000-3000"
  expect well.order() == Order { screen: 300, plain: 3500 } and well.pipe_length() == 3800
}

test "the shallowest well still has backfill, and its gravel follows the sump below the log" {
  expect listed(well_for([10], 1040, pump_for(0, 10, none)))
    == "Plain casing 0-1000, Screen 1000-1100, Sump 1100-1200, "
      + "Cement 0-600, Backfill 600-700, Clay 700-800, Gravel 800-1200, Pump 900-900"
}

test "the deepest well's sump is below the greatest depth that can be logged" {
  expect well_for([299], 30_000, 29_800).order() == Order { screen: 100, plain: 30_000 }
}
