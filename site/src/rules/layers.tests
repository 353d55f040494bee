import ./samples { logged_hole }

fn described(hole: Hole) -> List<Text> {
  layers_of(hole, Column(hole)).map(it => "{it.depths.from}-{it.depths.to} {it.fill.label()}")
}

test "a layer runs on from row to row, and stops at a loss" {
  expect described(logged_hole()) == [
    "1000-1123 Granite",
    "1123-1153 Core lost",
    "1153-1180 Granite",
    "1180-1280 Gneiss",
    "1280-1290 Lost, not placed",
  ]
}

test "a rock that's named across two others cuts both back, and runs on past a block" {
  var hole = logged_hole()
  hole.name_rock(Span { from: 152, to: 174 }, Rock.dolerite)
  expect described(hole)[2..5] == ["1153-1170 Granite", "1170-1185 Dolerite", "1185-1280 Gneiss"]
}

test "a layer has the name that was marked, even a wrong one, and never one that wasn't" {
  var hole = logged_hole()
  hole.name_rock(Span { from: 7, to: 8 }, none)
  hole.name_rock(Span { from: 8, to: 9 }, Rock.shale)
  expect described(hole)[..3] == ["1000-1001 Not named yet", "1001-1002 Shale", "1002-1123 Granite"]
}
