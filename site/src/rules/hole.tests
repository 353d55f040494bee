import ./samples { logged_hole, small_core, small_hole }

test "a block has to leave room for the core above it and below it" {
  var hole = small_hole()
  expect hole.mark_block(Block { at: 162, depth: 1149 }) fails Clash {
    other: Block { at: 0, depth: 1000 },
    core: 150,
  }

  expect hole.mark_block(Block { at: 162, depth: 1191 }) fails Clash {
    other: Block { at: 271, depth: 1290 },
    core: 100,
  }

  expect hole == small_hole()

  hole.mark_block(Block { at: 162, depth: 1150 })
  hole.mark_block(Block { at: 162, depth: 1190 })
  expect hole.blocks.values() == [1000, 1190, 1290]
}

test "a depth that clashes with several blocks is blamed on the nearest" {
  var hole = small_hole()
  expect hole.mark_block(Block { at: 271, depth: 5 }) fails Clash {
    other: Block { at: 162, .. },
    ..,
  }
}

test "a rock's name replaces the one before, and only goes on rock" {
  var hole = small_hole()
  hole.name_rock(Span { from: -5, to: 900 }, Rock.granite)
  hole.name_rock(Span { from: 128, to: 136 }, Rock.dolerite)
  expect [3, 127, 128, 132, 135, 136].map(at => hole.rocks[at]?.name else "")
    == ["", "granite", "dolerite", "", "dolerite", "granite"]
}

test "the end of a row or a run can't be called a fracture, and nor can solid rock" {
  var hole = Hole(small_core())
  for at in [7, 20, 40, 100, 169, 200] { hole.mark_break(at, :natural) }
  expect hole.breaks.keys() == [40]
}

// Whether the logged hole can still be read, once a part of its saved text has been replaced.
fn is_readable_with(part: Str, replacement: Str) -> Bool {
  saved = json.encode(logged_hole())
  if not saved.contains(part) { panic("the saved text has no such part") }
  json.try_decode<Hole>(saved.replace(part, replacement)) is not none
}

test "a saved core is refused if a block, a break or a gap is out of place" {
  expect is_readable_with(`{"at":162,`, `{"at":130,"depth":1150},{"at":162,`)
  expect not is_readable_with(`{"at":162,`, `{"at":129,"depth":1150},{"at":162,`)
  expect not is_readable_with(`}],"gaps"`, `},{"at":271,"depth":1300}],"gaps"`)
  expect not is_readable_with(`}],"gaps"`, `},{"at":272,"depth":1300}],"gaps"`)

  expect is_readable_with(`{"at":7,`, `{"at":8,`)
  expect not is_readable_with(`{"at":7,`, each(`{"at":6,`, `{"at":41,`))
  expect not is_readable_with(`{"at":200,`, `{"at":201,`)

  expect is_readable_with("[135]", "[40,135]")
  expect not is_readable_with("[135]", each("[135,40]", "[135,135]", "[136]", "[300]"))
}

test "a saved hole is refused if a mark isn't on a thing of its own kind" {
  expect is_readable_with("[271,1290]", "[271,1300]")
  expect not is_readable_with("[271,1290]", each("[270,1290]", "[9000000000000,1290]"))

  expect is_readable_with(`[135,"share"]`, `[40,"share"]`)
  expect not is_readable_with(`[135,"share"]`, each(`[136,"share"]`, `[300,"share"]`))

  expect is_readable_with(`[40,"natural"]`, `[40,"drilling"]`)
  expect not is_readable_with(`[40,"natural"]`, each(`[100,"natural"]`, `[169,"natural"]`))

  expect not is_readable_with(`]],"rocks":[null,`, `]],"rocks":["granite",`)
}

test "a saved hole is refused if its water level or its screen on hand is out of range" {
  expect is_readable_with(`"losses":`, `"water_level":30000,"screen_on_hand":99,"losses":`)
  bad = each(`"water_level":-1,`, `"water_level":30001,`, `"screen_on_hand":0,`)
  expect not is_readable_with(`"losses":`, bad + `"losses":`)
}

test "a saved hole is refused if its pump depth is out of range" {
  expect is_readable_with(`"losses":`, each(`"pump_depth":0,`, `"pump_depth":30000,`) + `"losses":`)
  bad = each(`"pump_depth":-1,`, `"pump_depth":30001,`)
  expect not is_readable_with(`"losses":`, bad + `"losses":`)
}
