import ./samples { logged_hole, small_core, small_hole }

test "a block has to leave room for the core above it and below it" {
  var hole = small_hole()
  expect hole.mark_block(Block { at: 162, depth: 1149 }) fails Clash {
    other: Block { at: 0, depth: 1000 },
    core: 150,
  }

  expect hole.mark_block(Block { at: 162, depth: 1191 }) fails Clash {
    other: Block { at: 271, depth: 1290 },
    core: 100,
  }

  expect hole == small_hole()

  hole.mark_block(Block { at: 162, depth: 1150 })
  hole.mark_block(Block { at: 162, depth: 1190 })
  expect hole.blocks.values() == [1000, 1190, 1290]
}

test "a depth that clashes with several blocks is blamed on the nearest" {
  var hole = small_hole()
  expect hole.mark_block(Block { at: 271, depth: 5 }) fails Clash {
    other: Block { at: 162, .. },
    ..,
  }
}

test "a rock's name replaces the one before, and only goes on rock" {
  var hole = small_hole()
  hole.name_rock(Span { from: -5, to: 900 }, Rock.granite)
  hole.name_rock(Span { from: 128, to: 136 }, Rock.dolerite)
  expect [3, 127, 128, 132, 135, 136].map(at => hole.rocks[at]?.name else "")
    == ["", "granite", "dolerite", "", "dolerite", "granite"]
}

test "the end of a row or a run can't be called a fracture, and nor can solid rock" {
  var hole = Hole(small_core())
  for at in [7, 20, 40, 100, 169, 200] { hole.mark_break(at, :natural) }
  expect hole.breaks.keys() == [40]
}

// Whether the logged hole can still be read, once a part of its saved text has been replaced.
fn is_readable_with(part: Str, replacement: Str) -> Bool {
  saved = json.encode(logged_hole())
  if not saved.contains(part) { panic("the saved text has no such part") }
  json.try_decode<Hole>(saved.replace(part, replacement)) is not none
}

// The small core's trays end at 278, and it has no rock from 130 to 135.
test is_readable_with {
  `}],"gaps"`, `},{"at":272,"depth":1300}],"gaps"`   => false
  `}],"gaps"`, `},{"at":271,"depth":1300}],"gaps"`   => false
  `{"at":162,`, `{"at":130,"depth":1150},{"at":162,` => true
  `{"at":162,`, `{"at":129,"depth":1150},{"at":162,` => false
  `{"at":7,`, `{"at":8,`                             => true
  `{"at":7,`, `{"at":6,`                             => false
  `{"at":7,`, `{"at":41,`                            => false
  `{"at":200,`, `{"at":201,`                         => false
  `"gaps":[135]`, `"gaps":[40,135]`                  => true
  `"gaps":[135]`, `"gaps":[135,40]`                  => false
  `"gaps":[135]`, `"gaps":[135,135]`                 => false
  `"gaps":[135]`, `"gaps":[136]`                     => false
  `"gaps":[135]`, `"gaps":[300]`                     => false
}
