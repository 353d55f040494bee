import ./samples { small_core, small_hole }

test "a block has to leave room for the core above it and below it" {
  var hole = small_hole()
  expect hole.mark_block(Block { at: 162, depth: 1149 }) fails Clash {
    other: Block { at: 0, depth: 1000 },
    core: 150,
  }

  expect hole.mark_block(Block { at: 162, depth: 1191 }) fails Clash {
    other: Block { at: 271, depth: 1290 },
    core: 100,
  }

  expect hole == small_hole()

  hole.mark_block(Block { at: 162, depth: 1150 })
  hole.mark_block(Block { at: 162, depth: 1190 })
  expect hole.blocks.values() == [1000, 1190, 1290]
}

test "a depth that clashes with several blocks is blamed on the nearest" {
  var hole = small_hole()
  expect hole.mark_block(Block { at: 271, depth: 5 }) fails Clash {
    other: Block { at: 162, .. },
    ..,
  }
}

test "a rock's name replaces the one before, and only goes on rock" {
  var hole = small_hole()
  hole.name_rock(Span { from: -5, to: 900 }, Rock.granite)
  hole.name_rock(Span { from: 128, to: 136 }, Rock.dolerite)
  expect [3, 127, 128, 132, 135, 136].map(at => hole.rocks[at]?.name else "")
    == ["", "granite", "dolerite", "", "dolerite", "granite"]
}

test "the end of a row or a run can't be called a fracture, and nor can solid rock" {
  var hole = Hole(small_core())
  for at in [7, 20, 40, 100, 169, 200] { hole.mark_break(at, :natural) }
  expect hole.breaks.keys() == [40]
}
