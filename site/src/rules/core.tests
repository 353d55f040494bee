import ./samples { small_core }

test "blocks, gaps and the empty ends of rows aren't recovered core" {
  expect small_core().recovered(0, 162) == 150
  expect small_core().recovered(162, 271) == 100
}

test "a piece ends at the next break, or where its rock does" {
  core = small_core()
  expect core.piece_at(39) == Span { from: 7, to: 40 }
  expect core.piece_at(40) == Span { from: 40, to: 46 }
  expect core.piece_at(110) == Span { from: 105, to: 130 }
  expect core.piece_at(270) == Span { from: 240, to: 271 }
  expect core.piece_at(each(-1, 3, 132, 199, 400)) is none
}
