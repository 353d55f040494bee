import ./samples { logged_hole }

test "only the natural breaks are fractures, and one at a loss is at the top of the core below" {
  hole = logged_hole()
  expect fractures_of(hole, Column(hole)).map(it => (it.depth, it.is_stained))
    == [(1033, false), (1039, true), (1053, true), (1153, false), (1186, false)]
}
