// Why runs that are laid end to end have the rock in order.
part of column

proof fn rock_joins(core: Core, from: Size, middle: Size, to: Size) {
  require from <= middle <= to
  claim rock_between(core, from, to)
    == rock_between(core, from, middle) + rock_between(core, middle, to)
}

proof fn rock_is_in_order(core: Core, from: Size, to: Size, slices: [Slice]) {
  require core_in(slices) == rock_between(core, from, to)
  claim is_in_order(slices)
  claim is_cut_from(core, slices)
}

pub proof fn same_column(a: Hole, b: Hole, one: Column, other: Column) {
  require a.core.rocks == b.core.rocks
    and identical(a.blocks, b.blocks)
    and identical(a.losses, b.losses)
  require is_column_of(a, one) and is_column_of(b, other)
  claim one == other

  prove every i in 0..one.runs.size { one.runs[i] == other.runs[i] }
}
