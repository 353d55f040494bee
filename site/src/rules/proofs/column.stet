// Why runs that are laid end to end have the rock in order.
part of column

proof fn rock_joins(core: Core, from: Size, middle: Size, to: Size) {
  require from <= middle <= to
  claim rock_between(core, from, to)
    == rock_between(core, from, middle) + rock_between(core, middle, to)
}

proof fn rock_is_in_order(core: Core, from: Size, to: Size, slices: [Slice]) {
  require core_in(slices) == rock_between(core, from, to)
  claim is_in_order(slices)
  claim is_cut_from(core, slices)
}
