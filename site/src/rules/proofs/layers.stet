// Why only one list of layers meets `are_layers_of`.
part of layers

pub proof fn same_layers(a: Hole, b: Hole, column: Column, one: [Layer], other: [Layer]) {
  require a.rocks == b.rocks and are_layers_of(a, column, one) and are_layers_of(b, column, other)
  claim one == other

  prove every i in 0..min(one.size, other.size) { one[i] == other[i] } by {
    same_layer(a, b, column, one, other, i)
    same_layer(b, a, column, other, one, i)
  }
}

proof fn same_layer(a: Hole, b: Hole, column: Column, one: [Layer], other: [Layer], i: Int) {
  require a.rocks == b.rocks and are_layers_of(a, column, one) and are_layers_of(b, column, other)
  require 0 <= i < one.size and i < other.size and one[i].depths.from == other[i].depths.from
  claim one[i].fill == other[i].fill and one[i].depths.to >= other[i].depths.to

  prove describes(a, one[i].fill, column.slices[one[i].depths.from - column.top])

  if one[i].depths.to < other[i].depths.to {
    prove describes(a, one[i + 1].fill, column.slices[one[i].depths.to - column.top])
  }
}
