// Why only one list of fractures meets `are_fractures_of`.
part of fractures

pub proof fn same_fractures(a: Hole, b: Hole, column: Column, one: [Fracture], other: [Fracture]) {
  require have_same_natural_marks(a, b)
  require are_fractures_of(a, column, one) and are_fractures_of(b, column, other)
  claim one == other
}
