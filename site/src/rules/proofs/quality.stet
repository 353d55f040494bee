// Why adding up the long sticks counts the sound centimeters.
part of quality

spec fn is_in_long_stick(sticks: [Span], depth: Int) -> Bool {
  any stick in sticks {
    stick.from <= depth < stick.to and stick.to - stick.from >= 10
  }
}

proof fn sound_is_in_long_sticks(
  column: Column,
  fractures: [Fracture],
  sticks: [Span],
  depth: Int,
) {
  require are_sticks_of(column, fractures, sticks)
  claim is_sound(column, fractures, depth) == is_in_long_stick(sticks, depth)

  if sticks.first_where(it => it.from <= depth < it.to) is some(stick) {
    if stick.to - stick.from >= 10 {
      from = min(depth, stick.to - 10)
      prove is_whole(column, fractures, from, from + 10)
    }
  }
}

proof fn overlaps_add_up(sticks: [Span], from: Int, to: Int) {
  require are_apart(sticks)
  claim long_overlap(sticks, from, to)
    == range_list(from, to).count(depth => is_in_long_stick(sticks, depth))
  decreases max(0, to - from)

  if from < to {
    overlaps_add_up(sticks, from, to - 1)
    one_more_centimeter(sticks, from, to - 1)
  }
}

proof fn one_more_centimeter(sticks: [Span], from: Int, to: Int) {
  require are_apart(sticks) and from <= to
  claim long_overlap(sticks, from, to + 1)
    == long_overlap(sticks, from, to) + Int(is_in_long_stick(sticks, to))

  if sticks.size > 0 { one_more_centimeter(sticks[..sticks.size - 1], from, to) }
}

proof fn sticks_measure_soundness(
  column: Column,
  fractures: [Fracture],
  sticks: [Span],
  from: Int,
  to: Int,
) {
  require are_sticks_of(column, fractures, sticks)
  claim long_overlap(sticks, from, to) == sound_between(column, fractures, from, to)

  overlaps_add_up(sticks, from, to)
  prove every depth in from..to {
    is_sound(column, fractures, depth) == is_in_long_stick(sticks, depth)
  } by {
    sound_is_in_long_sticks(column, fractures, sticks, depth)
  }
}

proof fn sound_core_was_recovered(column: Column, fractures: [Fracture], from: Int, to: Int) {
  require column.top <= from <= to <= column.top + column.slices.size
  claim sound_between(column, fractures, from, to)
    <= column.slices[from - column.top..to - column.top].count(slice => slice.is_core())
  decreases to - from

  if from < to {
    sound_core_was_recovered(column, fractures, from, to - 1)
    prove has_core(column, to - 1)
      or not (is_joined(column, fractures, to - 1) or is_joined(column, fractures, to))
  }
}

pub proof fn sticks_measure_every_run(column: Column, fractures: [Fracture], sticks: [Span]) {
  require are_sticks_of(column, fractures, sticks)
  claim every stick in sticks { 0 <= stick.from <= stick.to <= max_depth }

  claim every run in column.runs {
    (from, to) = (run.upper.depth, run.lower.depth)
    sound = sound_between(column, fractures, from, to)
    long_overlap(sticks, from, to) == sound and sound <= run.recovered()
  } by {
    sticks_measure_soundness(column, fractures, sticks, run.upper.depth, run.lower.depth)
    sound_core_was_recovered(column, fractures, run.upper.depth, run.lower.depth)
  }
}
