// Why rounding each share up, in turn, leaves them all even.
part of losses

spec fn left_after(whole: Int, count: Int, done: Int) -> Int {
  require count > 0

  whole / count * (count - done) + max(0, whole % count - done)
}

spec fn is_rising(places: [Size]) -> Bool {
  every j in 0..places.size {
    every i in 0..j { places[i] < places[j] }
  }
}

proof fn filtering_keeps_order(places: [Size], is_kept: fn(Size) -> Bool) {
  require is_rising(places)
  claim is_rising(places.filter(is_kept))

  if places.size > 0 { filtering_keeps_order(places[..places.size - 1], is_kept) }
}
