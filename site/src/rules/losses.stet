// How the core that a run has lost is divided among the places that were marked in it.
import ./hole { Loss }
import ./lengths { Span }

part proofs/losses

spec fn measured_length(loss: Loss?) -> Int {
  if loss is some(:measured(length)) { length } else { 0 }
}

// A measured loss asks for its length. The others share the rest evenly, and the odd centimeters
// go to those at the top.
pub spec fn asked_at(losses: Map<Size, Loss>, positions: Span, lost: Int, at: Size) -> Int {
  places = losses.keys().sorted().filter(it => positions.from <= it < positions.to)
  sharing = places.filter(it => losses.get(it) == :share)
  rank = sharing.find(at) else return measured_length(losses.get(at))
  even_share(max(0, lost - places.sum(it => measured_length(losses.get(it)))), sharing.size, rank)
}

spec fn even_share(whole: Int, count: Int, rank: Int) -> Int {
  opaque

  require count > 0

  whole / count + Int(rank < whole % count)
}

// How much core each loss that's marked in a run asks for, given that the run has lost `lost`.
pub fn asked_lengths(losses: Map<Size, Loss>, positions: Span, lost: Size) -> Map<Size, Size> {
  claim every at: Size {
    if positions.has(at) {
      (result.get(at) else 0) == asked_at(losses, positions, lost, at)
    }
  }

  proof filtering_keeps_order(losses.keys().sorted(), at => positions.has(at))
  places = losses.keys().sorted().filter(at => positions.has(at))
  var lengths = Map<Size, Size>(), spare = lost
  for done, at in places {
    invariant spare == max(0, lost - places[..done].sum(it => measured_length(losses.get(it))))
    invariant every it: Size {
      (lengths.get(it) else 0)
        == if places[..done].has(it) { measured_length(losses.get(it)) } else { 0 }
    }

    if losses.get(at) is some(:measured(length)) {
      lengths[at] = length
      spare -= min(spare, length)
    }
  }

  proof filtering_keeps_order(places, at => losses.get(at) == :share)
  sharing = places.filter(at => losses.get(at) == :share)
  share_out(edit lengths, sharing, spare)
  prove places == losses.keys().sorted().filter(it => positions.from <= it < positions.to)
  prove every at: Size {
    if positions.has(at) and losses.has(at) { places.has(at) }
  }

  prove every at: Size {
    if positions.has(at) and not sharing.has(at) {
      (lengths.get(at) else 0) == measured_length(losses.get(at))
    }
  }

  prove every at: Size {
    if sharing.find(at) is some(rank) {
      (lengths.get(at) else 0) == even_share(spare, sharing.size, rank)
    }
  }

  lengths
}

fn share_out(edit lengths: Map<Size, Size>, places: [Size], whole: Size) {
  proved require is_rising(places)
  claim every rank, at in places {
    lengths.get(at) is some(length) and length == even_share(whole, places.size, rank)
  }

  claim every at: Size { places.has(at) or lengths.get(at) == (old lengths).get(at) }

  // No centimeter is dropped or made up by rounding.
  claim places.is_empty()
    or range_list(0, places.size).sum(rank => even_share(whole, places.size, rank)) == whole

  var spare = whole
  for done, at in places {
    invariant places.is_empty() or spare == left_after(whole, places.size, done)
    invariant places.is_empty()
      or range_list(0, done).sum(rank => even_share(whole, places.size, rank)) + spare == whole
    invariant every rank in 0..done {
      lengths.get(places[rank]) is some(length) and length == even_share(whole, places.size, rank)
    }

    share = spare.ceil_div(places.size - done)

    // Without this, the search gets lost in the division.
    prove share == even_share(whole, places.size, done)
    lengths[at] = share
    spare -= share
  }
}
