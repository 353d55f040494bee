// The column, divided into layers of one rock type each.
import ./column { Column, is_cut_from }
import ./hole { Hole }
import ./lengths { Span }
import ./rocks { Rock }
import ./runs { Slice }

part proofs/layers

pub type Fill = rock(Rock) | unnamed | missing | unplaced

pub data Layer { depths: Span, fill: Fill }

pub fn Fill.label(self) -> Str {
  match self {
    :rock(rock) => rock.label
    :unnamed => "Not named yet"
    :missing => "Core lost"
    :unplaced => "Lost, not placed"
  }
}

fn fill_of(hole: Hole, slice: Slice) -> Fill {
  proved require if slice is :core(at) { at < hole.rocks.size }
  claim never panics

  match slice {
    :core(at) => if hole.rocks[at] is some(rock) { :rock(rock) } else { :unnamed }
    :missing(_) => :missing
    :unplaced => :unplaced
  }
}

pub fn layers_of(hole: Hole, column: Column) -> List<Layer> {
  proved require is_cut_from(hole.core, column.slices)
  claim are_layers_of(hole, column, result)

  var layers = List<Layer>()
  for i, slice in column.slices {
    invariant (layers.last()?.depths.to else column.top) == column.top + i

    (depth, fill) = (column.top + i, fill_of(hole, slice))
    if layers.last()?.fill == fill {
      layers[layers.size - 1].depths.to = depth + 1
    } else {
      layers.push(Layer { depths: Span { from: depth, to: depth + 1 }, fill })
    }
  }

  layers
}

// The layers fill the column, and each has what was marked on the core at all of its depths. No
// depth is in two of them, and one only ends where the fill changes.
pub spec fn are_layers_of(hole: Hole, column: Column, layers: [Layer]) -> Bool {
  layers.sum(layer => layer.depths.to - layer.depths.from) == column.slices.size
    and every i in 0..column.slices.size {
      any layer in layers { layer.depths.from <= column.top + i < layer.depths.to }
    }
    and every layer in layers { is_as_marked(hole, column, layer) }
    and every lower in 0..layers.size {
      every upper in 0..lower { layers[upper].depths.to <= layers[lower].depths.from }
    }
    and every i in 1..layers.size {
      layers[i - 1].depths.to == layers[i].depths.from and layers[i - 1].fill != layers[i].fill
    }
    and (layers.first()?.depths.from else column.top) == column.top
    and (layers.last()?.depths.to else column.top) == column.top + column.slices.size
}

spec fn is_as_marked(hole: Hole, column: Column, layer: Layer) -> Bool {
  (from, to) = (layer.depths.from - column.top, layer.depths.to - column.top)
  0 <= from < to <= column.slices.size
    and every i in from..to { describes(hole, layer.fill, column.slices[i]) }
}

// This mustn't call `fill_of`, or it would agree with a mistake there.
spec fn describes(hole: Hole, fill: Fill, slice: Slice) -> Bool {
  match fill {
    :rock(rock) => slice is :core(at) and hole.rocks.get(at) == some(some(rock))
    :unnamed => slice is :core(at) and hole.rocks.get(at) is some(none)
    :missing => slice is :missing(_)
    :unplaced => slice == :unplaced
  }
}

// Wherever she named the rock, the depth of that core has her name for it, and no other.
pub proof fn a_name_reaches_its_depth(
  hole: Hole,
  column: Column,
  layers: [Layer],
  depth: Int,
  at: Size,
  rock: Rock,
) {
  require are_layers_of(hole, column, layers)
  require column.slices.get(depth - column.top) == :core(at)
  require hole.rocks.get(at) == some(some(rock))
  claim any layer in layers { layer.depths.from <= depth < layer.depths.to }
  claim every layer in layers {
    if layer.depths.from <= depth < layer.depths.to { layer.fill == :rock(rock) }
  }
}
