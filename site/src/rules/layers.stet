// The column, divided into layers of one rock type each.
import ./column { Column }
import ./hole { Hole }
import ./lengths { Span }
import ./rocks { Rock }
import ./runs { Slice }

pub type Fill = rock(Rock) | unnamed | missing | unplaced

pub data Layer { depths: Span, fill: Fill }

pub fn Fill.label(self) -> Str {
  match self {
    :rock(rock) => rock.label
    :unnamed => "Not named yet"
    :missing => "Core lost"
    :unplaced => "Lost, not placed"
  }
}

fn fill_of(hole: Hole, slice: Slice) -> Fill {
  match slice {
    :core(at) => if hole.rocks[at] is some(rock) { :rock(rock) } else { :unnamed }
    :missing(_) => :missing
    :unplaced => :unplaced
  }
}

pub fn layers_of(hole: Hole, column: Column) -> List<Layer> {
  // No depth is in two layers, so none has two rock types.
  claim every lower in 0..result.size {
    every upper in 0..lower { result[upper].depths.to <= result[lower].depths.from }
  }

  // The layers fill the column, and each has what was marked on the core at all of its depths.
  claim result.sum(layer => layer.depths.to - layer.depths.from) == column.slices.size
  claim every layer in result { is_as_marked(hole, column, layer) }

  var layers = List<Layer>()
  for i, slice in column.slices {
    invariant (layers.last()?.depths.to else column.top) == column.top + i

    (depth, fill) = (column.top + i, fill_of(hole, slice))
    if layers.last()?.fill == fill {
      layers[layers.size - 1].depths.to = depth + 1
    } else {
      layers.push(Layer { depths: Span { from: depth, to: depth + 1 }, fill })
    }
  }

  layers
}

spec fn is_as_marked(hole: Hole, column: Column, layer: Layer) -> Bool {
  (from, to) = (layer.depths.from - column.top, layer.depths.to - column.top)
  0 <= from < to <= column.slices.size
    and every i in from..to { fill_of(hole, column.slices[i]) == layer.fill }
}
