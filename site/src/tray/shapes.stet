// The outlines of pieces of core. A break's shape is the evidence for its cause: a natural one is
// slanting, smooth and open, while a fresh one is square, ragged and tight.
import random
import ../rules/core { Break, Cause, Core, stretches }
import ../rules/lengths { Span }
import ../rules/rocks { Rock }
import ./layout { core_height, units_per_cm }

// A line across the core, as points from its top to its bottom.
type Edge = List<(F64, F64)>

pub data Part { rock: Rock, outline: Text }
pub data Face { cause: Cause, line: Text }
pub data Piece { key at: Size, outline: Text, parts: List<Part>, faces: [Face; 2] }

// An edge's shape comes from its seed, so the two sides of a break match.
fn edge(x: F64, seed: Int, is_natural: Bool) -> Edge {
  var rng = random.new(seed)
  lean = if rng.chance(0.7) { 1.0 } else { -1.0 }
  slant = lean * if is_natural { 13.0 + 15.0 * rng.float() } else { 2.0 * rng.float() }
  (steps, roughness) = if is_natural { (5, 2.6) } else { (12, 4.5) }
  List.filled_by(steps + 1, step => {
    down = F64(step) / F64(steps)
    (x + slant * (0.5 - down) + roughness * (rng.float() - 0.5), down * F64(core_height))
  })
}

// `side` is 1 for the piece after the break, and -1 for the one before it.
fn face_edge(x: Int, found: Break, side: F64) -> Edge {
  is_natural = found.cause is :natural | :stained
  edge(F64(x) + side * if is_natural { 2.6 } else { 1.1 }, found.at, is_natural)
}

fn path(points: [(F64, F64)]) -> Text {
  "M" + points.map(((x, y)) => "{x.to_fixed(1)} {y.to_fixed(1)}").join("L")
}

fn outline(left: Edge, right: Edge) -> Text { path(left + right.reversed()) + "Z" }

fn piece(core: Core, first: Break, span: Span) -> Piece {
  last = core.breaks.first_where(it => it.at >= span.to) else Break { at: span.to, cause: :run_end }
  left = face_edge(0, first, 1.0)
  right = face_edge(span.length() * units_per_cm, last, -1.0)

  // Each rock is drawn from where it begins to the end of the piece, over the one before.
  parts = stretches(core.rocks, span).map(((stretch, rock)) => {
    x = F64((stretch.from - span.from) * units_per_cm)
    contact = if stretch.from == span.from { left } else { edge(x, stretch.from, true) }
    Part { rock, outline: outline(contact, right) }
  })

  faces = [
    Face { cause: first.cause, line: path(left) },
    Face { cause: last.cause, line: path(right) },
  ]
  Piece { at: first.at, outline: outline(left, right), parts, faces }
}

// The pieces that begin in a span.
pub fn pieces(core: Core, span: Span) -> List<Piece> {
  core.breaks
    .filter(it => span.has(it.at))
    .filter_map(it => piece(core, it, try core.piece_at(it.at)))
}
