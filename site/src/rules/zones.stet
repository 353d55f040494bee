// The most broken stretches of the hole, which is where water is likeliest to enter.
import ./core { Core }
import ./fractures { Fracture }
import ./lengths { Span }

// A zone has at least this many fractures, with no more than this much core from one to the next.
pub const least_fractures = 3
pub const widest_spacing = 15

pub data Zone { depths: Span, positions: Span, fractures: Size, stained: Size }

// Lost core doesn't keep two fractures apart, since it's the most shattered rock that washes away.
fn clusters(core: Core, fractures: [Fracture]) -> List<List<Fracture>> {
  var found = List<List<Fracture>>()
  for i, fracture in fractures {
    if i > 0 and core.recovered(fractures[i - 1].at, fracture.at) <= widest_spacing {
      found[found.size - 1].push(fracture)
    } else {
      found.push([fracture])
    }
  }

  found
}

fn zone_of(cluster: [Fracture]) -> Zone {
  (first, last) = (cluster[0], cluster[cluster.size - 1])
  Zone {
    depths: Span { from: first.depth, to: last.depth },
    positions: Span { from: first.at, to: last.at },
    fractures: cluster.size,
    stained: cluster.count(fracture => fracture.is_stained),
  }
}

// The zone with the most fractures is first. A tie goes to the more stained, and then the
// shallower.
pub fn zones_of(core: Core, fractures: [Fracture]) -> List<Zone> {
  claim every i in 1..result.size { result[i - 1].fractures >= result[i].fractures }
  claim if fractures.is_empty() { result.is_empty() }

  clusters(core, fractures)
    .filter(cluster => cluster.size >= least_fractures)
    .map(cluster => zone_of(cluster))
    .sorted_by(zone => (-zone.fractures, -zone.stained))
}
