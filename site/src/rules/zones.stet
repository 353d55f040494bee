// The most broken stretches of the hole, which is where water is likeliest to enter.
import ./core { Core }
import ./fractures { Fracture, are_top_down }
import ./lengths { Span, are_apart }

part proofs/zones

// A zone has at least this many fractures, with no more than this much core from one to the next.
pub const least_fractures = 3
pub const widest_spacing = 15

pub data Zone { depths: Span, positions: Span, fractures: Size, stained: Size }

// Whether there's at most 15 cm of core between a fracture and the one above it.
spec fn follows_closely(core: Core, fractures: [Fracture], i: Int) -> Bool {
  0 < i < fractures.size and core.recovered(fractures[i - 1].at, fractures[i].at) <= 15
}

// Whether the fractures with these indexes follow each other closely, and no other is close to
// them.
spec fn is_cluster(core: Core, fractures: [Fracture], from: Int, to: Int) -> Bool {
  0 <= from < to <= fractures.size
    and not follows_closely(core, fractures, from)
    and not follows_closely(core, fractures, to)
    and every i in from + 1..to { follows_closely(core, fractures, i) }
}

spec fn sums_up(zone: Zone, fractures: [Fracture], from: Int, to: Int) -> Bool {
  0 <= from < to <= fractures.size
    and zone.depths.from == fractures[from].depth
    and zone.depths.to == fractures[to - 1].depth
    and zone.positions.from == fractures[from].at
    and zone.positions.to == fractures[to - 1].at
    and zone.fractures == to - from
    and zone.stained == fractures[from..to].count(it => it.is_stained)
}

spec fn outranks(a: Zone, b: Zone) -> Bool {
  if a.fractures != b.fractures { return a.fractures > b.fractures }
  if a.stained != b.stained { return a.stained > b.stained }
  a.depths.from < b.depths.from
}

// The zones are just the clusters of three fractures or more, each once and in order of rank.
pub spec fn are_zones_of(core: Core, fractures: [Fracture], zones: [Zone]) -> Bool {
  (every zone in zones {
    zone.fractures >= 3 and any from in 0..fractures.size {
      is_cluster(core, fractures, from, from + zone.fractures)
        and sums_up(zone, fractures, from, from + zone.fractures)
    }
  })
    and every to in 0..fractures.size + 1 {
      every from in 0..to - 2 {
        if is_cluster(core, fractures, from, to) {
          any zone in zones { sums_up(zone, fractures, from, to) }
        }
      }
    }
    and every later in 0..zones.size {
      every earlier in 0..later { outranks(zones[earlier], zones[later]) }
    }
}

// Each cluster is a span of the fractures' indexes. Lost core doesn't keep two fractures apart,
// since it's the most shattered rock that washes away.
fn clusters(core: Core, fractures: [Fracture]) -> List<Span> {
  claim every cluster in result { is_cluster(core, fractures, cluster.from, cluster.to) }
  claim every i in 0..fractures.size {
    any cluster in result { cluster.from <= i < cluster.to }
  }

  claim are_apart(result)

  var found = List<Span>()
  for i, fracture in fractures {
    invariant (found.last()?.to else 0) == i
    invariant are_apart(found)
    invariant every it in found {
      0 <= it.from < it.to <= i
        and not follows_closely(core, fractures, it.from)
        and (it.to == i or not follows_closely(core, fractures, it.to))
        and every j in it.from + 1..it.to { follows_closely(core, fractures, j) }
    }

    if i > 0 and core.recovered(fractures[i - 1].at, fracture.at) <= widest_spacing {
      found[found.size - 1].to += 1
    } else {
      found.push(Span { from: i, to: i + 1 })
    }
  }

  found
}

fn zone_of(cluster: [Fracture]) -> Zone {
  (first, last) = (cluster[0], cluster[cluster.size - 1])
  Zone {
    depths: Span { from: first.depth, to: last.depth },
    positions: Span { from: first.at, to: last.at },
    fractures: cluster.size,
    stained: cluster.count(fracture => fracture.is_stained),
  }
}

// The zone with the most fractures is first. A tie goes to the more stained, and then the
// shallower.
pub fn zones_of(core: Core, fractures: [Fracture]) -> List<Zone> {
  proved require are_top_down(fractures)
  claim are_zones_of(core, fractures, result)
  claim every i in 1..result.size { result[i - 1].fractures >= result[i].fractures }
  claim if fractures.is_empty() { result.is_empty() }

  clusters(core, fractures)
    .filter(cluster => cluster.length() >= least_fractures)
    .map(cluster => zone_of(fractures[cluster.from..cluster.to]))
    .sorted_by(zone => (-zone.fractures, -zone.stained))
}
