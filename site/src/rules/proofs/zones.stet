// Why only one list of zones meets `are_zones_of`.
part of zones

pub proof fn same_zones(a: Core, b: Core, fractures: [Fracture], one: [Zone], other: [Zone]) {
  require a.rocks == b.rocks
    and are_zones_of(a, fractures, one)
    and are_zones_of(b, fractures, other)
  claim one == other

  has_every_zone(a, b, fractures, one, other)
  has_every_zone(b, a, fractures, other, one)
  same_members_sorted(one, other, (x, y) => outranks(x, y))
}

proof fn has_every_zone(a: Core, b: Core, fractures: [Fracture], one: [Zone], other: [Zone]) {
  require a.rocks == b.rocks
    and are_zones_of(a, fractures, one)
    and are_zones_of(b, fractures, other)
  claim every zone in one { other.has(zone) }

  prove every i in 0..fractures.size + 1 {
    follows_closely(a, fractures, i) == follows_closely(b, fractures, i)
  }
}
