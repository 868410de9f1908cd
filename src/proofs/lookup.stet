// Why a binary search finds the sector that has a point.
part of visibility

// How far around from the first sector this one starts.
spec fn heading(sectors: [Sector], at: Int) -> Int {
  if 0 <= at < sectors.size { bearing(sectors[0].from, sectors[at].from) } else { 0 }
}

proof fn fan_is_in_order(sectors: [Sector]) {
  require is_fan(sectors)
  claim every sector in sectors { is_direction(sector.from) }
  claim heading(sectors, 0) == 0 and every ray: Vector { bearing(sectors[0].from, ray) >= 0 }
  claim every later in 0..sectors.size {
    every earlier in 0..later { heading(sectors, earlier) < heading(sectors, later) }
  } by {
    headings_grow(sectors, earlier, later)
  }
}

// If a sector wrapped around, it or the next one would share a ray with the first.
proof fn headings_grow(sectors: [Sector], earlier: Int, later: Int) {
  require is_fan(sectors), 0 <= earlier < later < sectors.size
  claim heading(sectors, earlier) < heading(sectors, later)
  decreases later

  if earlier < later - 1 { headings_grow(sectors, earlier, later - 1) }
  spec (first, previous, next) = (sectors[0], sectors[later - 1], sectors[later])
  compare_with_sides(first.from, previous.from, previous.to, first.from)
  compare_with_sides(first.from, next.from, next.to, first.from)
}

proof fn only_two_can_hold(sectors: [Sector], offset: Vector, at: Int) {
  spec previous = if at == 0 { sectors.size - 1 } else { at - 1 }

  require is_fan(sectors), is_direction(offset), is_found(sectors, offset, at)

  claim is_in_fan(sectors, offset)
    == (is_in_triangle(sectors[at], offset) or is_in_triangle(sectors[previous], offset))

  prove every other, sector in sectors {
    if is_in_triangle(sector, offset) { other == at or other == previous }
  } by {
    holder_is_near(sectors, offset, at, other)
  }
}

// Whether this is the last sector that starts no later than the ray.
spec fn is_found(sectors: [Sector], ray: Vector, at: Int) -> Bool {
  0 <= at < sectors.size
    and heading(sectors, at) <= bearing(sectors[0].from, ray)
    and (at + 1 == sectors.size or bearing(sectors[0].from, ray) < heading(sectors, at + 1))
}

proof fn holder_is_near(sectors: [Sector], offset: Vector, at: Int, holder: Int) {
  require is_fan(sectors), is_direction(offset), is_found(sectors, offset, at)
  require 0 <= holder < sectors.size, is_in_triangle(sectors[holder], offset)
  claim holder == at or holder == at - 1 or (at == 0 and holder == sectors.size - 1)

  spec (first, sector) = (sectors[0], sectors[holder])
  fan_is_in_order(sectors)
  prove holder == 0 or not is_between(sector.from, sector.to, first.from)
  compare_with_sides(first.from, sector.from, sector.to, first.from)
  compare_with_sides(first.from, sector.from, sector.to, offset)
}
