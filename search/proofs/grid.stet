// Lemmas about the grid's levels, which show that it's shallow and that building it ends.

part of grid

// Every recursion in the package goes down one level of cells with each call, so this bounds the
// stack that it needs.
pub proof fn cells_are_shallow(cell: Cell) {
  claim nests_within(cell, 32)

  nests_within_level(cell, 31)
}

spec fn nests_within(cell: Cell, levels: Int) -> Bool {
  levels >= 1 and every part in cell.parts { nests_within(part, levels - 1) }
}

proof fn nests_within_level(cell: Cell, level: Level) {
  require cell.level <= level
  claim nests_within(cell, level + 1)
  decreases level

  prove every part in cell.parts { nests_within(part, level) } by {
    nests_within_level(part, level - 1)
  }
}

proof fn level_rises_with_bounds(sites: [Site], outer: Bounds) {
  require sites.size > 0, fits_in_a_list(sites.size), every site in sites { outer.has(site.point) }
  claim level_of(bounds_of(sites)) <= level_of(outer)

  inner = bounds_of(sites)
  range_within(outer.low.x, inner.low.x, inner.high.x, outer.high.x, level_of(outer))
  range_within(outer.low.y, inner.low.y, inner.high.y, outer.high.y, level_of(outer))
}

proof fn quarter_has_lower_level(outer: Bounds, quarter: Int, sites: [Site]) {
  require level_of(outer) > 0, sites.size > 0, fits_in_a_list(sites.size)
  require every site in sites {
    outer.has(site.point) and quarter_of(level_of(outer), site.point) == quarter
  }

  claim level_of(bounds_of(sites)) < level_of(outer)

  inner = bounds_of(sites)
  range_within(outer.low.x, inner.low.x, inner.high.x, outer.high.x, level_of(outer))
  range_within(outer.low.y, inner.low.y, inner.high.y, outer.high.y, level_of(outer))
}

proof fn range_within(
  first: Coordinate,
  low: Coordinate,
  high: Coordinate,
  last: Coordinate,
  level: Level,
) {
  require first <= low <= high <= last, axis_level(first, last) <= level
  claim axis_level(low, high) <= level
  claim if level > 0 and is_in_upper_half(level, low) == is_in_upper_half(level, high) {
    axis_level(low, high) < level
  }

  prove (offset(first) ^ offset(last)) < 1 << level
  prove (offset(low) ^ offset(high)) < 1 << level by bits
  prove if level > 0 and is_in_upper_half(level, low) == is_in_upper_half(level, high) {
    (offset(low) ^ offset(high)) < 1 << (level - 1)
  } by bits
}
