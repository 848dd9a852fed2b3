// A spatial grid whose crowded cells each hold a finer two-by-two grid. One cell size for the whole
// plane would put a dense cluster in a single cell as soon as there was a distant point.

import ../geometry/plane { Bounds, Point }

const cell_capacity = 16

// A point, and its position in the caller's list.
pub data Site { index: Size, point: Point }

// A cell has either sites or smaller cells. Its bounds fit tightly around all that it holds.
pub type Cell {
  pub readonly bounds: Bounds,
  pub readonly sites: List<Site>,
  pub readonly parts: List<Cell>,
}
  claim every site: Site {
    if is_among(@sites, @parts, site) { @bounds.has(site.point) }
  }
  claim is_rising(@sites)
  claim @sites.is_empty() or @parts.is_empty()
  claim are_apart(@parts)
  claim @parts.is_empty() or @bounds.longer_side() > 0
  claim every part in @parts { 2 * part.bounds.longer_side() <= @bounds.longer_side() }

spec fn is_rising(sites: [Site]) -> Bool {
  every j in 0..sites.size {
    every i in 0..j { sites[i].index < sites[j].index }
  }
}

// Whether a site is in this cell, at any depth.
pub spec fn Cell.holds(self, site: Site) -> Bool { is_among(@sites, @parts, site) }

spec fn is_among(sites: [Site], parts: [Cell], site: Site) -> Bool {
  sites.has(site) or any part in parts { is_among(part.sites, part.parts, site) }
}

// Whether no site is in two of the cells.
spec fn are_apart(cells: [Cell]) -> Bool {
  every j in 0..cells.size {
    every i in 0..j {
      every site: Site { not (cells[i].holds(site) and cells[j].holds(site)) }
    }
  }
}

pub spec fn has_no_repeats(sites: [Site]) -> Bool { sites.all_distinct(site => site) }

pub spec fn Cell.holds_exactly(self, points: [Point]) -> Bool {
  points.size <= 1 << 56 and every site: Site {
    @holds(site) == (site.index < points.size and points[site.index] == site.point)
  }
}

// Returns the outermost cell.
pub fn of(points: [Point]) -> Cell {
  claim result.holds_exactly(points)

  cell_of(List.filled_by(points.size, index => Site { index, point: points[index] }))
}

// allow(deep-input): `cells_are_shallow` proves that cells nest at most 32 deep.
fn cell_of(take sites: List<Site>) -> Cell {
  proved require is_rising(sites)
  claim every site: Site { result.holds(site) == (old sites).has(site) }
  claim is_tight(result.bounds, old sites)
  claim terminates
  decreases sites.size

  bounds = bounds_of(sites)
  if sites.size <= cell_capacity or bounds.longer_side() == 0 {
    return Cell { bounds, sites, parts: [] }
  }

  var parts = List<Cell>()
  for quarter in 0..4 {
    invariant every site: Site {
      (any part in parts { part.holds(site) })
        == (sites.has(site) and quarter_of(bounds, site.point) < quarter)
    }

    invariant are_apart(parts)

    members = sites.filter(site => quarter_of(bounds, site.point) == quarter)
    if not members.is_empty() { parts.push(cell_of(members)) }
  }

  Cell { bounds, sites: [], parts }
}

fn bounds_of(sites: [Site]) -> Bounds {
  claim every site in sites { result.has(site.point) }
  claim is_tight(result, sites)

  start = sites.first()?.point else Point { x: 0, y: 0 }  // With no sites, any bounds will do.
  var bounds = Bounds { low: start, high: start }
  for site in sites { bounds = bounds.including(site.point) }
  bounds
}

// Whether there's a site on each of the four edges, if there are any sites.
spec fn is_tight(bounds: Bounds, sites: [Site]) -> Bool {
  if sites.is_empty() { return true }
  sites.any(site => site.point.x == bounds.low.x)
    and sites.any(site => site.point.x == bounds.high.x)
    and sites.any(site => site.point.y == bounds.low.y)
    and sites.any(site => site.point.y == bounds.high.y)
}

// The quarters are square, so that a thin cell isn't cut into thinner ones.
fn quarter_of(bounds: Bounds, point: Point) -> Int {
  half = bounds.longer_side() / 2
  Int(point.x - bounds.low.x > half) + 2 * Int(point.y - bounds.low.y > half)
}

// The position of the part that a search around the point should start with, if there are parts.
pub fn Cell.nearest_part(self, point: Point) -> Size? {
  claim if result is some(at) { at < @parts.size } else { @parts.is_empty() }

  @parts.find_min_by(part => part.bounds.nearest_to(point).squared_distance(point))
}

// Lists the sites cell by cell, so that those near each other mostly come together.
pub fn Cell.all_sites(self) -> List<Site> {
  claim every site: Site { result.has(site) == @holds(site) }
  claim has_no_repeats(result)

  var sites = copy @sites
  for at, part in @parts {
    invariant every site: Site {
      sites.has(site) == (@sites.has(site) or any i in 0..at { @parts[i].holds(site) })
    }

    sites.append(part.all_sites())
  }

  sites
}

// Every recursion in the package goes down one level of cells with each call, so this bounds the
// stack that it needs.
pub proof fn cells_are_shallow(cell: Cell) {
  claim nests_within(cell, 32)

  small_cell_is_shallow(cell, 31)
}

spec fn nests_within(cell: Cell, levels: Int) -> Bool {
  levels >= 1 and every part in cell.parts { nests_within(part, levels - 1) }
}

proof fn small_cell_is_shallow(cell: Cell, bits: Int) {
  require 0 <= bits <= 31, cell.bounds.longer_side() < 1 << bits
  claim nests_within(cell, bits + 1)
  decreases bits

  prove every part in cell.parts { nests_within(part, bits) } by {
    small_cell_is_shallow(part, bits - 1)
  }
}
