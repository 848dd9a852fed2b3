// A spatial grid whose crowded cells each hold a finer two-by-two grid. One cell size for the whole
// plane would put a dense cluster in a single cell as soon as there was a distant point.
//
// The lines between cells are fixed. One square of side 2^31 covers every coordinate, and is halved
// again and again. A square's level is the number of halvings that would take its side down to 1.

import ../geometry/plane { Bounds, Coordinate, Point, max_coordinate }

const cell_capacity = 16

// A point, and its position in the caller's list.
pub data Site { index: Size, point: Point }

type Level = Int where 0 <= it <= 31

// A cell has either sites or smaller cells. Its bounds fit tightly around all that it holds. Its
// level is that of the smallest square around them, or 0 if it has no parts.
pub type Cell {
  level: Level,
  pub readonly bounds: Bounds,
  pub readonly sites: List<Site>,
  pub readonly parts: List<Cell>,
}
  claim every site: Site {
    if is_among(@sites, @parts, site) { @bounds.has(site.point) }
  }
  claim is_rising(@sites)
  claim @sites.is_empty() or @parts.is_empty()
  claim are_apart(@parts)
  claim every part in @parts { part.level < @level }

spec fn is_rising(sites: [Site]) -> Bool {
  every j in 0..sites.size {
    every i in 0..j { sites[i].index < sites[j].index }
  }
}

// Whether a site is in this cell, at any depth.
pub spec fn Cell.holds(self, site: Site) -> Bool { is_among(@sites, @parts, site) }

// Whether a search of this cell sees a site, if it ignores the one with some index.
pub spec fn Cell.shows(self, site: Site, ignored: Size?) -> Bool {
  @holds(site) and site.index != ignored
}

spec fn is_among(sites: [Site], parts: [Cell], site: Site) -> Bool {
  sites.has(site) or any part in parts { is_among(part.sites, part.parts, site) }
}

// Whether no site is in two of the cells.
spec fn are_apart(cells: [Cell]) -> Bool {
  every j in 0..cells.size {
    every i in 0..j {
      every site: Site { not (cells[i].holds(site) and cells[j].holds(site)) }
    }
  }
}

pub spec fn has_no_repeats(sites: [Site]) -> Bool { sites.all_distinct(site => site) }

pub spec fn Cell.holds_exactly(self, points: [Point]) -> Bool {
  points.size <= 1 << 56 and every site: Site {
    @holds(site) == (site.index < points.size and points[site.index] == site.point)
  }
}

// Returns the outermost cell.
pub fn of(points: [Point]) -> Cell {
  claim result.holds_exactly(points)

  cell_of(List.filled_by(points.size, index => Site { index, point: points[index] }))
}

// allow(deep-input): `cells_are_shallow` proves that cells nest at most 32 deep.
fn cell_of(take sites: List<Site>) -> Cell {
  proved require is_rising(sites)
  claim every site: Site { result.holds(site) == (old sites).has(site) }
  claim is_tight(result.bounds, old sites)
  claim terminates
  decreases sites.size

  bounds = bounds_of(sites)
  level = level_of(bounds)
  if sites.size <= cell_capacity or level == 0 { return leaf_of(sites) }

  var parts = List<Cell>()
  for quarter in 0..4 {
    invariant every site: Site {
      (any part in parts { part.holds(site) })
        == (sites.has(site) and quarter_of(level, site.point) < quarter)
    }

    invariant are_apart(parts)

    members = sites.filter(site => quarter_of(level, site.point) == quarter)
    if not members.is_empty() { parts.push(cell_of(members)) }
  }

  Cell { level, bounds, sites: [], parts }
}

fn leaf_of(take sites: List<Site>) -> Cell {
  proved require is_rising(sites)

  Cell { level: 0, bounds: bounds_of(sites), sites, parts: [] }
}

// This and `excluding` give the very cell that `of` would build, so edits can't wear a grid down.
pub fn Cell.including(take self, site: Site) -> Cell {
  if @parts.is_empty() {
    return cell_of((@sites + [site]).sorted_by(each => each.index))
  }

  level = @level_with(site.point)
  if level > @level { return joined(level, [self, leaf_of([site])]) }

  var parts = take @parts
  at = parts.find_where(part => part.level_with(site.point) < level)
  grown = if at is some(found) { parts.remove(found).including(site) } else { leaf_of([site]) }
  parts.push(grown)
  joined(level, parts)
}

pub fn Cell.excluding(take self, site: Site) -> Cell {
  claim terminates

  if not @bounds.has(site.point) { return self }
  if @parts.is_empty() { return leaf_of(@sites.filter(other => other != site)) }

  var parts = List<Cell>()
  for part in take @parts {
    rest = part.excluding(site)
    if not (rest.sites.is_empty() and rest.parts.is_empty()) { parts.push(rest) }
  }

  if parts.all(part => part.parts.is_empty())
      and parts.sum(part => part.sites.size) <= cell_capacity {
    return leaf_of(parts.flat_map(part => part.sites).sorted_by(each => each.index))
  }

  if parts.size == 1 { parts.remove(0) } else { joined(@level, parts) }
}

fn Cell.level_with(self, point: Point) -> Level { max(@level, level_of(@bounds.including(point))) }

// The cell whose parts are these, which are in different quarters of a square at the level.
fn joined(level: Level, take parts: List<Cell>) -> Cell {
  parts.sort_by(part => quarter_of(level, part.bounds.low))
  var bounds = parts[0].bounds
  for part in parts {
    bounds = bounds.including(part.bounds.low).including(part.bounds.high)
  }

  Cell { level, bounds, sites: [], parts }
}

fn bounds_of(sites: [Site]) -> Bounds {
  claim every site in sites { result.has(site.point) }
  claim is_tight(result, sites)

  start = sites.first()?.point else Point { x: 0, y: 0 }  // With no sites, any bounds will do.
  var bounds = Bounds { low: start, high: start }
  for site in sites { bounds = bounds.including(site.point) }
  bounds
}

// Whether there's a site on each of the four edges, if there are any sites.
spec fn is_tight(bounds: Bounds, sites: [Site]) -> Bool {
  if sites.is_empty() { return true }
  sites.any(site => site.point.x == bounds.low.x)
    and sites.any(site => site.point.x == bounds.high.x)
    and sites.any(site => site.point.y == bounds.low.y)
    and sites.any(site => site.point.y == bounds.high.y)
}

// The level of the smallest square that has the bounds inside it.
fn level_of(bounds: Bounds) -> Level {
  x_bits = offset(bounds.low.x) ^ offset(bounds.high.x)
  y_bits = offset(bounds.low.y) ^ offset(bounds.high.y)
  (x_bits | y_bits).bit_width()
}

// Which quarter a point is in, of the square around it at a level.
fn quarter_of(level: Level, point: Point) -> Int {
  half = (1 << level) / 2
  Int((offset(point.x) & half) != 0) + 2 * Int((offset(point.y) & half) != 0)
}

// The distance from the outermost square's edge.
fn offset(coordinate: Coordinate) -> Int { coordinate + max_coordinate }

// The position of the part that a search around the point should start with, if there are parts.
pub fn Cell.nearest_part(self, point: Point) -> Size? {
  claim if result is some(at) { at < @parts.size } else { @parts.is_empty() }

  @parts.find_min_by(part => part.bounds.nearest_to(point).squared_distance(point))
}

// Lists the sites cell by cell, so that those near each other mostly come together.
pub fn Cell.all_sites(self) -> List<Site> {
  claim every site: Site { result.has(site) == @holds(site) }
  claim has_no_repeats(result)

  var sites = copy @sites
  for at, part in @parts {
    invariant every site: Site {
      sites.has(site) == (@sites.has(site) or any i in 0..at { @parts[i].holds(site) })
    }

    sites.append(part.all_sites())
  }

  sites
}

// Every recursion in the package goes down one level of cells with each call, so this bounds the
// stack that it needs.
pub proof fn cells_are_shallow(cell: Cell) {
  claim nests_within(cell, 32)

  nests_within_level(cell, 31)
}

spec fn nests_within(cell: Cell, levels: Int) -> Bool {
  levels >= 1 and every part in cell.parts { nests_within(part, levels - 1) }
}

proof fn nests_within_level(cell: Cell, level: Level) {
  require cell.level <= level
  claim nests_within(cell, level + 1)
  decreases level

  prove every part in cell.parts { nests_within(part, level) } by {
    nests_within_level(part, level - 1)
  }
}
