// A spatial grid whose crowded cells each hold a finer two-by-two grid. One cell size for the whole
// plane would put a dense cluster in a single cell as soon as there was a distant point.
//
// The lines between cells are fixed. One square of side 2^31 covers every coordinate, and is halved
// again and again. A square's level is the number of halvings that would take its side down to 1.

import ../geometry/plane { Bounds, Coordinate, Point, max_coordinate }

part proofs/grid

const cell_capacity = 16

// A point, and its position in the caller's list.
pub data Site { index: Size, point: Point }

type Level = Int where 0 <= it <= 31

// A cell has either sites or smaller cells. Its bounds fit tightly around all that it holds. Its
// level is that of the smallest square around them, or 0 if it has no parts.
pub type Cell {
  level: Level,
  pub readonly bounds: Bounds,
  pub readonly sites: List<Site>,
  pub readonly parts: List<Cell>,
}
  claim every site: Site {
    if is_among(@sites, @parts, site) { @bounds.has(site.point) }
  }
  claim is_rising(@sites)
  claim @sites.is_empty() or @parts.is_empty()
  claim are_apart(@parts)
  claim every part in @parts { part.level < @level }

spec fn is_rising(sites: [Site]) -> Bool {
  every j in 0..sites.size {
    every i in 0..j { sites[i].index < sites[j].index }
  }
}

// Whether a site is in this cell, at any depth.
pub spec fn Cell.holds(self, site: Site) -> Bool { is_among(@sites, @parts, site) }

// Whether a search of this cell sees a site, if it ignores the one with some index.
pub spec fn Cell.shows(self, site: Site, ignored: Size?) -> Bool {
  @holds(site) and site.index != ignored
}

spec fn is_among(sites: [Site], parts: [Cell], site: Site) -> Bool {
  sites.has(site) or any part in parts { is_among(part.sites, part.parts, site) }
}

// Whether no site is in two of the cells.
spec fn are_apart(cells: [Cell]) -> Bool {
  every j in 0..cells.size {
    every i in 0..j {
      every site: Site { not (cells[i].holds(site) and cells[j].holds(site)) }
    }
  }
}

pub spec fn has_no_repeats(sites: [Site]) -> Bool { sites.all_distinct(site => site) }

pub spec fn Cell.has_distinct_indexes(self) -> Bool {
  every one: Site {
    every other: Site {
      if @holds(one) and @holds(other) and one.index == other.index { one == other }
    }
  }
}

// Every list in a running program does, but a proof's lists may be of any size. A lemma needs this
// to use an index as a Size, or to pass a list to ordinary code.
pub spec fn fits_in_a_list(count: Int) -> Bool { count <= Size.max_items() }

pub spec fn Cell.holds_exactly(self, points: [Point]) -> Bool {
  fits_in_a_list(points.size) and every site: Site {
    @holds(site) == (site.index < points.size and points[site.index] == site.point)
  }
}

// Returns the outermost cell.
pub fn of(points: [Point]) -> Cell {
  claim result.holds_exactly(points)

  cell_of(List.filled_by(points.size, index => Site { index, point: points[index] }))
}

// allow(deep-input): `cells_are_shallow` proves that cells nest at most 32 deep.
fn cell_of(take sites: List<Site>) -> Cell {
  proved require is_rising(sites)
  claim every site: Site { result.holds(site) == (old sites).has(site) }
  claim result.level <= level_of(bounds_of(old sites))
  claim terminates
  decreases level_of(bounds_of(sites))

  bounds = bounds_of(sites)
  level = level_of(bounds)
  if sites.size <= cell_capacity or level == 0 { return leaf_of(sites) }

  var parts = List<Cell>()
  for quarter in 0..4 {
    invariant every site: Site {
      (any part in parts { part.holds(site) })
        == (sites.has(site) and quarter_of(level, site.point) < quarter)
    }

    members = sites.filter(site => quarter_of(level, site.point) == quarter)
    if members.is_empty() { continue }
    proof quarter_has_lower_level(bounds, quarter, members)
    parts.push(cell_of(members))
  }

  Cell { level, bounds, sites: [], parts }
}

fn leaf_of(take sites: List<Site>) -> Cell {
  proved require is_rising(sites)
  claim every site: Site { result.holds(site) == (old sites).has(site) }

  Cell { level: 0, bounds: bounds_of(sites), sites, parts: [] }
}

// This and `excluding` give the very cell that `of` would build, so edits can't wear a grid down.
// allow(deep-input): `cells_are_shallow` proves that cells nest at most 32 deep.
pub fn Cell.including(take self, site: Site) -> Cell {
  proved require every other: Site {
    if @holds(other) { other.index != site.index }
  }

  claim every other: Site {
    result.holds(other) == ((old self).holds(other) or other == site)
  }

  claim result.level <= (old self).level_with(site.point)
  claim terminates
  decreases @level

  if @parts.is_empty() {
    var sites = copy @sites
    sites.insert(sites.partition_point(other => other.index < site.index), site)
    proof level_rises_with_bounds(sites, @bounds.including(site.point))
    return cell_of(sites)
  }

  level = @level_with(site.point)
  if level > @level { return joined(level, [self, leaf_of([site])]) }

  var parts = take @parts
  at = parts.find_where(part => part.level_with(site.point) < level)
  grown = if at is some(found) { parts.remove(found).including(site) } else { leaf_of([site]) }
  parts.push(grown)
  joined(level, parts)
}

// allow(deep-input): `cells_are_shallow` proves that cells nest at most 32 deep.
pub fn Cell.excluding(take self, site: Site) -> Cell {
  proved require @has_distinct_indexes()
  claim every other: Site {
    result.holds(other) == ((old self).holds(other) and other != site)
  }

  claim result.level <= old @level
  claim terminates
  decreases @level

  if not @bounds.has(site.point) { return self }
  if @parts.is_empty() { return leaf_of(@sites.filter(other => other != site)) }

  var parts = List<Cell>()
  spec before = @parts
  for at, part in take @parts {
    invariant every other: Site {
      (any kept in parts { kept.holds(other) })
        == (other != site and any i in 0..at { before[i].holds(other) })
    }

    rest = part.excluding(site)
    if not (rest.sites.is_empty() and rest.parts.is_empty()) { parts.push(rest) }
  }

  if parts.size == 1 { return parts.remove(0) }
  cell = joined(@level, parts)
  if cell.is_crowded() { cell } else { merged(cell) }
}

// Whether a cell that has parts holds too many sites to do without them.
fn Cell.is_crowded(self) -> Bool {
  @parts.any(part => not part.parts.is_empty())
    or @parts.sum(part => i128(part.sites.size)) > cell_capacity
}

fn merged(cell: Cell) -> Cell {
  proved require cell.has_distinct_indexes()
  claim result.level == 0 and every site: Site { result.holds(site) == cell.holds(site) }

  sites = cell.all_sites().sorted_by(site => site.index)
  leaf_of(sites)
}

fn Cell.level_with(self, point: Point) -> Level { max(@level, level_of(@bounds.including(point))) }

// The cell whose parts are these, which are in different quarters of a square at the level.
fn joined(level: Level, take parts: List<Cell>) -> Cell {
  proved require are_apart(parts), every part in parts { part.level < level }
  claim every site: Site {
    result.holds(site) == any part in old parts { part.holds(site) }
  }

  claim result.level == level

  parts.sort_by(part => quarter_of(level, part.bounds.low))
  var bounds = parts.first()?.bounds else bounds_of([])
  for at, part in parts {
    invariant every i in 0..at {
      bounds.has(parts[i].bounds.low) and bounds.has(parts[i].bounds.high)
    }

    bounds = bounds.including(part.bounds.low).including(part.bounds.high)
  }

  Cell { level, bounds, sites: [], parts }
}

fn bounds_of(sites: [Site]) -> Bounds {
  claim every site in sites { result.has(site.point) }
  claim is_tight(result, sites)

  start = sites.first()?.point else Point { x: 0, y: 0 }  // With no sites, any bounds will do.
  var bounds = Bounds { low: start, high: start }
  for site in sites { bounds = bounds.including(site.point) }
  bounds
}

// Whether there's a site on each of the four edges, if there are any sites.
spec fn is_tight(bounds: Bounds, sites: [Site]) -> Bool {
  if sites.is_empty() { return true }
  sites.any(site => site.point.x == bounds.low.x)
    and sites.any(site => site.point.x == bounds.high.x)
    and sites.any(site => site.point.y == bounds.low.y)
    and sites.any(site => site.point.y == bounds.high.y)
}

// The level of the smallest square that has the bounds inside it.
fn level_of(bounds: Bounds) -> Level {
  max(axis_level(bounds.low.x, bounds.high.x), axis_level(bounds.low.y, bounds.high.y))
}

fn axis_level(low: Coordinate, high: Coordinate) -> Level {
  (offset(low) ^ offset(high)).bit_width()
}

// Which quarter a point is in, of the square around it at a level.
fn quarter_of(level: Level, point: Point) -> Int {
  Int(is_in_upper_half(level, point.x)) + 2 * Int(is_in_upper_half(level, point.y))
}

fn is_in_upper_half(level: Level, coordinate: Coordinate) -> Bool {
  (offset(coordinate) & ((1 << level) >> 1)) != 0
}

// The distance from the outermost square's edge.
fn offset(coordinate: Coordinate) -> Int { coordinate + max_coordinate }

// The position of the part that a search around the point should start with, if there are parts.
pub fn Cell.nearest_part(self, point: Point) -> Size? {
  claim if result is some(at) { at < @parts.size } else { @parts.is_empty() }

  @parts.find_min_by(part => part.bounds.nearest_to(point).squared_distance(point))
}

// Lists the sites cell by cell, so that those near each other mostly come together.
pub fn Cell.all_sites(self) -> List<Site> {
  claim every site: Site { result.has(site) == @holds(site) }
  claim has_no_repeats(result)

  var sites = copy @sites
  for at, part in @parts {
    invariant every site: Site {
      sites.has(site) == (@sites.has(site) or any i in 0..at { @parts[i].holds(site) })
    }

    sites.append(part.all_sites())
  }

  sites
}
