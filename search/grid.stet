// A spatial grid whose crowded cells each hold a finer two-by-two grid. One cell size for the whole
// plane would put a dense cluster in a single cell as soon as there was a distant point.

import ../geometry/plane { Bounds, Point }

const cell_capacity = 16

// A point, and its position in the caller's list.
pub data Site { index: Size, point: Point }

// A cell has either sites or smaller cells. Its bounds fit tightly around all that it holds.
pub type Cell {
  pub readonly bounds: Bounds,
  pub readonly sites: List<Site>,
  pub readonly parts: List<Cell>,
}

// Returns the outermost cell.
pub fn of(points: [Point]) -> Cell {
  cell_of(List.filled_by(points.size, index => Site { index, point: points[index] }))
}

// Each level halves the longer side, so cells nest at most 32 deep.
fn cell_of(take sites: List<Site>) -> Cell {
  bounds = bounds_of(sites)
  if sites.size <= cell_capacity or bounds.longer_side() == 0 {
    return Cell { bounds, sites, parts: [] }
  }

  var parts = List<Cell>()
  for quarter in 0..4 {
    members = sites.filter(site => quarter_of(bounds, site.point) == quarter)
    if not members.is_empty() { parts.push(cell_of(members)) }
  }

  Cell { bounds, sites: [], parts }
}

fn bounds_of(sites: [Site]) -> Bounds {
  start = sites.first()?.point else Point { x: 0, y: 0 }  // With no sites, any bounds will do.
  var bounds = Bounds { low: start, high: start }
  for site in sites { bounds = bounds.including(site.point) }
  bounds
}

// The quarters are square, so that a thin cell isn't cut into thinner ones.
fn quarter_of(bounds: Bounds, point: Point) -> Int {
  half = bounds.longer_side() / 2
  Int(point.x - bounds.low.x > half) + 2 * Int(point.y - bounds.low.y > half)
}

// The position of the part that a search around the point should start with, if there are parts.
pub fn Cell.nearest_part(self, point: Point) -> Size? {
  @parts.find_min_by(part => part.bounds.nearest_to(point).squared_distance(point))
}

// Lists the sites cell by cell, so that those near each other mostly come together.
pub fn Cell.all_sites(self) -> List<Site> {
  var sites = copy @sites
  for part in @parts { sites.append(part.all_sites()) }
  sites
}
