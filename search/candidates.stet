// Finds the few points that one point might be linked to, without looking at all the others.
//
// Seen from the origin, a point shades everything beyond the line through it that's square to the
// line of sight: it's inside the circle of any link that ends there. The search works outward, and
// skips each cell that's wholly in the shade of a point that it has passed.

import ../geometry/plane { Bounds, Point }
import ./grid { Cell, Site }

// Candidates stop becoming screens at this many, or a point with very many links would test each
// against all the others. Fewer screens can only mean more candidates, and never a lost link.
const enough_screens = 32

// The screens are the points whose shade is used. Any point will do as one.
type Search { origin: Point, found: List<Site> = [], screens: List<Point> = [] }

// Returns every site that's linked to the origin at some setting, and maybe some that aren't.
pub fn around(root: Cell, origin: Point) -> List<Site> {
  var search = Search { origin }
  search.visit(root)
  search.found
}

fn Search.visit(edit self, cell: Cell) {
  if @screens.any(screen => shades_all(screen, @origin, cell.bounds)) { return }
  for site in cell.sites.sorted_by(site => @origin.squared_distance(site.point)) { @consider(site) }

  nearest = cell.nearest_part(@origin) else return
  @visit(cell.parts[nearest])
  for at, part in cell.parts {
    if at != nearest { @visit(part) }
  }
}

fn Search.consider(edit self, site: Site) {
  if @screens.any(screen => shades(screen, @origin, site.point)) { return }
  @found.push(site)
  if @screens.size < enough_screens and site.point != @origin { @screens.push_unique(site.point) }
}

fn shades(screen: Point, origin: Point, point: Point) -> Bool { screen.dot(origin, point) < 0 }

// The shade is a half-plane, so it's enough to test the corner that's least deep in it.
fn shades_all(screen: Point, origin: Point, bounds: Bounds) -> Bool {
  x = if origin.x > screen.x { bounds.high.x } else { bounds.low.x }
  y = if origin.y > screen.y { bounds.high.y } else { bounds.low.y }
  shades(screen, origin, Point { x, y })
}
