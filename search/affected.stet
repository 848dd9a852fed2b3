// Finds the pairs whose links can depend on whether there's a point at one place, the origin.
//
// Take a region that has the origin inside it, and the circle whose diameter runs from the origin
// to one of the region's ends. The half of that circle on the other end's side is in the region
// too. So if there are points in both halves, the pair is blocked with or without the origin. The
// search works outward, and skips each cell where that's so of every site.

import ../geometry/fractions { Ratio, relative_neighborhood }
import ../geometry/lens { entry_width }
import ../geometry/plane { Bounds, Point }
import ./candidates { shades_all }
import ./grid { Cell, Site }

const screen_count = 32

type Side = left | right

type Search { origin: Point, ignored: Size, found: List<Site> = [] }

// Returns every pair of indexes, lower first, whose region at some setting has the origin inside it
// and none of the sites, and maybe some other pairs. The point at `ignored` is taken to be gone.
pub fn pairs(root: Cell, origin: Point, ignored: Size) -> List<(Size, Size)> {
  var pairs = List<(Size, Size)>()
  for a in ends(root, origin, ignored) {
    for b in candidates.around(root, a.point, ignored) {
      if a.index < b.index and can_block(origin, a.point, b.point) {
        pairs.push((a.index, b.index))
      }
    }
  }

  pairs
}

fn can_block(point: Point, a: Point, b: Point) -> Bool {
  entry_width(a, b, point) is some(entry) and entry.is_below(Ratio.of(relative_neighborhood))
}

// Returns both ends of each of those pairs, and maybe some other sites.
fn ends(root: Cell, origin: Point, ignored: Size) -> List<Site> {
  var search = Search { origin, ignored }
  search.visit(root)
  search.found
}

fn Search.visit(edit self, cell: Cell) {
  if @rules_out(cell.bounds) { return }
  for site in cell.sites.sorted_by(each => @origin.squared_distance(each.point)) {
    if site.index != @ignored and not @rules_out(Bounds { low: site.point, high: site.point }) {
      @found.push(site)
    }
  }

  nearest = cell.nearest_part(@origin) else return
  @visit(cell.parts[nearest])
  for at, part in cell.parts {
    if at != nearest { @visit(part) }
  }
}

fn Search.rules_out(self, bounds: Bounds) -> Bool {
  @has_screen(bounds, :left) and @has_screen(bounds, :right)
}

// Beside a row or a curve nearly every site is found, so trying them all would take quadratic time.
// This tries the newest, which tend to be near the bounds, and an even sample, which covers every
// direction. Fewer screens can only mean more pairs, and never a lost one.
fn Search.has_screen(self, bounds: Bounds, side: Side) -> Bool {
  stride = @found.size / screen_count + 1
  for at in 0..@found.size by stride {
    if screens_all(@found[at].point, @origin, bounds, side) { return true }
  }

  stride > 1
    and @found.last_items(screen_count).any(site => screens_all(site.point, @origin, bounds, side))
}

// Whether the screen is in one half of the circle from the origin to any point within the bounds.
// A screen at the origin itself counts, since it's in every region that the origin is in.
fn screens_all(screen: Point, origin: Point, bounds: Bounds, side: Side) -> Bool {
  if screen == origin { return true }

  // As with the shade, it's enough to test the corner that's nearest to failing.
  is_left = side is :left
  x = if (screen.y > origin.y) == is_left { bounds.low.x } else { bounds.high.x }
  y = if (screen.x > origin.x) == is_left { bounds.high.y } else { bounds.low.y }
  turn = origin.cross(Point { x, y }, screen)
  (if is_left { turn >= 0 } else { turn <= 0 }) and shades_all(screen, origin, bounds)
}
