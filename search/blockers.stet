// Finds the point that blocks a link, by searching the grid with a lens that narrows to each better
// point that it finds.

import ../geometry/fractions { Ratio, gabriel, relative_neighborhood }
import ../geometry/lens { Lens, entry_width }
import ../geometry/plane { Point }
import ./grid { Cell, Site }

// A point that blocks a link at every width above `entry`.
pub data Blocker { index: Size, entry: Ratio }

// Any point inside the circle shows that a pair is never linked, and finding the deepest can take
// much longer.
pub type Goal = deepest | any_in_circle

type Search { a: Point, b: Point, goal: Goal, lens: Lens, best: Blocker? = none }

// Returns the first point to enter the lens as it widens, or none if the widest lens is empty. Of
// several that enter together, it's the one with the lowest index. With :any_in_circle, it may
// instead be another point inside the circle.
pub fn first(root: Cell, a: Point, b: Point, goal: Goal) -> Blocker? {
  var search = Search { a, b, goal, lens: Lens(a, b, Ratio.of(relative_neighborhood)) }
  search.visit(root)
  search.best
}

fn Search.visit(edit self, cell: Cell) {
  if @is_done() or not @lens.may_touch(cell.bounds) { return }
  for site in cell.sites {
    @consider(site)
    if cell.bounds.longer_side() == 0 { break }  // The rest are copies, with higher indexes.
  }

  // Points near the middle narrow the lens most, which rules out the most cells.
  nearest = cell.nearest_part(Point { x: (@a.x + @b.x) / 2, y: (@a.y + @b.y) / 2 }) else return
  @visit(cell.parts[nearest])
  for at, part in cell.parts {
    if at != nearest { @visit(part) }
  }
}

fn Search.is_done(self) -> Bool {
  @goal is :any_in_circle and @lens.width.is_below(Ratio.of(gabriel))
}

fn Search.consider(edit self, site: Site) {
  entry = entry_width(@a, @b, site.point) else return
  if entry.is_below(@lens.width) {
    @lens = Lens(@a, @b, entry)
    @best = Blocker { index: site.index, entry }
  } else if @best is some(best) and site.index < best.index and not best.entry.is_below(entry) {
    @best = Blocker { ..best, index: site.index }
  }
}
