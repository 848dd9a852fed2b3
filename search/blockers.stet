// Finds the point that blocks a link, by searching the grid with a lens that narrows to each better
// point that it finds.

import ../geometry/fractions { Ratio, gabriel, relative_neighborhood }
import ../geometry/lens { Lens, entry_width, enters_before, is_in_lens }
import ../geometry/plane { Point }
import ./grid { Cell, Site }

part proofs/blockers

// A point that blocks a link at every width above `entry`.
pub data Blocker { site: Site, entry: Ratio }

// Any point inside the circle shows that a pair is never linked, and finding the deepest can take
// much longer.
pub type Goal = deepest | any_in_circle

type Search { a: Point, b: Point, goal: Goal, ignored: Size?, lens: Lens, best: Blocker? = none }
  claim @lens.joins(@a, @b) and @lens.width == clearance(@best)
  claim if @best is some(best) { best.blocks(@a, @b) }

// Returns the first point to enter the lens as it widens, or none if the widest lens is empty. Of
// several that enter together, it's the one with the lowest index. With :any_in_circle, it may
// instead be another point inside the circle. The point at index `ignored` is taken to be gone.
pub fn first(root: Cell, a: Point, b: Point, goal: Goal, ignored: Size? = none) -> Blocker? {
  claim settles(root, a, b, ignored, result)
  claim if goal is :deepest { is_first(root, a, b, ignored, result) }

  var search = Search { a, b, goal, ignored, lens: Lens(a, b, Ratio.of(relative_neighborhood)) }
  search.visit(root)
  search.best
}

fn Search.visit(edit self, cell: Cell) {
  claim @follows(old self) and @has_cleared(cell)
  claim @best == old @best or @has_best_from(cell)

  if @is_done() or not @lens.may_touch(cell.bounds) { return }
  for site in cell.sites {
    invariant @follows(old self) and (@best == old @best or @has_best_from(cell))

    if site.index == @ignored { continue }
    @consider(site)
    if cell.bounds.longer_side() == 0 {
      // The rest are copies, with higher indexes.
      prove every other in cell.sites { cell.holds(other) and other.point == cell.bounds.low }
      break
    }
  }

  prove every site in cell.sites { not @is_beaten_by(site) }

  // Points near the middle narrow the lens most, which rules out the most cells.
  nearest = cell.nearest_part(Point { x: (@a.x + @b.x) / 2, y: (@a.y + @b.y) / 2 }) else return
  @visit(cell.parts[nearest])
  for at, part in cell.parts {
    invariant @has_cleared(cell.parts[nearest]) and every i in 0..at { @has_cleared(cell.parts[i]) }

    if at != nearest { @visit(part) }
  }
}

fn Search.is_done(self) -> Bool {
  @goal is :any_in_circle and @lens.width.is_below(Ratio.of(gabriel))
}

fn Search.consider(edit self, site: Site) {
  claim @follows(old self) and not @is_beaten_by(site)
  claim @best == old @best or @best?.site == site

  entry = entry_width(@a, @b, site.point) else return
  wins_tie = @best is some(best) and site.index < best.site.index and not best.entry.is_below(entry)
  if entry.is_below(@lens.width) or wins_tie {
    @lens = Lens(@a, @b, entry)
    @best = Blocker { site, entry }
  }
}

// Whether this is a later state of the same search.
spec fn Search.follows(self, earlier: Search) -> Bool {
  @a == earlier.a
    and @b == earlier.b
    and @goal == earlier.goal
    and @ignored == earlier.ignored
    and (@is_done() or not earlier.is_done())
    and every site: Site {
      if @is_beaten_by(site) { earlier.is_beaten_by(site) }
    }
}

spec fn Search.is_beaten_by(self, site: Site) -> Bool {
  site.index != @ignored and beats(@a, @b, site, @best)
}

spec fn Search.has_cleared(self, cell: Cell) -> Bool {
  @is_done() or every site: Site {
    if cell.holds(site) { not @is_beaten_by(site) }
  }
}

spec fn Search.has_best_from(self, cell: Cell) -> Bool {
  @best is some(best) and cell.shows(best.site, @ignored)
}

// Whether `entry` is where the site enters the lens on a and b, and some setting is wider.
pub spec fn Blocker.blocks(self, a: Point, b: Point) -> Bool {
  entry_width(a, b, @site.point) == @entry and @entry.is_below(Ratio.of(relative_neighborhood))
}

// The widest lens that a blocker isn't inside.
pub fn clearance(blocker: Blocker?) -> Ratio { blocker?.entry else Ratio.of(relative_neighborhood) }

// Whether a search's answer is enough to decide the link at every setting.
pub spec fn settles(root: Cell, a: Point, b: Point, ignored: Size?, answer: Blocker?) -> Bool {
  (if answer is some(blocker) {
    root.shows(blocker.site, ignored) and blocker.blocks(a, b)
  } else {
    true
  }) and (clearance(answer).is_below(Ratio.of(gabriel)) or is_first(root, a, b, ignored, answer))
}

pub spec fn is_first(root: Cell, a: Point, b: Point, ignored: Size?, answer: Blocker?) -> Bool {
  every site: Site {
    if root.shows(site, ignored) { not beats(a, b, site, answer) }
  }
}

// Whether a site enters the lens before an answer does, or with it and has a lower index.
pub spec fn beats(a: Point, b: Point, site: Site, answer: Blocker?) -> Bool {
  entry = entry_width(a, b, site.point) else return false
  if answer is some(blocker) and site.index < blocker.site.index {
    not blocker.entry.is_below(entry)
  } else {
    entry.is_below(clearance(answer))
  }
}
