// Finds the pairs whose links can depend on whether there's a point at one place, the origin.
//
// Take a region that has the origin inside it, and the circle whose diameter runs from the origin
// to one of the region's ends. The half of that circle on the other end's side is in the region
// too. So if there are points in both halves, the pair is blocked with or without the origin. The
// search works outward, and skips each cell where that's so of every site.

import ../geometry/fractions { Ratio, Setting, gabriel, relative_neighborhood }
import ../geometry/lens { entry_width, is_in_lens }
import ../geometry/plane { Bounds, Point }
import ../index_pair { Pair }
import ./candidates { shades, shades_all }
import ./grid { Cell, Site }

part proofs/affected

const screen_count = 32

type Side = left | right

type Search { origin: Point, ignored: Size, found: List<Site> = [] }

// Returns every pair of indexes, lower first, whose region at some setting has the origin inside it
// and none of the sites, and maybe some other pairs. The point at `ignored` is taken to be gone.
pub fn pairs(root: Cell, origin: Point, ignored: Size) -> List<Pair> {
  claim every pair in result { pair.0 < pair.1 }
  claim every a: Site {
    every b: Site {
      if a.index < b.index and is_affected(root, origin, ignored, a, b) {
        result.has((a.index, b.index))
      }
    }
  }

  var pairs = List<Pair>()
  found = ends(root, origin, ignored)
  for at, a in found {
    invariant every i in 0..at {
      every b: Site {
        if found[i].index < b.index and is_affected(root, origin, ignored, found[i], b) {
          pairs.has((found[i].index, b.index))
        }
      }
    }

    others = candidates.around(root, a.point, ignored)
    prove every b: Site {
      if is_affected(root, origin, ignored, a, b) {
        others.has(b) and can_block(origin, a.point, b.point)
      }
    } by {
      other_end_is_candidate(root, origin, ignored, a, b, others)
    }

    for seen, b in others {
      invariant every pair in pairs { pair.0 < pair.1 }
      invariant every i in 0..seen {
        if a.index < others[i].index and can_block(origin, a.point, others[i].point) {
          pairs.has((a.index, others[i].index))
        }
      }

      if a.index < b.index and can_block(origin, a.point, b.point) {
        pairs.push((a.index, b.index))
      }
    }
  }

  pairs
}

fn can_block(point: Point, a: Point, b: Point) -> Bool {
  entry_width(a, b, point) is some(entry) and entry.is_below(Ratio.of(relative_neighborhood))
}

// Returns both ends of each of those pairs, and maybe some other sites.
fn ends(root: Cell, origin: Point, ignored: Size) -> List<Site> {
  claim every a: Site {
    every b: Site {
      if is_affected(root, origin, ignored, a, b) { result.has(a) }
    }
  } by {
    end_is_found(root, origin, ignored, a, b, result)
  }

  var search = Search { origin, ignored }
  search.visit(root)
  search.found
}

fn Search.visit(edit self, cell: Cell) {
  claim @follows(old self, cell) and @covers_cell(cell)

  if @rules_out(cell.bounds) { return }
  nearest_first = cell.sites.sorted_by(site => @origin.squared_distance(site.point))
  for at, site in nearest_first {
    invariant every i in 0..at {
      nearest_first[i].index == @ignored or covers(@found, @origin, nearest_first[i])
    }

    if site.index != @ignored and not @rules_out(Bounds { low: site.point, high: site.point }) {
      @found.push(site)
    }
  }

  nearest = cell.nearest_part(@origin) else return
  @visit(cell.parts[nearest])
  for at, part in cell.parts {
    invariant @covers_cell(cell.parts[nearest]) and every i in 0..at { @covers_cell(cell.parts[i]) }

    if at != nearest { @visit(part) }
  }
}

fn Search.rules_out(self, bounds: Bounds) -> Bool {
  claim every site: Site {
    if result and bounds.has(site.point) { covers(@found, @origin, site) }
  }

  @has_screen(bounds, :left) and @has_screen(bounds, :right)
}

// Beside a row or a curve nearly every site is found, so trying them all would take quadratic time.
// This tries the newest, which tend to be near the bounds, and an even sample, which covers every
// direction. Fewer screens can only mean more pairs, and never a lost one.
fn Search.has_screen(self, bounds: Bounds, side: Side) -> Bool {
  claim every point: Point {
    if result and bounds.has(point) { is_screened(@found, @origin, point, side) }
  }

  stride = @found.size / screen_count + 1
  for at in 0..@found.size by stride {
    if screens_all(@found[at].point, @origin, bounds, side) { return true }
  }

  stride > 1
    and @found.last_items(screen_count).any(site => screens_all(site.point, @origin, bounds, side))
}

// Whether the screen is in one half of the circle from the origin to any point within the bounds.
// A screen at the origin itself counts, since it's in every region that the origin is in.
fn screens_all(screen: Point, origin: Point, bounds: Bounds, side: Side) -> Bool {
  claim every point: Point {
    if result and bounds.has(point) { screens(screen, origin, point, side) }
  }

  if screen == origin { return true }

  // As with the shade, it's enough to test the corner that's nearest to failing.
  is_left = side is :left
  x = if (screen.y > origin.y) == is_left { bounds.low.x } else { bounds.high.x }
  y = if (screen.x > origin.x) == is_left { bounds.high.y } else { bounds.low.y }
  turn = origin.cross(Point { x, y }, screen)
  (if is_left { turn >= 0 } else { turn <= 0 }) and shades_all(screen, origin, bounds)
}

// Whether there's a setting at which the origin is all that blocks two of the sites.
pub spec fn is_affected(root: Cell, origin: Point, ignored: Size, a: Site, b: Site) -> Bool {
  opaque
  root.shows(a, ignored) and root.shows(b, ignored) and any setting: Setting {
    only_blocks(root, origin, ignored, a.point, b.point, setting)
  }
}

pub spec fn only_blocks(
  root: Cell,
  origin: Point,
  ignored: Size,
  a: Point,
  b: Point,
  setting: Setting,
) -> Bool {
  is_in_lens(a, b, Ratio.of(setting), origin) and every site: Site {
    if root.shows(site, ignored) { not is_in_lens(a, b, Ratio.of(setting), site.point) }
  }
}

spec fn screens(screen: Point, origin: Point, point: Point, side: Side) -> Bool {
  opaque
  turn = origin.cross(point, screen)
  screen == origin
    or (shades(screen, origin, point) and if side is :left { turn >= 0 } else { turn <= 0 })
}

spec fn is_screened(found: [Site], origin: Point, point: Point, side: Side) -> Bool {
  any other in found { screens(other.point, origin, point, side) }
}

// Whether a site was found, or is screened on both sides by some that were.
spec fn covers(found: [Site], origin: Point, site: Site) -> Bool {
  found.has(site)
    or (is_screened(found, origin, site.point, :left)
      and is_screened(found, origin, site.point, :right))
}

spec fn Search.covers_cell(self, cell: Cell) -> Bool {
  every site: Site {
    if cell.shows(site, @ignored) { covers(@found, @origin, site) }
  }
}

// Whether this is a later state of the same search, which has only added sites from the cell.
spec fn Search.follows(self, earlier: Search, cell: Cell) -> Bool {
  @origin == earlier.origin
    and @ignored == earlier.ignored
    and (every site in earlier.found { @found.has(site) })
    and every site in @found { earlier.found.has(site) or cell.shows(site, @ignored) }
}
