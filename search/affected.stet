// Finds the pairs whose links can depend on whether there's a point at one place, the origin.
//
// Take a region that has the origin inside it, and the circle whose diameter runs from the origin
// to one of the region's ends. The half of that circle on the other end's side is in the region
// too. A point in either half is said to flank that end, on the left or on the right. If an end is
// flanked on both sides, its pairs are blocked with or without the origin. The search works
// outward, and skips each cell where that's so of every site.

import ../geometry/fractions { Ratio, Setting, gabriel, relative_neighborhood }
import ../geometry/lens { entry_width, is_in_lens }
import ../geometry/plane { Bounds, Point }
import ../index_pair { Pair }
import ./candidates { shades, shades_all }
import ./grid { Cell, Site }

part proofs/affected

const sample_size = 32

type Side = left | right

type Search { origin: Point, ignored: Size, found: List<Site> = [] }

// Returns every pair of indexes, lower first, whose region at some setting has the origin inside it
// and none of the sites, and maybe some other pairs. The point at `ignored` is taken to be gone.
pub fn pairs(root: Cell, origin: Point, ignored: Size) -> List<Pair> {
  claim every pair in result { pair.0 < pair.1 }
  claim every a: Site {
    every b: Site {
      if a.index < b.index and is_affected(root, origin, ignored, a, b) {
        result.has((a.index, b.index))
      }
    }
  }

  var pairs = List<Pair>()
  found = ends(root, origin, ignored)
  for at, a in found {
    invariant every i in 0..at {
      every b: Site {
        if found[i].index < b.index and is_affected(root, origin, ignored, found[i], b) {
          pairs.has((found[i].index, b.index))
        }
      }
    }

    others = candidates.around(root, a.point, ignored)
    prove every b: Site {
      if is_affected(root, origin, ignored, a, b) {
        others.has(b) and can_block(origin, a.point, b.point)
      }
    } by {
      other_end_is_candidate(root, origin, ignored, a, b, others)
    }

    for seen, b in others {
      invariant every pair in pairs { pair.0 < pair.1 }
      invariant every i in 0..seen {
        if a.index < others[i].index and can_block(origin, a.point, others[i].point) {
          pairs.has((a.index, others[i].index))
        }
      }

      if a.index < b.index and can_block(origin, a.point, b.point) {
        pairs.push((a.index, b.index))
      }
    }
  }

  pairs
}

fn can_block(point: Point, a: Point, b: Point) -> Bool {
  entry_width(a, b, point) is some(entry) and entry.is_below(Ratio.of(relative_neighborhood))
}

// Returns both ends of each of those pairs, and maybe some other sites.
fn ends(root: Cell, origin: Point, ignored: Size) -> List<Site> {
  claim every a: Site {
    every b: Site {
      if is_affected(root, origin, ignored, a, b) { result.has(a) }
    }
  } by {
    end_is_found(root, origin, ignored, a, b, result)
  }

  var search = Search { origin, ignored }
  search.visit(root)
  search.found
}

fn Search.visit(edit self, cell: Cell) {
  claim @follows(old self, cell) and @are_all_found_or_flanked(cell)

  if @rules_out(cell.bounds) { return }
  nearest_first = cell.sites.sorted_by(site => @origin.squared_distance(site.point))
  for at, site in nearest_first {
    invariant every i in 0..at {
      nearest_first[i].index == @ignored or is_found_or_flanked(@found, @origin, nearest_first[i])
    }

    if site.index != @ignored and not @rules_out(Bounds { low: site.point, high: site.point }) {
      @found.push(site)
    }
  }

  nearest = cell.nearest_part(@origin) else return
  @visit(cell.parts[nearest])
  for at, part in cell.parts {
    invariant @are_all_found_or_flanked(cell.parts[nearest])
      and every i in 0..at { @are_all_found_or_flanked(cell.parts[i]) }

    if at != nearest { @visit(part) }
  }
}

fn Search.rules_out(self, bounds: Bounds) -> Bool {
  claim every site: Site {
    if result and bounds.has(site.point) { is_found_or_flanked(@found, @origin, site) }
  }

  @has_flanker(bounds, :left) and @has_flanker(bounds, :right)
}

// Beside a row or a curve nearly every site is found, so trying them all would take quadratic time.
// This tries the newest, which tend to be near the bounds, and an even sample, which covers every
// direction. Trying fewer can only mean more pairs, and never a lost one.
fn Search.has_flanker(self, bounds: Bounds, side: Side) -> Bool {
  claim every point: Point {
    if result and bounds.has(point) { is_flanked(@found, @origin, point, side) }
  }

  stride = @found.size / sample_size + 1
  for at in 0..@found.size by stride {
    if flanks_all(@found[at].point, @origin, bounds, side) { return true }
  }

  stride > 1
    and @found.last_items(sample_size).any(site => flanks_all(site.point, @origin, bounds, side))
}

// Whether the flanker is in one half of the circle from the origin to any point within the bounds.
// A flanker at the origin itself counts, since it's in every region that the origin is in.
fn flanks_all(flanker: Point, origin: Point, bounds: Bounds, side: Side) -> Bool {
  claim every point: Point {
    if result and bounds.has(point) { flanks(flanker, origin, point, side) }
  }

  if flanker == origin { return true }

  // It's enough to test the corner that's nearest to failing.
  is_left = side is :left
  x = if (flanker.y > origin.y) == is_left { bounds.low.x } else { bounds.high.x }
  y = if (flanker.x > origin.x) == is_left { bounds.high.y } else { bounds.low.y }
  turn = origin.cross(Point { x, y }, flanker)

  // The shade test says whether the flanker is in the circle, and the turn says in which half.
  (if is_left { turn >= 0 } else { turn <= 0 }) and shades_all(flanker, origin, bounds)
}

// Whether there's a setting at which the origin is all that blocks two of the sites.
pub spec fn is_affected(root: Cell, origin: Point, ignored: Size, a: Site, b: Site) -> Bool {
  opaque
  root.shows(a, ignored) and root.shows(b, ignored) and any setting: Setting {
    only_blocks(root, origin, ignored, a.point, b.point, setting)
  }
}

pub spec fn only_blocks(
  root: Cell,
  origin: Point,
  ignored: Size,
  a: Point,
  b: Point,
  setting: Setting,
) -> Bool {
  is_in_lens(a, b, Ratio.of(setting), origin) and every site: Site {
    if root.shows(site, ignored) { not is_in_lens(a, b, Ratio.of(setting), site.point) }
  }
}

spec fn flanks(flanker: Point, origin: Point, point: Point, side: Side) -> Bool {
  opaque
  turn = origin.cross(point, flanker)
  flanker == origin
    or (shades(flanker, origin, point) and if side is :left { turn >= 0 } else { turn <= 0 })
}

spec fn is_flanked(found: [Site], origin: Point, point: Point, side: Side) -> Bool {
  any other in found { flanks(other.point, origin, point, side) }
}

// Whether a site was found, or is flanked on both sides by some that were.
spec fn is_found_or_flanked(found: [Site], origin: Point, site: Site) -> Bool {
  found.has(site)
    or (is_flanked(found, origin, site.point, :left)
      and is_flanked(found, origin, site.point, :right))
}

spec fn Search.are_all_found_or_flanked(self, cell: Cell) -> Bool {
  every site: Site {
    if cell.shows(site, @ignored) { is_found_or_flanked(@found, @origin, site) }
  }
}

// Whether this is a later state of the same search, which has only added sites from the cell.
spec fn Search.follows(self, earlier: Search, cell: Cell) -> Bool {
  @origin == earlier.origin
    and @ignored == earlier.ignored
    and (every site in earlier.found { @found.has(site) })
    and every site in @found { earlier.found.has(site) or cell.shows(site, @ignored) }
}
