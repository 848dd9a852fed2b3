// Finds the few points that one point might be linked to, without looking at all the others.
//
// Seen from the origin, a point shades everything beyond the line through it that's square to the
// line of sight: it's inside the circle of any link that ends there. The search works outward, and
// skips each cell that's wholly in the shade of a point that it has passed.

import ../geometry/fractions { Ratio, gabriel }
import ../geometry/lens { is_in_lens }
import ../geometry/plane { Bounds, Point }
import ./grid { Cell, Site, has_no_repeats }

part proofs/candidates

// The casters are the points that cast the shade which the search uses. Any point will do as one.
type Search { origin: Point, ignored: Size?, found: List<Site> = [], casters: List<Point> = [] }
  claim every caster in @casters { @found.any(site => site.point == caster) }

// Returns every site that's linked to the origin at some setting, and maybe some that aren't. The
// point at index `ignored` is taken to be gone.
pub fn around(root: Cell, origin: Point, ignored: Size? = none) -> List<Site> {
  claim every site in result { root.shows(site, ignored) }
  claim are_all_found_or_shaded(result, origin, root, ignored)
  claim has_no_repeats(result)

  var search = Search { origin, ignored }
  search.visit(root)
  search.found
}

fn Search.visit(edit self, cell: Cell) {
  proved require has_no_repeats(@found), @has_none_from(cell)
  claim @follows(old self, cell) and are_all_found_or_shaded(@found, @origin, cell, @ignored)
  claim has_no_repeats(@found)

  if @casters.any(caster => shades_all(caster, @origin, cell.bounds)) { return }
  nearest_first = cell.sites.sorted_by(site => @origin.squared_distance(site.point))
  for at, site in nearest_first {
    invariant every i in at..nearest_first.size { not @found.has(nearest_first[i]) }
    invariant every i in 0..at {
      nearest_first[i].index == @ignored or is_found_or_shaded(@found, @origin, nearest_first[i])
    }

    if site.index != @ignored { @consider(site) }
  }

  nearest = cell.nearest_part(@origin) else return
  @visit(cell.parts[nearest])
  for at, part in cell.parts {
    invariant every i in at..cell.parts.size { i == nearest or @has_none_from(cell.parts[i]) }

    if at != nearest { @visit(part) }
  }
}

fn Search.consider(edit self, site: Site) {
  claim @origin == old @origin
    and @ignored == old @ignored
    and is_found_or_shaded(@found, @origin, site)
  claim @found == old @found or @found == old @found + [site]

  // The newest casters tend to be near this site, and so are the likeliest to shade it.
  if @casters.find_last_where(caster => shades(caster, @origin, site.point)) is not none { return }
  @found.push(site)
  if @casters.size < caster_limit(@found.size) and site.point != @origin {
    @casters.push_unique(site.point)
  }
}

// If every candidate became a caster, a point with very many links would test each against all the
// others. But the limit has to keep growing, or casters that all lay to one side would leave the
// other side unshaded for good. Fewer casters can only mean more candidates, and never a lost link.
fn caster_limit(candidates: Size) -> Int { 32 * candidates.isqrt() }

pub fn shades(caster: Point, origin: Point, point: Point) -> Bool { caster.dot(origin, point) < 0 }

// The shade is a half-plane, so it's enough to test the corner that's least deep in it.
pub fn shades_all(caster: Point, origin: Point, bounds: Bounds) -> Bool {
  claim every point: Point {
    if result and bounds.has(point) { shades(caster, origin, point) }
  }

  x = if origin.x > caster.x { bounds.high.x } else { bounds.low.x }
  y = if origin.y > caster.y { bounds.high.y } else { bounds.low.y }
  shades(caster, origin, Point { x, y })
}

// Whether a site was found, or is in the shade of one that was.
pub spec fn is_found_or_shaded(found: [Site], origin: Point, site: Site) -> Bool {
  any other in found { other == site or shades(other.point, origin, site.point) }
}

pub spec fn are_all_found_or_shaded(
  found: [Site],
  origin: Point,
  cell: Cell,
  ignored: Size?,
) -> Bool {
  every site: Site {
    if cell.shows(site, ignored) { is_found_or_shaded(found, origin, site) }
  }
}

// Whether this is a later state of the same search, which has only added sites from the cell.
spec fn Search.follows(self, earlier: Search, cell: Cell) -> Bool {
  @origin == earlier.origin
    and @ignored == earlier.ignored
    and (every site in earlier.found { @found.has(site) })
    and every site in @found { earlier.found.has(site) or cell.shows(site, @ignored) }
}

spec fn Search.has_none_from(self, cell: Cell) -> Bool {
  every site in @found { not cell.holds(site) }
}
