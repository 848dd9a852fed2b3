// Links points that have nothing between them.

pub module

must only panic explicitly

import ./geometry/fractions { Ratio }
import ./geometry/lens
import ./geometry/plane
import ./index_pair { Pair, pair_of }
import ./link_table { LinkTable }
import ./search/affected
import ./search/blockers { Blocker }
import ./search/candidates
import ./search/grid { Cell, Site, fits_in_a_list }

part edits, move_lists, reports
part proofs/edits, proofs/move_lists, proofs/neighbors

// New links wait in batches, each of which is freed once it's in the table. With one list, they'd
// all be in memory twice.
const points_per_batch = 256

// A point's coordinates run from -max_coordinate to max_coordinate. Make one with Point(x, y).
pub type Point = plane.Point
pub type PointOutOfRange = plane.PointOutOfRange
pub type Coordinate = plane.Coordinate
pub const max_coordinate = plane.max_coordinate

// How wide an empty region a link needs, as a fraction from 1 to 2, such as Setting(3, 2).
pub type Setting = fractions.Setting
pub type SettingOutOfRange = fractions.SettingOutOfRange

// The narrowest setting, 1. The region is the circle that has the link as its diameter.
pub const gabriel: Setting = fractions.gabriel

// The widest setting, 2. The region is all that's nearer to both ends than they are to each other.
pub const relative_neighborhood: Setting = fractions.relative_neighborhood

pub type Verdict = linked(Link) | blocked(Refusal)

// a and b are indexes of points, and a is the lower. The link is there at every setting up to and
// including last_setting, which is relative_neighborhood if it never disappears.
pub data Link { a: Size, b: Size, last_setting: Setting }

// blocker is the index of a point that's strictly inside the region. last_setting is the widest
// setting that has the link, or none if even the circle is blocked.
pub data Refusal { blocker: Size, last_setting: Setting? }

pub type BadPair = no_such_point(Int) | same_point(Int)

BadPair is Shown {
  fn text(self) -> LogLine {
    match self {
      :no_such_point(index) => "there is no point {index}"
      :same_point(index) => "point {index} can't be linked to itself"
    }
  }
}

pub data NoSuchPoint { index: Int }

NoSuchPoint is Shown {
  fn text(self) -> LogLine { "there is no point {@index}" }
}

// The graphs of some points at every setting. A point is named by its index in `points`.
pub type Skeleton { pub readonly points: List<Point>, root: Cell, table: LinkTable }
  claim @root.holds_exactly(@points)
  claim is_true_table(@table, @points, none)

// Finds every link, and the last setting that has it.
pub fn Skeleton.new(points: [Point]) -> Skeleton {
  claim terminates
  claim never panics except ["deep recursion"]
  claim result.points == points

  root = grid.of(points)
  var batches = List.filled(points.size / points_per_batch + 1, List<Link>())

  // In the grid's order, each search reads mostly the same cells as the one before.
  sites = root.all_sites()
  for at, site in sites {
    invariant every i in 0..at {
      has_links_from(points, batches[sites[i].index / points_per_batch], sites[i].index)
    }

    invariant every batch in batches {
      every link in batch { is_true_link(points, link) }
    }

    batches[site.index / points_per_batch].append(links_from(points, root, site.index))
  }

  prove every a, point in points { has_links_from(points, batches[a / points_per_batch], a) } by {
    prove sites.has(Site { index: a, point })
  }

  spec found = batches
  var table = LinkTable()
  for at, batch in take batches {
    invariant every i in 0..at {
      every link in found[i] { table.get(link.a, link.b) is not none }
    }

    store(edit table, proof_only(points), batch)
  }

  proof true_links_make_true_table(table, points, found)
  Skeleton { points, root, table }
}

// The graph at a setting. Each link is listed once, in order of a and then b.
pub fn Skeleton.links(self, setting: Setting) -> List<Link> {
  claim terminates
  claim never panics
  claim every link in result { is_true_link(@points, link) }
  claim is_graph(@points, setting, result)
  claim are_links_in_order(result)

  @table.links(setting)
}

// The same graph, as a list of each point's neighbors in rising order.
pub fn Skeleton.neighbors(self, setting: Setting) -> List<List<Size>> {
  claim terminates
  claim never panics
  claim result.size == @points.size
  claim every list in result { is_rising(list) }
  claim every a, list in result {
    every b: Size { list.has(b) == are_neighbors(@points, a, b, setting) }
  }

  links = @links(setting)
  proof links_join_neighbors(@points, setting, links)
  var lists = List.filled(@points.size, List<Size>())
  for at, link in links {
    invariant every a, list in lists {
      every b: Size { list.has(b) == joins(links[..at], a, b) }
    }

    // The links' order makes each new neighbor the highest so far, at both ends.
    prove every b in lists[link.a] { b < link.b }
    prove every a in lists[link.b] { a < link.a }
    lists[link.a].push(link.b)
    lists[link.b].push(link.a)
  }

  lists
}

// One point's neighbors at a setting, in rising order.
pub fn Skeleton.neighbors_of(self, index: Int, setting: Setting) -> List<Size> fails NoSuchPoint {
  claim terminates
  claim never panics except ["deep recursion"]
  claim succeeds == (0 <= index < @points.size)
  claim if fails problem { problem.index == index }
  claim if succeeds { is_rising(result) }
  claim if succeeds {
    every b: Size { result.has(b) == are_neighbors(@points, index, b, setting) }
  }

  site = @site(index)
  found = candidates.around(@root, site.point)
  proof neighbors_are_candidates(@root, @points, site, found)
  others = found.map(other => other.index)
  others
    .filter(b => @table.get(site.index, b) is some(last) and not setting.is_wider_than(last))
    .sorted()
}

// Says whether two points are linked at a setting, and if they aren't, which point is in the way.
// That's the first to enter the region as it widens, and the lowest index if several tie.
pub fn Skeleton.explain(self, a: Int, b: Int, setting: Setting) -> Verdict fails BadPair {
  claim terminates
  claim never panics except ["deep recursion"]
  claim succeeds == (0 <= a < @points.size and 0 <= b < @points.size and a != b)
  claim if succeeds {
    (result is :linked(_)) == is_clear(@points, @points[a], @points[b], setting)
  }

  claim if succeeds and result is :linked(link) {
    link.a == min(a, b)
      and link.b == max(a, b)
      and lasts_until(@points, @points[a], @points[b], link.last_setting)
  }

  claim if succeeds and result is :blocked(refusal) {
    refusal.blocker < @points.size
      and is_inside(@points[a], @points[b], setting, @points[refusal.blocker])
      and lasts_until(@points, @points[a], @points[b], refusal.last_setting)
  }

  claim if succeeds and result is :blocked(refusal) {
    is_first_to_enter(@points, @points[a], @points[b], refusal.blocker)
  }

  from = @points.get(a) else fail :no_such_point(a)
  to = @points.get(b) else fail :no_such_point(b)
  if a == b { fail :same_point(a) }

  first = blockers.first(@root, from, to, :deepest)
  last = last_setting(first)
  proof last_setting_is_exact(@root, @points, from, to, first, last)
  if first is some(blocker) and blocker.entry.is_below(Ratio.of(setting)) {
    proof first_enters_first(@root, @points, from, to, blocker)
    return :blocked(Refusal { blocker: blocker.site.index, last_setting: last })
  }

  // `claim never panics` proves that there's a last setting here.
  :linked(Link {
    a: min(a, b),
    b: max(a, b),
    last_setting: last else panic("a point in the circle blocks every setting"),
  })
}

fn Skeleton.site(self, index: Int) -> Site fails NoSuchPoint {
  point = @points.get(index) else fail NoSuchPoint { index }
  Site { index, point }
}

fn store(edit table: LinkTable, points: ProofOnly<List<Point>>, take links: List<Link>) {
  proved require has_only_true_links(table, points),
    every link in links { is_true_link(points, link) }
  claim has_only_true_links(table, points)
  claim every link in old links { table.get(link.a, link.b) is not none }
  claim every a: Size {
    every b: Size { table.get(a, b) is not none or (old table).get(a, b) is none }
  }

  // The table fills fastest in order.
  links.sort_by(link => (link.a, link.b))
  for link in links { table.set(link.a, link.b, link.last_setting) }
}

// The links that join a point to those with higher indexes, at the narrowest setting.
fn links_from(points: [Point], root: Cell, a: Size) -> List<Link> {
  proved require root.holds_exactly(points), a < points.size
  claim every link in result { link.a == a and is_true_link(points, link) }
  claim has_links_from(points, result, a)

  var links = List<Link>()
  others = candidates.around(root, points[a])
  for other in others {
    if other.index <= a { continue }
    first = blockers.first(root, points[a], other.point, :any_in_circle)
    last = last_setting(first)
    proof last_setting_is_exact(root, points, points[a], other.point, first, last)
    if last is some(setting) {
      links.push(Link { a, b: other.index, last_setting: setting })
    }
  }

  prove every b, point in points {
    if is_clear(points, points[a], point, gabriel) { others.has(Site { index: b, point }) }
  }

  links
}

// The widest setting that has a link, given the first point to enter its lens.
fn last_setting(first: Blocker?) -> Setting? {
  proved require if first is some(blocker) {
    blocker.entry.numerator < 2 * blocker.entry.denominator
  }

  claim every setting: Setting {
    reaches(result, setting) == not blockers.clearance(first).is_below(Ratio.of(setting))
  }

  blocker = first else return relative_neighborhood
  if blocker.entry.is_below(Ratio.of(gabriel)) { none } else { blocker.entry.setting() }
}

// The claims above are written in these terms.

// Whether a point is strictly inside the region between a and b.
pub spec fn is_inside(a: Point, b: Point, setting: Setting, point: Point) -> Bool {
  lens.is_in_lens(a, b, Ratio.of(setting), point)
}

pub spec fn is_clear(points: [Point], a: Point, b: Point, setting: Setting) -> Bool {
  every point in points { not is_inside(a, b, setting, point) }
}

// Whether no point enters the widening region before the one at `first` does, and every point with
// a lower index enters after it, if at all. The region starts at the midpoint of a and b.
pub spec fn is_first_to_enter(points: [Point], a: Point, b: Point, first: Size) -> Bool {
  opaque
  first < points.size
    and (every point in points { not lens.enters_before(a, b, point, points[first]) })
    and every index in 0..first { lens.enters_before(a, b, points[first], points[index]) }
}

// Whether the region between a and b is clear at every setting up to `last`, and at no other.
pub spec fn lasts_until(points: [Point], a: Point, b: Point, last: Setting?) -> Bool {
  every setting: Setting { is_clear(points, a, b, setting) == reaches(last, setting) }
}

pub spec fn reaches(last: Setting?, setting: Setting) -> Bool {
  last is some(widest) and not setting.is_wider_than(widest)
}

// Whether a link joins two of the points, and has the right last setting.
pub spec fn is_true_link(points: [Point], link: Link) -> Bool {
  link.a < link.b < points.size
    and lasts_until(points, points[link.a], points[link.b], link.last_setting)
}

pub spec fn has_link(links: [Link], a: Int, b: Int) -> Bool {
  any link in links { link.a == a and link.b == b }
}

// Whether the pairs that are linked are exactly those whose regions are clear.
pub spec fn is_graph(points: [Point], setting: Setting, links: [Link]) -> Bool {
  every a in 0..points.size {
    every b in a + 1..points.size {
      has_link(links, a, b) == is_clear(points, points[a], points[b], setting)
    }
  }
}

// Whether the links are in strict order of a and then b, so that no pair is listed twice.
pub spec fn are_links_in_order(links: [Link]) -> Bool {
  every j in 0..links.size {
    every i in 0..j {
      links[i].a < links[j].a or (links[i].a == links[j].a and links[i].b < links[j].b)
    }
  }
}

// Whether a and b are two of the points, and have a clear region between them.
pub spec fn are_neighbors(points: [Point], a: Size, b: Size, setting: Setting) -> Bool {
  a < points.size and b < points.size and a != b and is_clear(points, points[a], points[b], setting)
}

pub spec fn is_rising(indexes: [Size]) -> Bool {
  every j in 0..indexes.size {
    every i in 0..j { indexes[i] < indexes[j] }
  }
}

spec fn joins(links: [Link], a: Int, b: Int) -> Bool {
  has_link(links, a, b) or has_link(links, b, a)
}

spec fn has_links_from(points: [Point], links: [Link], a: Size) -> Bool {
  every b in a + 1..points.size {
    if is_clear(points, points[a], points[b], gabriel) { has_link(links, a, b) }
  }
}

// Whether the table has the right last setting for every pair of the points, and no other links. If
// a point has just been removed, the table still names the others by their indexes from before.
spec fn is_true_table(table: LinkTable, points: [Point], removed: Size?) -> Bool {
  every a: Size {
    every b: Size {
      every setting: Setting {
        reaches(table.get(a, b), setting) == end_as_neighbors(points, removed, a, b, setting)
      }
    }
  }
}

spec fn has_only_true_links(table: LinkTable, points: [Point]) -> Bool {
  every a: Size {
    every b: Size {
      if table.get(a, b) is some(last) {
        is_true_link(points, Link { a: min(a, b), b: max(a, b), last_setting: last })
      }
    }
  }
}
