// The package's laws, stated about what it returns: those of SPEC.md about regions and graphs, and
// then those about edits and their reports. This file is only here for its proofs.
//
// A law that calls `links` has to say `returns`, or importers can't assume it. See AGENTS.md.

import ./geometry/fractions { Ratio, lowest_terms_are_unique }
import ./geometry/lens
import ./neighbors {
  Change, Link, Move, Point, Setting, Skeleton, are_neighbors, end_as_neighbors, gabriel, has_link,
  is_clear, is_first_to_enter, is_graph, is_inside, is_report, is_rising, is_true_change,
  is_true_link, lasts_until, moved, reaches, relative_neighborhood,
}

part proofs/proved

// The first four laws tie `is_inside` to the usual definitions, with none of the code's
// arithmetic.

spec fn squared_length(x: Int, y: Int) -> Int { x * x + y * y }

spec fn squared_distance(a: Point, b: Point) -> Int { squared_length(a.x - b.x, a.y - b.y) }

// How a point's squared distance from a disc's center compares with its squared radius: negative
// inside, and 0 on the border. The center is width/2 of the way from `end` to `other`, and `end`
// is on the border. Lengths are multiplied by twice the denominator, to keep them whole.
spec fn excess_at(end: Point, other: Point, width: Ratio, point: Point) -> Int {
  radius_x = width.numerator * (other.x - end.x)
  radius_y = width.numerator * (other.y - end.y)
  offset_x = 2 * width.denominator * (point.x - end.x) - radius_x
  offset_y = 2 * width.denominator * (point.y - end.y) - radius_y
  squared_length(offset_x, offset_y) - squared_length(radius_x, radius_y)
}

spec fn excess(end: Point, other: Point, setting: Setting, point: Point) -> Int {
  width = Ratio { numerator: setting.numerator, denominator: setting.denominator }
  excess_at(end, other, width, point)
}

// This covers the widths below 1 too, which rank the blockers that are inside the circle.
pub proof fn lens_is_two_open_discs(a: Point, b: Point, width: Ratio, point: Point) {
  claim lens.is_in_lens(a, b, width, point)
    == (excess_at(a, b, width, point) < 0 and excess_at(b, a, width, point) < 0)
}

pub proof fn region_is_two_open_discs(a: Point, b: Point, setting: Setting, point: Point) {
  claim is_inside(a, b, setting, point)
    == (excess(a, b, setting, point) < 0 and excess(b, a, setting, point) < 0)
}

pub proof fn narrowest_region_is_the_circle(a: Point, b: Point, point: Point) {
  claim is_inside(a, b, gabriel, point)
    == (squared_length(2 * point.x - a.x - b.x, 2 * point.y - a.y - b.y) < squared_distance(a, b))
}

pub proof fn widest_region_is_nearer_to_both(a: Point, b: Point, point: Point) {
  claim is_inside(a, b, relative_neighborhood, point)
    == (max(squared_distance(a, point), squared_distance(point, b)) < squared_distance(a, b))
}

pub proof fn border_never_blocks(skeleton: Skeleton, setting: Setting, a: Size, b: Size) {
  require a < b < skeleton.points.size
  require every point in skeleton.points {
    excess(skeleton.points[a], skeleton.points[b], setting, point) >= 0
      or excess(skeleton.points[b], skeleton.points[a], setting, point) >= 0
  }

  claim if skeleton.links(setting) returns links { has_link(links, a, b) }

  points = skeleton.points
  prove every point in points { not is_inside(points[a], points[b], setting, point) } by {
    region_is_two_open_discs(points[a], points[b], setting, point)
  }
}

// A pair has one blocker, whatever the setting and whichever end is given first.
pub fn blocker_is_always_the_same(
  skeleton: Skeleton,
  a: Size,
  b: Size,
  setting: Setting,
  other_setting: Setting,
  is_reversed: Bool,
) -> Bool {
  claim if succeeds { result }

  (from, to) = if is_reversed { (b, a) } else { (a, b) }
  :blocked(one) = skeleton.explain(a, b, setting) else return true
  :blocked(other) = skeleton.explain(from, to, other_setting) else return true
  spec points = skeleton.points
  proof only_one_enters_first(points, points[a], points[b], one.blocker, other.blocker)
  one.blocker == other.blocker
}

pub proof fn widening_only_removes_links(skeleton: Skeleton, narrow: Setting, wide: Setting) {
  require narrow.numerator * wide.denominator <= wide.numerator * narrow.denominator
  claim if skeleton.links(wide) returns fewer and skeleton.links(narrow) returns more {
    every link in fewer { more.has(link) }
  }
}

// However the points are split into two sides, some link crosses from one to the other.
pub proof fn graph_is_connected(
  skeleton: Skeleton,
  setting: Setting,
  side: [Bool],
  a: Size,
  b: Size,
) {
  require side.size == skeleton.points.size, a < side.size, b < side.size, side[a] != side[b]
  claim if skeleton.links(setting) returns links {
    any link in links { side[link.a] != side[link.b] }
  }

  decreases squared_distance(skeleton.points[a], skeleton.points[b])

  // Either a and b are linked, or their blocker makes a closer pair with the one on its other side.
  points = skeleton.points
  (low, high) = (min(a, b), max(a, b))
  if points.find_where(point => is_inside(points[low], points[high], relative_neighborhood, point))
      is some(blocker) {
    if side[blocker] == side[low] {
      graph_is_connected(skeleton, setting, side, blocker, high)
    } else {
      graph_is_connected(skeleton, setting, side, low, blocker)
    }
  } else {
    // A link at the widest setting is there at every other.
    lens.wider_lens_has_more(
      points[low],
      points[high],
      Ratio.of(setting),
      Ratio.of(relative_neighborhood),
    )
  }
}

// Every answer depends on the points alone, however the skeleton came by them. So one that's been
// edited answers as one that's built afresh.
pub proof fn same_points_give_same_links(one: Skeleton, other: Skeleton, setting: Setting) {
  require one.points == other.points
  claim if one.links(setting) returns mine and other.links(setting) returns theirs {
    mine == theirs
  }

  if one.links(setting) returns mine and other.links(setting) returns theirs {
    // Both lists are in order, so it's enough that they have the same links.
    prove every link in mine { theirs.has(link) } by {
      link_is_listed(one.points, setting, theirs, link)
    }

    // The same argument holds the other way around.
    prove every link in theirs { mine.has(link) } by {
      link_is_listed(one.points, setting, mine, link)
    }

    same_members_sorted(mine, theirs, (x, y) => (x.a, x.b) < (y.a, y.b))
  }
}

pub fn same_points_give_same_neighbors(
  one: Skeleton,
  other: Skeleton,
  setting: Setting,
  index: Size,
) -> Bool {
  require one.points == other.points, index < one.points.size
  claim succeeds and result

  expected = other.neighbors(setting)[index]
  listed = one.neighbors(setting)[index]
  asked = one.neighbors_of(index, setting)
  proof rising_lists_agree(listed, expected)
  proof rising_lists_agree(asked, expected)
  listed == expected and asked == expected
}

pub fn same_points_give_same_verdict(
  one: Skeleton,
  other: Skeleton,
  a: Int,
  b: Int,
  setting: Setting,
) -> Bool {
  require one.points == other.points
  claim if succeeds { result }

  (mine, theirs) = (one.explain(a, b, setting), other.explain(a, b, setting))
  spec points = one.points
  if mine is :linked(x) and theirs is :linked(y) {
    proof only_one_last_setting(points, points[a], points[b], x.last_setting, y.last_setting)
  }

  if mine is :blocked(x) and theirs is :blocked(y) {
    proof only_one_last_setting(points, points[a], points[b], x.last_setting, y.last_setting)

    // A tie goes to the lowest index, and not to the point that was there first.
    proof only_one_enters_first(points, points[a], points[b], x.blocker, y.blocker)
  }

  mine == theirs
}

// A report has no pair that's linked at the same settings before and after.
pub proof fn reported_pair_really_changed(
  change: Change,
  before: [Point],
  after: [Point],
  removed: Size?,
) {
  require is_true_change(change, before, after, removed)
  claim any setting: Setting {
    are_neighbors(before, change.a, change.b, setting)
      != end_as_neighbors(after, removed, change.a, change.b, setting)
  }

  same_reach_is_same_setting(change.before, change.after)
}

// By the laws above, the same points then give the same answers.
pub fn list_ends_as_single_moves_do(skeleton: Skeleton, moves: [Move]) -> Bool {
  require every move in moves { 0 <= move.index < skeleton.points.size }
  claim succeeds and result

  var listed = copy skeleton, singly = copy skeleton
  listed.move_all(moves)
  for at, move in moves {
    invariant singly.points == moved(skeleton.points, moves[..at])

    singly.move(move.index, move.point)
  }

  listed.points == singly.points
}

pub fn list_of_one_reports_as_its_move_does(skeleton: Skeleton, move: Move) -> Bool {
  require 0 <= move.index < skeleton.points.size
  claim succeeds and result

  var listed = copy skeleton, singly = copy skeleton
  (mine, theirs) = (listed.move_all([move]), singly.move(move.index, move.point))
  proof only_one_report(mine, theirs, skeleton.points, singly.points, none)
  mine == theirs
}

// A report depends only on the points before and after, and not on the edits that led there.
pub proof fn only_one_report(
  one: [Change],
  other: [Change],
  before: [Point],
  after: [Point],
  removed: Size?,
) {
  require is_report(one, before, after, removed), is_report(other, before, after, removed)
  claim one == other

  // Both lists are in order, so it's enough that they have the same changes.
  prove every change in one { other.has(change) } by {
    change_is_listed(other, change, before, after, removed)
  }

  // The same argument holds the other way around.
  prove every change in other { one.has(change) } by {
    change_is_listed(one, change, before, after, removed)
  }

  same_members_sorted(one, other, (x, y) => (x.a, x.b) < (y.a, y.b))
}

pub proof fn settings_compare_by_value(one: Setting, other: Setting) {
  spec is_same_fraction = one.numerator * other.denominator == other.numerator * one.denominator
  claim (one == other) == is_same_fraction

  if is_same_fraction {
    lowest_terms_are_unique(one.numerator, one.denominator, other.numerator, other.denominator)
  }
}
