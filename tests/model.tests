// The slow, plain meaning of SPEC.md. It uses none of the package's arithmetic.

import big { Integer }
import ../geometry/fractions { Setting }
import ../geometry/plane { Point }

// Whether a point is strictly inside both discs of diameter width * |ab| that pass through an end
// and have their centers on the line through a and b. The width is (numerator, denominator).
pub fn is_inside(a: Point, b: Point, width: (Int, Int), point: Point) -> Bool {
  is_in_disc(a, b, width, point) and is_in_disc(b, a, width, point)
}

pub fn is_linked(points: [Point], a: Size, b: Size, width: (Int, Int)) -> Bool {
  not points.any(point => is_inside(points[a], points[b], width, point))
}

// Every linked pair, in order.
pub fn pairs(points: [Point], width: (Int, Int)) -> List<(Int, Int)> {
  var linked = List<(Int, Int)>()
  for a in 0..points.size {
    for b in a + 1..points.size {
      if is_linked(points, a, b, width) { linked.push((a, b)) }
    }
  }

  linked
}

// Every point that's linked to a, in order.
pub fn neighbors(points: [Point], a: Size, width: (Int, Int)) -> List<Size> {
  var linked = List<Size>()
  for b in 0..points.size {
    if b != a and is_linked(points, a, b, width) { linked.push(b) }
  }

  linked
}

// The point that a refusal should name: of those inside the region, the first to enter it as it
// widens, and the lowest index if several tie.
pub fn blocker(points: [Point], a: Size, b: Size, width: (Int, Int)) -> Size? {
  var named: Size? = none
  for index, point in points {
    if not is_inside(points[a], points[b], width, point) { continue }
    if named is some(earlier) and not enters_before(points[a], points[b], point, points[earlier]) {
      continue
    }

    named = index
  }

  named
}

// The pairs whose last settings differ between two lists, as (a, b, before, after), in order. A
// point has the same index in both, and is none where it isn't there.
pub fn changes(before: [Point?], after: [Point?]) -> List<(Size, Size, Setting?, Setting?)> {
  var changed = List<(Size, Size, Setting?, Setting?)>()
  for a in 0..before.size {
    for b in a + 1..before.size {
      (was, now) = (last_setting(before, a, b), last_setting(after, a, b))
      if was != now { changed.push((a, b, was, now)) }
    }
  }

  changed
}

fn last_setting(places: [Point?], a: Size, b: Size) -> Setting? {
  (from, to) = (try places[a], try places[b])
  var first: Point? = none
  for place in places {
    point = place else continue
    if not is_inside(from, to, (2, 1), point) { continue }
    if is_inside(from, to, (1, 1), point) { return none }
    if first is some(earlier) and not enters_before(from, to, point, earlier) { continue }
    first = point
  }

  point = first else return Setting(2, 1)
  (one, other) = (reach(from, to, point), reach(to, from, point))
  later = if one.0 * other.1 < other.0 * one.1 { other } else { one }
  Setting(Int(later.0), Int(later.1 / 2))
}

// A point is in the region once it's in both discs, so it has to enter each of them before the
// other point enters its second. Both points have to be inside the region at some width.
fn enters_before(a: Point, b: Point, point: Point, other: Point) -> Bool {
  own = [reach(a, b, point), reach(b, a, point)]
  others = [reach(a, b, other), reach(b, a, other)]
  own.all(early => others.any(late => early.0 * late.1 < late.0 * early.1))
}

// How far from `end` toward `other` a disc's center is when the point is on its border, as
// (numerator, denominator). This is the law of cosines.
fn reach(end: Point, other: Point, point: Point) -> (i128, i128) {
  chord = squared_distance(end, point)
  (chord, chord + squared_distance(end, other) - squared_distance(other, point))
}

fn squared_distance(a: Point, b: Point) -> i128 {
  (x, y) = (i128(a.x - b.x), i128(a.y - b.y))
  x * x + y * y
}

// Every length is multiplied by twice the denominator, which makes the center whole.
fn is_in_disc(end: Point, other: Point, width: (Int, Int), point: Point) -> Bool {
  if width.0 <= 1000 { return is_in_disc_by_i128(end, other, width, point) }
  radius_x = product(width.0, other.x - end.x)
  radius_y = product(width.0, other.y - end.y)
  offset_x = product(width.1, 2 * (point.x - end.x)).sub(radius_x)
  offset_y = product(width.1, 2 * (point.y - end.y)).sub(radius_y)
  squared_length(offset_x, offset_y).compare(squared_length(radius_x, radius_y)) < 0
}

// The same sums, for a width whose terms are small. Big integers make large sets slow to check.
fn is_in_disc_by_i128(end: Point, other: Point, width: (Int, Int), point: Point) -> Bool {
  radius_x = i128(width.0 * (other.x - end.x))
  radius_y = i128(width.0 * (other.y - end.y))
  offset_x = i128(width.1 * 2 * (point.x - end.x)) - radius_x
  offset_y = i128(width.1 * 2 * (point.y - end.y)) - radius_y
  offset_x * offset_x + offset_y * offset_y < radius_x * radius_x + radius_y * radius_y
}

fn product(a: Int, b: Int) -> Integer { Integer.from_int(a).mul(Integer.from_int(b)) }

fn squared_length(x: Integer, y: Integer) -> Integer { x.mul(x).add(y.mul(y)) }
