// Lemmas about the shape of a lens, which say what the searches may skip.

part of lens

// One axis's share of the test for a disc. A point is inside if its two shares add up to less
// than 0.
spec fn share(from: Int, to: Int, width: Ratio, at: Int) -> Int {
  (at - from) * (at - from) * width.denominator - width.numerator * (at - from) * (to - from)
}

proof fn share_grows_outward(from: Int, to: Int, width: Ratio, center: Int, near: Int, far: Int) {
  require is_center(from, to, width, center), center <= near <= far or far <= near <= center
  claim share(from, to, width, near) <= share(from, to, width, far)

  slope = width.denominator * (far + near - 2 * from) - width.numerator * (to - from)

  // The difference factors, and both factors have the same sign.
  prove share(from, to, width, far) - share(from, to, width, near) == (far - near) * slope
  prove if far > near { slope >= 0 }
  prove if far < near { slope <= 0 }
}

proof fn nearest_is_deepest(disc: Disc, bounds: Bounds, width: Ratio, point: Point) {
  require disc.is_centered(width),
    bounds.has(point),
    is_in_closed_disc(disc.end, disc.other_end, width, point)
  claim is_in_closed_disc(disc.end, disc.other_end, width, bounds.nearest_to(disc.center))

  nearest = bounds.nearest_to(disc.center)
  share_grows_outward(disc.end.x, disc.other_end.x, width, disc.center.x, nearest.x, point.x)
  share_grows_outward(disc.end.y, disc.other_end.y, width, disc.center.y, nearest.y, point.y)
}

pub proof fn wider_lens_has_more(a: Point, b: Point, narrow: Ratio, wide: Ratio) {
  require not wide.is_below(narrow)
  claim every point: Point {
    if is_in_lens(a, b, narrow, point) { is_in_lens(a, b, wide, point) }
  }
}

// Take a point inside a lens, and the circle whose diameter runs from there to a. The half of that
// circle on b's side is inside the lens too.
pub proof fn lens_has_half_circle(a: Point, b: Point, width: Ratio, inside: Point, point: Point) {
  require width.denominator <= width.numerator <= 2 * width.denominator
  require is_in_lens(a, b, width, inside), point.dot(inside, a) < 0
  require if inside.cross(a, b) >= 0 {
    inside.cross(a, point) >= 0
  } else {
    inside.cross(a, point) <= 0
  }

  claim is_in_lens(a, b, width, point)

  // Both discs have their centers between a and b, and so on b's side.
  (n, d) = (width.numerator, width.denominator)
  prove center_turn(a, b, width, inside, a) == n * inside.cross(a, b)
  prove center_turn(b, a, width, inside, a) == (2 * d - n) * inside.cross(a, b)
  prove power(b, a, width, a) == (d - n) * a.squared_distance(b)
  disc_has_half_circle(a, b, width, inside, a, point)
  disc_has_half_circle(b, a, width, inside, a, point)
}

// A disc that has a circle's diameter also has the half of the circle on its own center's side.
proof fn disc_has_half_circle(
  end: Point,
  other_end: Point,
  width: Ratio,
  from: Point,
  to: Point,
  point: Point,
) {
  require is_in_disc(end, other_end, width, from),
    power(end, other_end, width, to) <= 0,
    point.dot(from, to) < 0
  require are_on_one_side(from.cross(to, point), center_turn(end, other_end, width, from, to))
  claim is_in_disc(end, other_end, width, point)

  (whole, along) = (from.squared_distance(to), from.dot(point, to))

  // The point is level with some part of the diameter.
  prove 0 < along < whole

  // So its power is a sum, with positive weights, of terms that are negative or 0.
  power_is_weighted_sum(end, other_end, width, from, to, point)
  sum_is_negative(
    power(end, other_end, width, point),
    whole,
    along,
    width.denominator * point.dot(from, to),
    power(end, other_end, width, from),
    power(end, other_end, width, to),
    from.cross(to, point),
    center_turn(end, other_end, width, from, to),
  )
}

// Negative inside the disc that has `end` on its border, and positive outside.
spec fn power(end: Point, other_end: Point, width: Ratio, point: Point) -> Int {
  end.squared_distance(point) * width.denominator - width.numerator * end.dot(point, other_end)
}

// Positive if the disc's center is to the left of the line from one point to another.
spec fn center_turn(end: Point, other_end: Point, width: Ratio, from: Point, to: Point) -> Int {
  (2 * width.denominator - width.numerator) * from.cross(to, end)
    + width.numerator * from.cross(to, other_end)
}

spec fn are_on_one_side(turn: Int, other: Int) -> Bool {
  (turn >= 0 and other >= 0) or (turn <= 0 and other <= 0)
}

proof fn power_is_weighted_sum(
  end: Point,
  other_end: Point,
  width: Ratio,
  from: Point,
  to: Point,
  point: Point,
) {
  spec whole = from.squared_distance(to)
  spec along = from.dot(point, to)
  claim whole * power(end, other_end, width, point)
    == whole * (width.denominator * point.dot(from, to))
      + (whole - along) * power(end, other_end, width, from)
      + along * power(end, other_end, width, to)
      - from.cross(to, point) * center_turn(end, other_end, width, from, to)
}

proof fn sum_is_negative(
  sum: Int,
  whole: Int,
  along: Int,
  depth: Int,
  first: Int,
  second: Int,
  turn: Int,
  other_turn: Int,
) {
  require 0 < along < whole, depth < 0, first < 0, second <= 0, are_on_one_side(turn, other_turn)
  require whole * sum
    == whole * depth + (whole - along) * first + along * second - turn * other_turn
  claim sum < 0
}
