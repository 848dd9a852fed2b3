// The region that a link needs to be empty.
//
// For a link from a to b and a width w, it's where two open discs overlap. One has a on its border,
// and its center is w/2 of the way from a to b. The other is its mirror image, with b on its
// border. At width 1 both are the circle on a and b. Widths below 1 aren't settings, but they rank
// the points inside that circle by how deep they are.

import ./fractions { Ratio }
import ./plane { Bounds, Coordinate, Point }

part proofs/lens

// Whether a point is strictly inside the disc that has `end` on its border. This is
// |point - center|² < radius², multiplied out.
spec fn is_in_disc(end: Point, other_end: Point, width: Ratio, point: Point) -> Bool {
  end.squared_distance(point) * width.denominator < width.numerator * end.dot(point, other_end)
}

pub spec fn is_in_lens(a: Point, b: Point, width: Ratio, point: Point) -> Bool {
  is_in_disc(a, b, width, point) and is_in_disc(b, a, width, point)
}

// The same two regions, with their borders.
spec fn is_in_closed_disc(end: Point, other_end: Point, width: Ratio, point: Point) -> Bool {
  end.squared_distance(point) * width.denominator <= width.numerator * end.dot(point, other_end)
}

pub spec fn is_in_closed_lens(a: Point, b: Point, width: Ratio, point: Point) -> Bool {
  is_in_closed_disc(a, b, width, point) and is_in_closed_disc(b, a, width, point)
}

// Whether there's a width at which the lens has one point inside it, and not yet the other.
pub spec fn enters_before(a: Point, b: Point, point: Point, other: Point) -> Bool {
  any width: Ratio {
    is_in_lens(a, b, width, point) and not is_in_lens(a, b, width, other)
  }
}

// The width at which a point is on the border of the lens. It's inside at every greater width.
// Returns none if the point is level with an end or beyond it, where no lens reaches.
pub fn entry_width(a: Point, b: Point, point: Point) -> Ratio? {
  claim every width: Ratio {
    is_in_lens(a, b, width, point) == (result is some(entry) and entry.is_below(width))
  }

  claim every width: Ratio {
    if result is some(entry) and not width.is_below(entry) { is_in_closed_lens(a, b, width, point) }
  }

  first = try disc_entry_width(a, b, point)
  second = try disc_entry_width(b, a, point)
  if first.is_below(second) { second } else { first }
}

fn disc_entry_width(end: Point, other_end: Point, point: Point) -> Ratio? {
  along = end.dot(point, other_end)
  if along <= 0 { return none }
  Ratio { numerator: end.squared_distance(point), denominator: along }
}

// A lens that's ready to be tested against many cells. Its width is at most 2.
pub type Lens { pub readonly width: Ratio, first: Disc, second: Disc }
  claim @first.is_centered(@width) and @second.is_centered(@width)

// The center is rounded, and is only used to choose which point of a cell to test exactly.
type Disc { end: Point, other_end: Point, center: Point }

pub fn Lens.new(a: Point, b: Point, width: Ratio) -> Lens {
  proved require width.numerator <= 2 * width.denominator
  claim result.width == width and result.joins(a, b)

  Lens { width, first: Disc(a, b, width), second: Disc(b, a, width) }
}

// If this is false, no point within the bounds is inside the lens or on its border.
pub fn Lens.may_touch(self, bounds: Bounds) -> Bool {
  claim every point: Point {
    if bounds.has(point) and @has(point) { result }
  }

  @first.touches(bounds, @width) and @second.touches(bounds, @width)
}

fn Disc.new(end: Point, other_end: Point, width: Ratio) -> Disc {
  proved require width.numerator <= 2 * width.denominator

  x = center_between(end.x, other_end.x, width)
  y = center_between(end.y, other_end.y, width)
  Disc { end, other_end, center: Point { x, y } }
}

// The integer that's nearest to width/2 of the way from `from` to `to`.
fn center_between(from: Coordinate, to: Coordinate, width: Ratio) -> Coordinate {
  proved require width.numerator <= 2 * width.denominator
  claim is_center(from, to, width, result)

  // An i128's floor_div would be plainer, but it makes the prover's checker overflow.
  scaled = i128(width.numerator) * (to - from).abs() + width.denominator
  distance = Int(scaled / (2 * i128(width.denominator)))
  if from <= to { from + distance } else { from - distance }
}

fn Disc.touches(self, bounds: Bounds, width: Ratio) -> Bool {
  proved require @is_centered(width)
  claim every point: Point {
    if bounds.has(point) and is_in_closed_disc(@end, @other_end, width, point) { result }
  } by {
    nearest_is_deepest(self, bounds, width, point)
  }

  nearest = bounds.nearest_to(@center)
  i128(@end.squared_distance(nearest)) * width.denominator
    <= i128(width.numerator) * @end.dot(nearest, @other_end)
}

pub spec fn Lens.has(self, point: Point) -> Bool {
  is_in_closed_disc(@first.end, @first.other_end, @width, point)
    and is_in_closed_disc(@second.end, @second.other_end, @width, point)
}

pub spec fn Lens.joins(self, a: Point, b: Point) -> Bool {
  every point: Point { @has(point) == is_in_closed_lens(a, b, @width, point) }
}

spec fn Disc.is_centered(self, width: Ratio) -> Bool {
  is_center(@end.x, @other_end.x, width, @center.x)
    and is_center(@end.y, @other_end.y, width, @center.y)
}

// Whether a coordinate is within a half of the true center's.
spec fn is_center(from: Int, to: Int, width: Ratio, center: Int) -> Bool {
  error = 2 * width.denominator * (center - from) - width.numerator * (to - from)
  0 - width.denominator <= error <= width.denominator
}
