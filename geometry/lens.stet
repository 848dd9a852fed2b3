// The region that a link needs to be empty.
//
// For a link from a to b and a width w, it's where two open discs overlap. One has a on its border,
// and its center is w/2 of the way from a to b. The other is its mirror image, with b on its
// border. At width 1 both are the circle on a and b. Widths below 1 aren't settings, but they rank
// the points inside that circle by how deep they are.

import ./fractions { Ratio }
import ./plane { Bounds, Coordinate, Point }

// Whether a point is strictly inside the disc that has `end` on its border. This is
// |point - center|² < radius², multiplied out.
spec fn is_in_disc(end: Point, other_end: Point, width: Ratio, point: Point) -> Bool {
  end.squared_distance(point) * width.denominator < width.numerator * end.dot(point, other_end)
}

pub spec fn is_in_lens(a: Point, b: Point, width: Ratio, point: Point) -> Bool {
  is_in_disc(a, b, width, point) and is_in_disc(b, a, width, point)
}

// The width at which a point is on the border of the lens. It's inside at every greater width.
// Returns none if the point is level with an end or beyond it, where no lens reaches.
pub fn entry_width(a: Point, b: Point, point: Point) -> Ratio? {
  claim every width: Ratio {
    is_in_lens(a, b, width, point) == (result is some(entry) and entry.is_below(width))
  }

  first = try disc_entry_width(a, b, point)
  second = try disc_entry_width(b, a, point)
  if first.is_below(second) { second } else { first }
}

fn disc_entry_width(end: Point, other_end: Point, point: Point) -> Ratio? {
  along = end.dot(point, other_end)
  if along <= 0 { return none }
  Ratio { numerator: end.squared_distance(point), denominator: along }
}

// A lens that's ready to be tested against many cells. Its width is at most 2.
pub type Lens { pub readonly width: Ratio, first: Disc, second: Disc }

// The center is rounded, and is only used to choose which point of a cell to test exactly.
type Disc { end: Point, other_end: Point, center: Point }

pub fn Lens.new(a: Point, b: Point, width: Ratio) -> Lens {
  Lens { width, first: Disc(a, b, width), second: Disc(b, a, width) }
}

// If this is false, no point within the bounds is inside the lens or on its border.
pub fn Lens.may_touch(self, bounds: Bounds) -> Bool {
  @first.touches(bounds, @width) and @second.touches(bounds, @width)
}

fn Disc.new(end: Point, other_end: Point, width: Ratio) -> Disc {
  x = center_between(end.x, other_end.x, width)
  y = center_between(end.y, other_end.y, width)
  Disc { end, other_end, center: Point { x, y } }
}

// The integer that's nearest to width/2 of the way from `from` to `to`.
fn center_between(from: Coordinate, to: Coordinate, width: Ratio) -> Coordinate {
  scaled = i128(width.numerator) * (to - from) + width.denominator
  from + Int(scaled.floor_div(2 * i128(width.denominator)))
}

fn Disc.touches(self, bounds: Bounds, width: Ratio) -> Bool {
  nearest = bounds.nearest_to(@center)
  i128(@end.squared_distance(nearest)) * width.denominator
    <= i128(width.numerator) * @end.dot(nearest, @other_end)
}
