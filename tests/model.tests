// The slow, plain meaning of SPEC.md. It uses none of the package's arithmetic.

import big { Integer }
import ../geometry/plane { Point }

// Whether a point is strictly inside both discs of diameter width * |ab| that pass through an end
// and have their centers on the line through a and b. The width is (numerator, denominator).
pub fn is_inside(a: Point, b: Point, width: (Int, Int), point: Point) -> Bool {
  is_in_disc(a, b, width, point) and is_in_disc(b, a, width, point)
}

pub fn is_linked(points: [Point], a: Size, b: Size, width: (Int, Int)) -> Bool {
  not points.any(point => is_inside(points[a], points[b], width, point))
}

// Every linked pair, in order.
pub fn pairs(points: [Point], width: (Int, Int)) -> List<(Int, Int)> {
  var linked = List<(Int, Int)>()
  for a in 0..points.size {
    for b in a + 1..points.size {
      if is_linked(points, a, b, width) { linked.push((a, b)) }
    }
  }

  linked
}

// Every length is multiplied by twice the denominator, which makes the center whole.
fn is_in_disc(end: Point, other: Point, width: (Int, Int), point: Point) -> Bool {
  radius_x = product(width.0, other.x - end.x)
  radius_y = product(width.0, other.y - end.y)
  offset_x = product(width.1, 2 * (point.x - end.x)).sub(radius_x)
  offset_y = product(width.1, 2 * (point.y - end.y)).sub(radius_y)
  squared_length(offset_x, offset_y).compare(squared_length(radius_x, radius_y)) < 0
}

fn product(a: Int, b: Int) -> Integer { Integer.from_int(a).mul(Integer.from_int(b)) }

fn squared_length(x: Integer, y: Integer) -> Integer { x.mul(x).add(y.mul(y)) }
