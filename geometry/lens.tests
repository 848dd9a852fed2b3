// Where a point enters the lens of the link from (0, 0) to (10, 0).
fn entry_of(x: Int, y: Int) -> Ratio? { entry_width(Point(0, 0), Point(10, 0), Point(x, y)) }

fn enters_at(x: Int, y: Int, numerator: Int, denominator: Int) -> Bool {
  entry_of(x, y) is some(entry) and entry.numerator * denominator == numerator * entry.denominator
}

test "points on the circle enter at 1" {
  expect enters_at(5, 5, 1, 1) and enters_at(1, -3, 1, 1) and enters_at(8, 4, 1, 1)
}

test "a point as far from one end as the other end is enters at 2" {
  expect enters_at(6, 8, 2, 1) and enters_at(2, -6, 2, 1)
}

test "the midpoint enters first" { expect enters_at(5, 0, 1, 2) }

test "the ends, and points level with them or beyond, never enter" {
  expect entry_of(each(-1, 0, 10, 11), each(0, 1)) is none
}

test "the ends can be given in either order" (a: Point, b: Point, point: Point) {
  match (entry_width(a, b, point), entry_width(b, a, point)) {
    (some(one), some(other)) => expect not one.is_below(other) and not other.is_below(one)
    (one, other) => expect one is none and other is none
  }
}

test "a cell of one point is touched exactly when the point is in the lens or on its border" {
  a = Point(0, 0)
  b = each(Point(10, 0), Point(-5, 7), Point(1, 1))
  width = Ratio { numerator: each(2..=8), denominator: 4 }
  for x in -12..=12 {
    for y in -12..=12 {
      point = Point(x, y)
      has_entered = entry_width(a, b, point) is some(entry) and not width.is_below(entry)
      is_end = (point == a or point == b) and width.numerator >= 4
      expect Lens(a, b, width).may_touch(Bounds { low: point, high: point })
        == (has_entered or is_end)
    }
  }
}
