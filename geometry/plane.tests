test "a coordinate past the limit is refused" {
  far = each(1_000_000_001, -1_000_000_001, Int.max_value(), Int.min_value())
  expect Point.new(far, 0) fails PointOutOfRange { .. }
  expect Point.new(0, far) fails PointOutOfRange { .. }
}

test "the longest squared distance is exact" {
  low = Point(-1_000_000_000, -1_000_000_000)
  high = Point(1_000_000_000, 1_000_000_000)
  expect low.squared_distance(high) == 8_000_000_000_000_000_000
}
