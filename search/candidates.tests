import ../tests/layouts { Layout, ring }

test "a point has few candidates, however uneven the density" {
  points = each(Layout.scattered, Layout.every_scale).points(1000, seed: 4)
  root = grid.of(points)
  expect points.sum(point => around(root, point).size) < 12 * points.size
}

test "a point has few candidates in a field of wheels, whose hubs have 100 links each" {
  var points = List<Point>()
  for at in 0..100 {
    hub = Point(at % 10 * 3_000_000, at / 10 * 3_000_000)
    points.push(hub)
    points.append(ring(hub, 1_000_000, 100))
  }

  root = grid.of(points)
  expect points.sum(point => around(root, point).size) < 12 * points.size
}
