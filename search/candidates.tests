import ../tests/layouts { Layout }

test "a point has few candidates, however uneven the density" {
  points = each(Layout.scattered, Layout.every_scale).points(1000, seed: 4)
  root = grid.of(points)
  expect points.sum(point => around(root, point).size) < 12 * points.size
}
