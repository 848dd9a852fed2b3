import ../tests/layouts { Layout, ring }

test "a point has few candidates, however uneven the density" {
  points = each(Layout.scattered, Layout.every_scale).points(1000, seed: 4)
  root = grid.of(points)
  expect points.sum(point => around(root, point).size) < 12 * points.size
}

test "a point has few candidates in a field of wheels, whose hubs have 100 links each" {
  var points = List<Point>()
  for at in 0..100 {
    hub = Point(at % 10 * 3_000_000, at / 10 * 3_000_000)
    points.push(hub)
    points.append(ring(hub, 1_000_000, 100))
  }

  root = grid.of(points)
  expect points.sum(point => around(root, point).size) < 12 * points.size
}

type Offset = Int where -100_000_000 <= it <= 100_000_000
type Hundreds = Int where 0 <= it <= 30

test "a ring of any size hides nearly all that's outside it from a point inside" (
  x: Offset,
  y: Offset,
  hundreds: Hundreds,
  is_centered: Bool,
  seed: Int,
) {
  origin = Point { x, y }
  rim = ring(
    if is_centered { origin } else { Point(x + 3000, y - 700) },
    10_000_000,
    8 + 100 * hundreds,
  )
  crowd = Layout.scattered.points(3000, seed)
  found = around(grid.of(rim + crowd), origin)

  // Some of the crowd may come up before the part of the ring that hides them.
  expect found.count(site => site.index >= rim.size) <= 50 + rim.size / 10
}

test "a point that's ignored isn't found, and shades nothing" {
  root = grid.of([Point(1, 0), Point(2, 0), Point(3, 0)])
  expect around(root, Point(0, 0)).map(site => site.index) == [0]
  expect around(root, Point(0, 0), ignored: 0).map(site => site.index) == [1]
}
