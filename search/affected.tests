import ../tests/layouts { Layout, ring }
import ../tests/model

test "every pair that only the origin blocks at some setting is found" {
  points = each(Layout.all).points(50, seed: 13)
  root = grid.of(points)
  width = each((1, 1), (3, 2), (2, 1))
  for ignored in 0..5 {
    // With the ignored point at an end, the model sees only the others.
    found = pairs(root, points[ignored], ignored)
    for a in ignored + 1..points.size {
      var others = copy points
      others[ignored] = points[a]
      for b in a + 1..points.size {
        if model.is_inside(points[a], points[b], width, points[ignored])
            and model.is_linked(others, a, b, width) {
          expect found.has((a, b))
        }
      }
    }
  }
}

test "few ends are found among scattered points, on a lattice or along a row" {
  points = match each(0..3) {
    0 => Layout.scattered.points(2500, seed: 14)
    1 => List.filled_by(2500, at => Point(at % 50, at / 50))
    else => Layout.diagonal.points(2500, seed: 14)
  }

  root = grid.of(points)
  expect root.all_sites().sum(site => ends(root, site.point, site.index).size) < 30 * 2500
}

test "a ring of any size hides nearly all that's outside it" {
  rim = ring(Point(3000, -700), 10_000_000, each(8, 100, 3000))
  points = rim + Layout.scattered.points(5000, seed: 15)
  found = ends(grid.of(points), Point(0, 0), ignored: points.size)
  expect found.count(site => site.index >= rim.size) <= 50 + rim.size / 10
}
