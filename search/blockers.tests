import ../tests/layouts { Layout }

// Looks at every point in order, with no grid.
fn first_by_scan(points: [Point], a: Point, b: Point) -> Size? {
  var best: Size? = none, width = Ratio { numerator: 2, denominator: 1 }
  for index, point in points {
    if entry_width(a, b, point) is some(entry) and entry.is_below(width) {
      best = index
      width = entry
    }
  }

  best
}

test "the grid finds the same blocker as a scan of every point" {
  points = each(Layout.all).points(150, seed: 2)
  root = grid.of(points)
  for a in points[..10] {
    for b in points {
      expect first(root, a, b, :deepest)?.site.index == first_by_scan(points, a, b)
    }
  }
}

test "a point that's ignored doesn't block, and doesn't hide its copies" {
  points = each(Layout.all).points(150, seed: 2)
  root = grid.of(points)
  for b in points {
    ignored = first_by_scan(points, points[0], b) else continue

    // A link's own end never blocks it.
    var without = copy points
    without[ignored] = b
    expect first(root, points[0], b, :deepest, ignored)?.site.index
      == first_by_scan(without, points[0], b)
  }
}
