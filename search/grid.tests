import ../tests/layouts { Layout }

fn is_well_formed(cell: Cell) -> Bool {
  cell.all_sites().all(site => cell.bounds.has(site.point))
    and (cell.sites.size <= cell_capacity or cell.bounds.longer_side() == 0)
    and cell.parts.all(part => is_well_formed(part))
}

fn depth(cell: Cell) -> Int { 1 + (cell.parts.map(part => depth(part)).max() else 0) }

test "every point is in one cell, and only copies of a point crowd a cell" {
  points = each(Layout.all).points(each(0, 1, 16, 17, 300), seed: 1)
  root = of(points)
  sites = root.all_sites().sorted_by(site => site.index)
  expect sites == List.filled_by(points.size, index => Site { index, point: points[index] })
  expect is_well_formed(root)
  expect depth(root) <= 32
}

test "points that halve the gap at every step fill all 32 levels" {
  offsets = List.filled(17, 0) + List.filled_by(31, level => 2_000_000_000 >> level)
  points = offsets.map(offset => Point(offset - 1_000_000_000, 0))
  expect depth(of(points)) == 32
}

test "a grid that grows and shrinks a site at a time is always the one that would be built" {
  points = each(Layout.all).points(150, seed: 10)
  var root = of([])
  for index, point in points {
    root = root.including(Site { index, point })
    expect root == of(points[..=index])
  }

  for index, point in reverse points {
    root = root.excluding(Site { index, point })
    expect root == of(points[..index])
  }
}

test "a grid whose sites move to another layout is always the one that would be built" {
  var points = each(Layout.all).points(60, seed: 11), root = of(points)
  for step, point in each(Layout.all).points(60, seed: 12) {
    index = step * 7 % 60
    root = root.excluding(Site { index, point: points[index] }).including(Site { index, point })
    points[index] = point
    expect root == of(points)
  }
}
