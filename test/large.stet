// Builds a large lattice whose graphs are known, with one point as far from it as is allowed. That
// point would put the whole lattice in one cell of an even grid.

import neighbors {
  Link, Point, Refusal, Setting, Skeleton, gabriel, max_coordinate, relative_neighborhood,
}

const side = 300

fn main() -> u8 {
  var points =
    List.filled_by(side * side, at => Point(at % side - max_coordinate, at / side - max_coordinate))
  points.push(Point(max_coordinate, max_coordinate))
  skeleton = Skeleton(points)

  // The distant point is linked to the nearest corner. Diagonals only survive in the circle.
  straight = 2 * side * (side - 1) + 1
  diagonals = 2 * (side - 1) * (side - 1)
  expected = (straight + diagonals, straight)
  found = (Int(skeleton.links(gabriel).size), Int(skeleton.links(Setting(101, 100)).size))
  if found != expected {
    Log.line("expected {expected} links, but found {found}")
    return 1
  }

  if skeleton.links(gabriel) != expected_links() {
    Log.line("the links or their last settings aren't the lattice's")
    return 1
  }

  if not names_middle_points(skeleton) {
    Log.line("a refusal doesn't name the first of the two middle points")
    return 1
  }

  0
}

// Each point is linked to the next in its row, and to the nearest three in the next row.
fn expected_links() -> List<Link> {
  var links = List<Link>()
  for a in 0..side * side {
    for (right, down) in [(1, 0), (-1, 1), (0, 1), (1, 1)] {
      (x, y) = (a % side + right, a / side + down)
      last_setting = if right == 0 or down == 0 { relative_neighborhood } else { gabriel }
      if 0 <= x < side and y < side { links.push(Link { a, b: y * side + x, last_setting }) }
    }
  }

  links.push(Link { a: side * side - 1, b: side * side, last_setting: relative_neighborhood })
  links
}

// The side is even, so two points tie as the first to come between the ends of a row or a column.
fn names_middle_points(skeleton: Skeleton) -> Bool {
  for line in 0..side {
    for (start, step) in [(line * side, 1), (line, side)] {
      refusal = Refusal { blocker: start + (side / 2 - 1) * step, last_setting: none }
      verdict = skeleton.explain(start, start + (side - 1) * step, gabriel)
      if verdict != :blocked(refusal) { return false }
    }
  }

  true
}
