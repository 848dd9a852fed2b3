// Builds a large lattice whose graphs are known, with one point as far from it as is allowed. That
// point would put the whole lattice in one cell of an even grid.

import neighbors { Point, Setting, Skeleton, gabriel, max_coordinate }

const side = 300

fn main() -> u8 {
  var points =
    List.filled_by(side * side, at => Point(at % side - max_coordinate, at / side - max_coordinate))
  points.push(Point(max_coordinate, max_coordinate))
  skeleton = Skeleton(points)

  // The distant point is linked to the nearest corner. Diagonals only survive in the circle.
  straight = 2 * side * (side - 1) + 1
  diagonals = 2 * (side - 1) * (side - 1)
  expected = (straight + diagonals, straight)
  found = (Int(skeleton.links(gabriel).size), Int(skeleton.links(Setting(101, 100)).size))
  if found == expected { return 0 }

  Log.line("expected {expected} links, but found {found}")
  1
}
