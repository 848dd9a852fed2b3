// Times lists that move many of the points.

import neighbors { Move, Point, Skeleton, gabriel }
import random

fn main() -> u8 {
  if [is_quick_on_the_row(), is_quick_when_scattered()].has(false) { 1 } else { 0 }
}

// Halfway through this shift there are two slanted rows, which are slow to edit.
fn is_quick_on_the_row() -> Bool {
  row = List.filled_by(5000, at => Point(30 * at, 20 * at))
  shift = shifted(row, -20_000_000, 30_000_000)
  for moves in [shift, shift + [Move { index: 0, point: Point(-19_850_000, 30_100_000) }]] {
    var skeleton = Skeleton(row)
    start = Clock.monotonic()
    skeleton.move_all(moves)
    taken = Clock.monotonic() - start
    if taken >= 1s {
      Log.line("{moves.size} moves on the row took {taken}")
      return false
    }
  }

  true
}

fn is_quick_when_scattered() -> Bool {
  var rng = random.new(1)
  points = List.filled_by(20_000, _ => Point(rng.below(100_000), rng.below(100_000)))
  keeps_up_with_building("20,000 scattered points", points, shifted(points, 3, -2))
}

// Whether a list takes at most ten times as long as building the points from before and after it.
// It gets several rounds, since a busy machine can hold up any one of them.
fn keeps_up_with_building(title: Str, points: [Point], moves: [Move]) -> Bool {
  var listed = 1h, building = 1h
  for _ in 0..5 {
    start = Clock.monotonic()
    var skeleton = Skeleton(points)
    built = Clock.monotonic()
    skeleton.move_all(moves)
    moved = Clock.monotonic()
    fresh = Skeleton(skeleton.points)
    building = min(building, (built - start) + (Clock.monotonic() - moved))
    listed = min(listed, moved - built)

    // This also keeps the second build from being optimized away.
    if skeleton.links(gabriel) != fresh.links(gabriel) {
      Log.line("{title}: the links aren't those of a fresh build")
      return false
    }

    if listed <= building * 10 { return true }
  }

  Log.line("{title}: the list took {listed}, and two builds took {building}")
  false
}

fn shifted(points: [Point], x: Int, y: Int) -> List<Move> {
  List.filled_by(points.size, index => Move {
    index,
    point: Point(points[index].x + x, points[index].y + y),
  })
}
