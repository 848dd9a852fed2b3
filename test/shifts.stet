// Times lists that move many of the points.

import neighbors { Move, Point, Skeleton, gabriel }
import random
import ../bench/shapes { Shape, place }

type Motion = nudged | turned | sent_away | traded

fn main() -> u8 {
  results = [is_quick_on_the_row(), is_quick_when_scattered(), is_quick_in_every_shape()]
  if results.has(false) { 1 } else { 0 }
}

// Halfway through this shift there are two slanted rows, which are slow to edit.
fn is_quick_on_the_row() -> Bool {
  row = List.filled_by(5000, at => Point(30 * at, 20 * at))
  shift = shifted(row, -20_000_000, 30_000_000)
  for moves in [shift, shift + [Move { index: 0, point: Point(-19_850_000, 30_100_000) }]] {
    var skeleton = Skeleton(row)
    start = Clock.monotonic()
    skeleton.move_all(moves)
    taken = Clock.monotonic() - start
    if taken >= 1s {
      Log.line("{moves.size} moves on the row took {taken}")
      return false
    }
  }

  true
}

fn is_quick_when_scattered() -> Bool {
  var rng = random.new(1)
  points = List.filled_by(20_000, _ => Point(rng.below(100_000), rng.below(100_000)))
  moves = shifted(points, 3, -2)
  var skeleton = Skeleton(points)
  if not skeleton.move_all(moves).is_empty() {
    Log.line("shifting scattered points changed some links")
    return false
  }

  keeps_up_with_building("20,000 scattered points", points, moves)
}

// Moves just a tenth of each shape's points, and then all of them, in several ways.
fn is_quick_in_every_shape() -> Bool {
  var rng = random.new(2)
  for shape in Shape.all {
    points = List.filled_by(2000, index => place(shape, index, 2000, edit rng))
    for motion in Motion.all {
      for count in [200, 2000] {
        var indexes = List.filled_by(points.size, index => index)
        rng.shuffle(edit indexes)
        moves = indexes[..count].map(index => Move { index, point: motion.place_of(points, index) })
        title = "{shape}, with {count} points {motion}"
        if not keeps_up_with_building(title, points, moves) { return false }
      }
    }
  }

  true
}

fn Motion.place_of(self, points: [Point], index: Size) -> Point {
  Point { x, y } = points[index]
  match self {
    :nudged => Point(x - x.sign(), y)
    :turned => Point(-y, x)
    :sent_away => Point(x / 2 - 200_000_000, y / 2 + 300_000_000)
    :traded => points[points.size - 1 - index]
  }
}

// Whether a list takes at most ten times as long as building the points from before and after it.
// It gets several rounds, since a busy machine can hold up any one of them.
fn keeps_up_with_building(title: Str, points: [Point], moves: [Move]) -> Bool {
  var listed = 1h, building = 1h
  for _ in 0..5 {
    start = Clock.monotonic()
    var skeleton = Skeleton(points)
    built = Clock.monotonic()
    skeleton.move_all(moves)
    moved = Clock.monotonic()
    fresh = Skeleton(skeleton.points)
    building = min(building, (built - start) + (Clock.monotonic() - moved))
    listed = min(listed, moved - built)

    // This also keeps the second build from being optimized away.
    if skeleton.links(gabriel) != fresh.links(gabriel) {
      Log.line("{title}: the links aren't those of a fresh build")
      return false
    }

    if listed <= building * 10 { return true }
  }

  Log.line("{title}: the list took {listed}, and two builds took {building}")
  false
}

fn shifted(points: [Point], x: Int, y: Int) -> List<Move> {
  List.filled_by(points.size, index => Move {
    index,
    point: Point(points[index].x + x, points[index].y + y),
  })
}
