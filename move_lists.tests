// Lists of moves.

import ./tests/answers { expect_report, written }
import ./tests/inputs { Place, Start }
import ./tests/layouts { Layout, five_points, triangle }

// Some shapes take far longer to build than a few of their points take to drag about.
test "a list only builds afresh if it moves a tenth of the points, however long it is" {
  moves = List.filled_by(1000, at => Move { index: at % 10, point: Point(at, 0) })
  expect moves_a_tenth(moves, 100)
  expect not moves_a_tenth(moves, 101)
}

fn move_to(index: Int, x: Int, y: Int) -> Move { Move { index, point: Point(x, y) } }

test "a list of one move gives that move's report" {
  var skeleton = Skeleton(triangle)
  expect written(skeleton.move_all([move_to(2, 5, 4)])) == "0-1: 61/50 to none"
  expect skeleton.explain(0, 1, gabriel) == :blocked(Refusal { blocker: 2, last_setting: none })
}

test "a list's report is in the order of links, whatever the order of its moves" {
  var skeleton = Skeleton(triangle + [Point(100, 0), Point(110, 0), Point(105, 6)])
  moves: List<Move> = [move_to(5, 105, 5), move_to(2, 5, 4)]
  expect written(skeleton.move_all(each(moves, moves.reversed())))
    == "0-1: 61/50 to none; 3-4: 61/50 to 1"
}

test "a point that's in a list twice ends at its last place" {
  var skeleton = Skeleton(triangle)
  expect written(skeleton.move_all([move_to(2, 5, 6), move_to(2, 5, 7)])) == "0-1: 61/50 to 37/25"
  expect skeleton.points[2] == Point(5, 7)
}

test "a list can move one point far away, and another between two more" {
  var skeleton = Skeleton([Point(0, 0), Point(10, 0), Point(20, 0), Point(30, 0)])
  expect written(skeleton.move_all([move_to(0, -1_000_000_000, 0), move_to(3, 15, 0)]))
    == "1-2: 2 to none; 1-3: none to 2"
  expect skeleton.links(gabriel).map(link => "{link.a}-{link.b}") == ["0-1", "1-3", "2-3"]
}

test "an empty list changes nothing, and gives an empty report" {
  original = each(Skeleton(triangle), Skeleton([]))
  var skeleton = copy original
  expect skeleton.move_all([]).is_empty()
  expect skeleton.points == original.points and skeleton.links(gabriel) == original.links(gabriel)
}

test "a list names its first index that isn't a point" {
  var skeleton = Skeleton(triangle)
  expect skeleton.move_all([move_to(3, 1, 1), move_to(-1, 2, 2)]) fails NoSuchPoint { index: 3 }
  expect skeleton.move_all([move_to(-1, 2, 2), move_to(3, 1, 1)]) fails NoSuchPoint { index: -1 }
}

test "a list that fails doesn't make the moves before its bad index" {
  var skeleton = Skeleton(triangle)
  expect skeleton.move_all([move_to(2, 5, 4), move_to(3, 1, 1)]) fails NoSuchPoint { index: 3 }
  expect skeleton.points == triangle
  expect skeleton.links(gabriel) == Skeleton(triangle).links(gabriel)
}

test "a pair that several moves change is reported once, from the start to the end" {
  var skeleton = Skeleton(triangle)
  expect written(skeleton.move_all([move_to(2, 5, 5), move_to(2, 5, 4)])) == "0-1: 61/50 to none"
  expect written(skeleton.move_all([move_to(2, 5, 5), move_to(2, 5, 7)])) == "0-1: none to 37/25"
}

test "a pair that changes and then changes back isn't reported" {
  var skeleton = Skeleton(five_points)
  expect skeleton.move_all([move_to(2, 25, 1), move_to(2, 5, 6)]).is_empty()

  // Here it's another point that takes the first one's place.
  var row = Skeleton([Point(0, 0), Point(10, 0), Point(5, 0), Point(20, 0)])
  expect written(row.move_all([move_to(2, 20, 0), move_to(3, 5, 0)]))
    == "0-2: 2 to none; 0-3: none to 2"
}

// Two of these 21 points are under a tenth of them, and three are over.
fn street() -> Skeleton {
  Skeleton(triangle + List.filled_by(18, at => Point(100 * (at + 1), 0)))
}

test "on a street, a point that moves twice is reported from its start to its end" {
  var onward = street(), back = street()
  expect written(onward.move_all([move_to(2, 5, 4), move_to(2, 5, 7)])) == "0-1: 61/50 to 37/25"
  expect back.move_all([move_to(2, 25, 1), move_to(2, 5, 6)]).is_empty()
}

test "on a street, two points trade places, with or without a third that stays put" {
  trade: List<Move> = [move_to(0, 10, 0), move_to(1, 0, 0)]
  var skeleton = street()
  expect written(skeleton.move_all(each(trade, trade + [move_to(2, 5, 6)])))
    == "0-3: none to 2; 1-3: 2 to none"
}

test "on a street, a list that fails doesn't make the move before its bad index" {
  var skeleton = street()
  expect skeleton.move_all([move_to(2, 5, 4), move_to(21, 0, 0)]) fails NoSuchPoint { index: 21 }
  expect skeleton.links(gabriel)[0] == Link { a: 0, b: 1, last_setting: Setting(61, 50) }
}

fn row() -> List<Point> { List.filled_by(5000, at => Point(30 * at, 20 * at)) }

fn shift() -> List<Move> {
  List.filled_by(5000, at => move_to(at, 30 * at - 20_000_000, 20 * at + 30_000_000))
}

fn row_links() -> List<Link> {
  List.filled_by(4999, a => Link { a, b: a + 1, last_setting: relative_neighborhood })
}

test "shifting a whole row changes no link" {
  var skeleton = Skeleton(row())
  expect skeleton.move_all(shift()).is_empty()
  expect skeleton.points == shift().map(move => move.point)
  expect skeleton.links(gabriel) == row_links()
  expect skeleton.links(relative_neighborhood) == row_links()
}

test "a list can shift a row, and then take its first point to the other end" {
  var skeleton = Skeleton(row())
  expect written(skeleton.move_all(shift() + [move_to(0, -19_850_000, 30_100_000)]))
    == "0-1: 2 to none; 0-4999: none to 2"
  expect skeleton.neighbors_of(0, gabriel) == [4999]
  expect skeleton.explain(0, 1, gabriel) == :blocked(Refusal { blocker: 2500, last_setting: none })
}

test "a bad index at the end of a long list leaves the row as it was" {
  var skeleton = Skeleton(row())
  expect skeleton.move_all(shift() + [move_to(5000, 0, 0)]) fails NoSuchPoint { index: 5000 }
  expect skeleton.points == row() and skeleton.links(gabriel) == row_links()
}

test "a skeleton can be edited after a list has moved all of its points" {
  var skeleton = Skeleton(triangle)
  moves: List<Move> = [move_to(0, 100, 100), move_to(1, 110, 100), move_to(2, 105, 107)]
  expect written(skeleton.move_all(moves)) == "0-1: 61/50 to 37/25"

  addition = skeleton.add(Point(105, 104))
  expect addition.index == 3
  expect written(addition.changes)
    == "0-1: 37/25 to none; 0-2: 2 to none; 0-3: none to 2; "
      + "1-2: 2 to none; 1-3: none to 2; 2-3: none to 2"
}

// Makes the moves as a list, and compares that with making them singly, and with the model.
fn check_moves(points: [Point], moves: [Move]) {
  var listed = Skeleton(points), singly = Skeleton(points)
  changes = listed.move_all(moves)
  for move in moves { singly.move(move.index, move.point) }
  expect listed.points == singly.points and listed.links(gabriel) == singly.links(gabriel)
  expect_report(changes, points.map(point => some(point)), singly.points.map(point => some(point)))
}

test "each layout has the model's report for a list of moves" {
  layout = each(Layout.all)
  places = layout.points(each(1, 12, 150), seed: 24)
  moves = List.filled_by(places.size, at => Move { index: at * at % 47, point: places[at] })
  check_moves(layout.points(50, seed: 25), moves)
}

test "each layout has the model's report for a list that moves a tenth of it, or just under" {
  (layout, count) = (each(Layout.all), each(4, 5))
  places = layout.points(12, seed: 27)
  moves = List.filled_by(places.size, at => Move { index: at % count * 11, point: places[at] })
  check_moves(layout.points(50, seed: 28), moves)
}

type Picks = List<(Size, Place)> where it.size <= 30

test "any list of moves ends as single moves do, with the model's report" (
  start: Start,
  picks: Picks,
) {
  points = Layout.lattice.points(start + 1, seed: 26)
  check_moves(points, picks.map(((pick, place)) => Move {
    index: pick % points.size,
    point: place.point(),
  }))
}

// Five of these points are under a tenth, so the moves are made one at a time.
test "any list that moves only a few of the points does too" (picks: Picks) {
  points = Layout.lattice.points(51, seed: 29)
  check_moves(points, picks.map(((pick, place)) => Move {
    index: pick % 5 * 11,
    point: place.point(),
  }))
}
