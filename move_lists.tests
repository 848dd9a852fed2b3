// Lists of moves, worked out by hand and then compared with the model. A list is made in one of two
// ways, so these tests call it through `Way.move_all`, which checks that it goes the way they say.

import ./tests/answers { expect_report, written }
import ./tests/inputs { Place, Start }
import ./tests/layouts { Layout, five_points, triangle }

type Way = singly | by_building

fn Way.move_all(self, edit skeleton: Skeleton, moves: [Move]) -> List<Change> {
  expect Way.of(moves, skeleton.points) == self
  skeleton.move_all(moves)
}

fn Way.of(moves: [Move], points: [Point]) -> Way {
  if moves_a_tenth(moves, points.size) { :by_building } else { :singly }
}

// A skeleton in which a few moves of these points go this way. For single moves, that takes many
// more points, which are in a row far to the right.
fn Way.skeleton(self, points: [Point]) -> Skeleton {
  count = if self is :singly { 30 } else { 0 }
  Skeleton(points + List.filled_by(count, at => Point(1000 * (at + 1), 0)))
}

fn move_to(index: Int, x: Int, y: Int) -> Move { Move { index, point: Point(x, y) } }

// Some shapes take far longer to build than a few of their points take to drag about.
test "a list only builds afresh if it moves a tenth of the points, however long it is" {
  moves = List.filled_by(1000, at => Move { index: at % 10, point: Point(at, 0) })
  expect moves_a_tenth(moves, 100)
  expect not moves_a_tenth(moves, 101)
}

test "a list of one move gives that move's report, either way" {
  way = each(Way.all)
  var skeleton = way.skeleton(triangle)
  expect written(way.move_all(edit skeleton, [move_to(2, 5, 4)])) == "0-1: 61/50 to none"
  expect skeleton.explain(0, 1, gabriel) == :blocked(Refusal { blocker: 2, last_setting: none })
}

test "a list's report is in the order of links, whatever the order of its moves, either way" {
  way = each(Way.all)
  var skeleton = way.skeleton(triangle + [Point(100, 0), Point(110, 0), Point(105, 6)])
  moves: List<Move> = [move_to(5, 105, 5), move_to(2, 5, 4)]
  expect written(way.move_all(edit skeleton, each(moves, moves.reversed())))
    == "0-1: 61/50 to none; 3-4: 61/50 to 1"
}

test "a point that's in a list twice ends at its last place, either way" {
  way = each(Way.all)
  var skeleton = way.skeleton(triangle)
  expect written(way.move_all(edit skeleton, [move_to(2, 5, 6), move_to(2, 5, 7)]))
    == "0-1: 61/50 to 37/25"
  expect skeleton.points[2] == Point(5, 7)
}

test "a list can move one point far away, and another between two more, either way" {
  // The far row starts at index 4, and is linked to whichever point is nearest.
  (way, far_changes) = each((Way.by_building, ""), (Way.singly, "; 2-4: none to 2; 3-4: 2 to none"))
  var skeleton = way.skeleton([Point(0, 0), Point(10, 0), Point(20, 0), Point(30, 0)])
  expect written(way.move_all(edit skeleton, [move_to(0, -1_000_000_000, 0), move_to(3, 15, 0)]))
    == "1-2: 2 to none; 1-3: none to 2{far_changes}"
  expect skeleton.links(gabriel).filter(link => link.b < 4).map(link => "{link.a}-{link.b}")
    == ["0-1", "1-3", "2-3"]
}

test "a pair that several moves change is reported once, from the start to the end, either way" {
  way = each(Way.all)
  var skeleton = way.skeleton(triangle)
  expect written(way.move_all(edit skeleton, [move_to(2, 5, 5), move_to(2, 5, 4)]))
    == "0-1: 61/50 to none"
  expect written(way.move_all(edit skeleton, [move_to(2, 5, 5), move_to(2, 5, 7)]))
    == "0-1: none to 37/25"
}

test "a pair that changes and then changes back isn't reported, either way" {
  way = each(Way.all)
  var skeleton = way.skeleton(five_points)
  expect way.move_all(edit skeleton, [move_to(2, 25, 1), move_to(2, 5, 6)]).is_empty()
}

test "a pair isn't reported if another point takes its blocker's place, either way" {
  (way, far_changes) = each((Way.by_building, ""), (Way.singly, "; 2-4: none to 2; 3-4: 2 to none"))
  var skeleton = way.skeleton([Point(0, 0), Point(10, 0), Point(5, 0), Point(20, 0)])
  expect written(way.move_all(edit skeleton, [move_to(2, 20, 0), move_to(3, 5, 0)]))
    == "0-2: 2 to none; 0-3: none to 2{far_changes}"
}

test "an empty list makes no single moves, and gives an empty report" {
  original = each(Skeleton(triangle), Skeleton([]))
  var skeleton = copy original
  expect Way.singly.move_all(edit skeleton, []).is_empty()
  expect skeleton.points == original.points and skeleton.links(gabriel) == original.links(gabriel)
}

test "a list names its first index that isn't a point, either way" {
  way = each(Way.all)
  var skeleton = way.skeleton(triangle)
  past = skeleton.points.size
  expect way.move_all(edit skeleton, [move_to(past, 1, 1), move_to(-1, 2, 2)]) fails problem
    and problem.index == past
  expect way.move_all(edit skeleton, [move_to(-1, 2, 2), move_to(past, 1, 1)]) fails NoSuchPoint {
    index: -1,
  }
}

test "a list that fails doesn't make the moves before its bad index, either way" {
  way = each(Way.all)
  original = way.skeleton(triangle)
  var skeleton = copy original
  past = skeleton.points.size
  expect way.move_all(edit skeleton, [move_to(2, 5, 4), move_to(past, 1, 1)]) fails problem
    and problem.index == past
  expect skeleton.points == original.points and skeleton.links(gabriel) == original.links(gabriel)
}

// Two of these 21 points are under a tenth of them, and three are over.
fn street() -> Skeleton {
  Skeleton(triangle + List.filled_by(18, at => Point(100 * (at + 1), 0)))
}

test "on a street, a point that moves twice is reported from its start to its end" {
  var onward = street(), back = street()
  expect written(Way.singly.move_all(edit onward, [move_to(2, 5, 4), move_to(2, 5, 7)]))
    == "0-1: 61/50 to 37/25"
  expect Way.singly.move_all(edit back, [move_to(2, 25, 1), move_to(2, 5, 6)]).is_empty()
}

test "on a street, two points trade places, with or without a third that stays put" {
  trade: List<Move> = [move_to(0, 10, 0), move_to(1, 0, 0)]
  (way, moves) = each((Way.singly, trade), (Way.by_building, trade + [move_to(2, 5, 6)]))
  var skeleton = street()
  expect written(way.move_all(edit skeleton, moves)) == "0-3: none to 2; 1-3: 2 to none"
}

test "on a street, a list that fails doesn't make the move before its bad index" {
  var skeleton = street()
  expect Way.singly.move_all(edit skeleton, [
    move_to(2, 5, 4),
    move_to(21, 0, 0),
  ]) fails NoSuchPoint { index: 21 }
  expect skeleton.links(gabriel)[0] == Link { a: 0, b: 1, last_setting: Setting(61, 50) }
}

fn row() -> List<Point> { List.filled_by(5000, at => Point(30 * at, 20 * at)) }

fn shift() -> List<Move> {
  List.filled_by(5000, at => move_to(at, 30 * at - 20_000_000, 20 * at + 30_000_000))
}

fn row_links() -> List<Link> {
  List.filled_by(4999, a => Link { a, b: a + 1, last_setting: relative_neighborhood })
}

test "shifting a whole row changes no link" {
  var skeleton = Skeleton(row())
  expect Way.by_building.move_all(edit skeleton, shift()).is_empty()
  expect skeleton.points == shift().map(move => move.point)
  expect skeleton.links(gabriel) == row_links()
  expect skeleton.links(relative_neighborhood) == row_links()
}

test "a list can shift a row, and then take its first point to the other end" {
  var skeleton = Skeleton(row())
  expect written(
    Way.by_building.move_all(edit skeleton, shift() + [move_to(0, -19_850_000, 30_100_000)])
  ) == "0-1: 2 to none; 0-4999: none to 2"
  expect skeleton.neighbors_of(0, gabriel) == [4999]
  expect skeleton.explain(0, 1, gabriel) == :blocked(Refusal { blocker: 2500, last_setting: none })
}

test "a bad index at the end of a long list leaves the row as it was" {
  var skeleton = Skeleton(row())
  expect Way.by_building.move_all(
    edit skeleton,
    shift() + [move_to(5000, 0, 0)],
  ) fails NoSuchPoint { index: 5000 }
  expect skeleton.points == row() and skeleton.links(gabriel) == row_links()
}

test "a skeleton can be edited after a list has moved all of its points" {
  var skeleton = Skeleton(triangle)
  moves: List<Move> = [move_to(0, 100, 100), move_to(1, 110, 100), move_to(2, 105, 107)]
  expect written(Way.by_building.move_all(edit skeleton, moves)) == "0-1: 61/50 to 37/25"

  addition = skeleton.add(Point(105, 104))
  expect addition.index == 3
  expect written(addition.changes)
    == "0-1: 37/25 to none; 0-2: 2 to none; 0-3: none to 2; "
      + "1-2: 2 to none; 1-3: none to 2; 2-3: none to 2"
}

// Makes the moves as a list, and compares that with making them singly, and with the model.
fn Way.check_moves(self, points: [Point], moves: [Move]) {
  var listed = Skeleton(points), singly = Skeleton(points)
  changes = @move_all(edit listed, moves)
  for move in moves { singly.move(move.index, move.point) }
  expect listed.points == singly.points and listed.links(gabriel) == singly.links(gabriel)
  expect_report(changes, points.map(point => some(point)), singly.points.map(point => some(point)))
}

test "each layout has the model's report for a list of moves" {
  layout = each(Layout.all)
  (way, count) = each((Way.singly, 1), (Way.by_building, 12), (Way.by_building, 150))
  places = layout.points(count, seed: 24)
  moves = List.filled_by(places.size, at => Move { index: at * at % 47, point: places[at] })
  way.check_moves(layout.points(50, seed: 25), moves)
}

test "each layout has the model's report for a list that moves a tenth of it, or just under" {
  layout = each(Layout.all)
  (way, count) = each((Way.singly, 4), (Way.by_building, 5))
  places = layout.points(12, seed: 27)
  moves = List.filled_by(places.size, at => Move { index: at % count * 11, point: places[at] })
  way.check_moves(layout.points(50, seed: 28), moves)
}

type Picks = List<(Size, Place)> where it.size <= 30

// With so few points, all but the shortest lists go by building.
test "any list of moves ends as single moves do, with the model's report" (
  start: Start,
  picks: Picks,
) {
  points = Layout.lattice.points(start + 1, seed: 26)
  moves = picks.map(((pick, place)) => Move { index: pick % points.size, point: place.point() })
  Way.of(moves, points).check_moves(points, moves)
}

test "any list that moves five of 51 points goes singly, and has the model's report" (
  picks: Picks,
) {
  moves = picks.map(((pick, place)) => Move { index: pick % 5 * 11, point: place.point() })
  Way.singly.check_moves(Layout.lattice.points(51, seed: 29), moves)
}
