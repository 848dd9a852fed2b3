import neighbors {
  Change, Link, Move, NoSuchPoint, Point, Refusal, Setting, Skeleton, gabriel,
  relative_neighborhood,
}
import ./answers { expect_report, written, written_links }
import ./inputs { Place }
import ./layouts { Layout }

fn three_points() -> Skeleton { Skeleton([Point(0, 0), Point(10, 0), Point(5, 6)]) }

fn five_points() -> Skeleton {
  Skeleton([Point(0, 0), Point(10, 0), Point(5, 6), Point(15, 8), Point(20, 0)])
}

test "an added point gets the next index, and shortens the link beside it" {
  var skeleton = Skeleton([Point(0, 0), Point(10, 0)])
  addition = skeleton.add(Point(5, 6))
  expect addition.index == 2
  expect written(addition.changes) == "0-1: 2 to 61/50; 0-2: none to 2; 1-2: none to 2"
}

test "a move reports only the pairs whose last setting changes" {
  var skeleton = three_points()
  expect skeleton.move(2, Point(5, 6)).is_empty()
  expect written(skeleton.move(2, Point(5, 5))) == "0-1: 61/50 to 1"
  expect written(skeleton.move(2, Point(5, 4))) == "0-1: 1 to none"
}

test "a removal is reported by the old indexes" {
  var skeleton = five_points()
  removal = skeleton.remove(1)
  expect removal.renumbered == 4
  expect written(removal.changes)
    == "0-1: 61/50 to none; 1-2: 2 to none; 1-3: 2 to none; 1-4: 89/50 to none; 2-3: 61/38 to 2"
  expect skeleton.points == [Point(0, 0), Point(20, 0), Point(5, 6), Point(15, 8)]
  expect written_links(skeleton) == "0-2 to 2; 1-3 to 2; 2-3 to 2"
}

test "a try changes nothing, and gives the report that the edit then does" {
  var skeleton = five_points()
  tried = skeleton.try_add(Point(10, 5))
  expect written(tried.changes)
    == "1-2: 2 to none; 1-3: 2 to none; 1-5: none to 2; "
      + "2-3: 61/38 to none; 2-5: none to 2; 3-5: none to 2"
  expect skeleton.points.size == 5
  expect skeleton.neighbors_of(1, gabriel) == [0, 2, 3, 4]
  expect skeleton.neighbors_of(1, relative_neighborhood) == [2, 3]
  expect skeleton.add(Point(10, 5)) == tried
}

test "a renumbered point wins a tie between blockers by its new index" {
  var skeleton = Skeleton([Point(50, 50), Point(0, 0), Point(10, 0), Point(5, 3), Point(5, -3)])
  expect skeleton.explain(1, 2, gabriel) == :blocked(Refusal { blocker: 3, last_setting: none })
  removal = skeleton.remove(0)
  expect removal.renumbered == 4 and written(removal.changes) == "0-2: 2 to none"
  expect skeleton.explain(1, 2, gabriel) == :blocked(Refusal { blocker: 0, last_setting: none })
}

test "a link only appears when the last copy of its blocker goes" {
  var skeleton = Skeleton([Point(0, 0), Point(10, 0), Point(5, 0), Point(5, 0)])
  first = skeleton.remove(2)
  expect first.renumbered == 3
  expect written(first.changes) == "0-2: 2 to none; 1-2: 2 to none; 2-3: 2 to none"

  second = skeleton.remove(2)
  expect second.renumbered is none
  expect written(second.changes) == "0-1: none to 2; 0-2: 2 to none; 1-2: 2 to none"
}

test "a point can be moved onto another, and then take over its index" {
  var skeleton = three_points()
  expect written(skeleton.move(2, Point(10, 0))) == "0-1: 61/50 to 2"

  removal = skeleton.remove(1)
  expect removal.renumbered == 2 and written(removal.changes) == "0-1: 2 to none; 1-2: 2 to none"
  expect skeleton.points == [Point(0, 0), Point(10, 0)]
  expect written_links(skeleton) == "0-1 to 2"
}

test "editing a skeleton leaves an earlier copy of it as it was" {
  var original = three_points()
  duplicate = copy original
  original.move_all([Move { index: 2, point: Point(5, 4) }])
  original.remove(0)
  expect original.points == [Point(5, 4), Point(10, 0)]
  expect written_links(original) == "0-1 to 2"
  expect duplicate.points == [Point(0, 0), Point(10, 0), Point(5, 6)]
  expect written_links(duplicate) == "0-1 to 61/50; 0-2 to 2; 1-2 to 2"
}

test "a skeleton can start empty, reach the farthest places and be emptied" {
  var skeleton = Skeleton([])
  first = skeleton.add(Point(0, 0))
  expect first.index == 0 and first.changes.is_empty()
  expect written(skeleton.add(Point(1_000_000_000, 1_000_000_000)).changes) == "0-1: none to 2"
  expect written(skeleton.add(Point(-1_000_000_000, -1_000_000_000)).changes) == "0-2: none to 2"
  for _ in 0..3 { skeleton.remove(0) }
  expect skeleton.points.is_empty() and skeleton.links(gabriel).is_empty()
}

test "an index that isn't a point is named, and nothing changes" {
  var skeleton = three_points()
  expect skeleton.remove(3) fails NoSuchPoint { index: 3 }
  expect skeleton.remove(-1) fails NoSuchPoint { index: -1 }
  expect skeleton.move(3, Point(1, 1)) fails NoSuchPoint { index: 3 }
  expect skeleton.move(-1, Point(1, 1)) fails NoSuchPoint { index: -1 }
  expect skeleton.try_remove(3) fails NoSuchPoint { index: 3 }
  expect skeleton.try_move(-1, Point(1, 1)) fails NoSuchPoint { index: -1 }
  expect skeleton.neighbors_of(3, gabriel) fails NoSuchPoint { index: 3 }
  expect skeleton.points == three_points().points
  expect skeleton.links(gabriel) == three_points().links(gabriel)
}

fn move_to(index: Int, x: Int, y: Int) -> Move { Move { index, point: Point(x, y) } }

test "a list of one move gives that move's report" {
  var skeleton = three_points()
  expect written(skeleton.move_all([move_to(2, 5, 4)])) == "0-1: 61/50 to none"
  expect skeleton.explain(0, 1, gabriel) == :blocked(Refusal { blocker: 2, last_setting: none })
}

test "a list's report is in the order of links, whatever the order of its moves" {
  var skeleton = Skeleton(three_points().points + [Point(100, 0), Point(110, 0), Point(105, 6)])
  moves: List<Move> = [move_to(5, 105, 5), move_to(2, 5, 4)]
  expect written(skeleton.move_all(each(moves, moves.reversed())))
    == "0-1: 61/50 to none; 3-4: 61/50 to 1"
}

test "a point that's in a list twice ends at its last place" {
  var skeleton = three_points()
  expect written(skeleton.move_all([move_to(2, 5, 6), move_to(2, 5, 7)])) == "0-1: 61/50 to 37/25"
  expect skeleton.points[2] == Point(5, 7)
}

test "a list can move one point far away, and another between two more" {
  var skeleton = Skeleton([Point(0, 0), Point(10, 0), Point(20, 0), Point(30, 0)])
  expect written(skeleton.move_all([move_to(0, -1_000_000_000, 0), move_to(3, 15, 0)]))
    == "1-2: 2 to none; 1-3: none to 2"
  expect skeleton.links(gabriel).map(link => "{link.a}-{link.b}") == ["0-1", "1-3", "2-3"]
}

test "an empty list changes nothing, and gives an empty report" {
  original = each(three_points(), Skeleton([]))
  var skeleton = copy original
  expect skeleton.move_all([]).is_empty()
  expect skeleton.points == original.points and skeleton.links(gabriel) == original.links(gabriel)
}

test "a list names its first index that isn't a point" {
  var skeleton = three_points()
  expect skeleton.move_all([move_to(3, 1, 1), move_to(-1, 2, 2)]) fails NoSuchPoint { index: 3 }
  expect skeleton.move_all([move_to(-1, 2, 2), move_to(3, 1, 1)]) fails NoSuchPoint { index: -1 }
}

test "a list that fails doesn't make the moves before its bad index" {
  var skeleton = three_points()
  expect skeleton.move_all([move_to(2, 5, 4), move_to(3, 1, 1)]) fails NoSuchPoint { index: 3 }
  expect skeleton.points == three_points().points
  expect skeleton.links(gabriel) == three_points().links(gabriel)
}

test "a pair that several moves change is reported once, from the start to the end" {
  var skeleton = three_points()
  expect written(skeleton.move_all([move_to(2, 5, 5), move_to(2, 5, 4)])) == "0-1: 61/50 to none"
  expect written(skeleton.move_all([move_to(2, 5, 5), move_to(2, 5, 7)])) == "0-1: none to 37/25"
}

test "a pair that changes and then changes back isn't reported" {
  var skeleton = five_points()
  expect skeleton.move_all([move_to(2, 25, 1), move_to(2, 5, 6)]).is_empty()

  // Here it's another point that takes the first one's place.
  var row = Skeleton([Point(0, 0), Point(10, 0), Point(5, 0), Point(20, 0)])
  expect written(row.move_all([move_to(2, 20, 0), move_to(3, 5, 0)]))
    == "0-2: 2 to none; 0-3: none to 2"
}

// Two of these 21 points are under a tenth of them, and three are over.
fn street() -> Skeleton {
  Skeleton(three_points().points + List.filled_by(18, at => Point(100 * (at + 1), 0)))
}

test "on a street, a point that moves twice is reported from its start to its end" {
  var onward = street(), back = street()
  expect written(onward.move_all([move_to(2, 5, 4), move_to(2, 5, 7)])) == "0-1: 61/50 to 37/25"
  expect back.move_all([move_to(2, 25, 1), move_to(2, 5, 6)]).is_empty()
}

test "on a street, two points trade places, with or without a third that stays put" {
  trade: List<Move> = [move_to(0, 10, 0), move_to(1, 0, 0)]
  var skeleton = street()
  expect written(skeleton.move_all(each(trade, trade + [move_to(2, 5, 6)])))
    == "0-3: none to 2; 1-3: 2 to none"
}

test "on a street, a list that fails doesn't make the move before its bad index" {
  var skeleton = street()
  expect skeleton.move_all([move_to(2, 5, 4), move_to(21, 0, 0)]) fails NoSuchPoint { index: 21 }
  expect skeleton.links(gabriel)[0] == Link { a: 0, b: 1, last_setting: Setting(61, 50) }
}

fn row() -> List<Point> { List.filled_by(5000, at => Point(30 * at, 20 * at)) }

fn shift() -> List<Move> {
  List.filled_by(5000, at => move_to(at, 30 * at - 20_000_000, 20 * at + 30_000_000))
}

fn row_links() -> List<Link> {
  List.filled_by(4999, a => Link { a, b: a + 1, last_setting: relative_neighborhood })
}

test "shifting a whole row changes no link" {
  var skeleton = Skeleton(row())
  expect skeleton.move_all(shift()).is_empty()
  expect skeleton.points == shift().map(move => move.point)
  expect skeleton.links(gabriel) == row_links()
  expect skeleton.links(relative_neighborhood) == row_links()
}

test "a list can shift a row, and then take its first point to the other end" {
  var skeleton = Skeleton(row())
  expect written(skeleton.move_all(shift() + [move_to(0, -19_850_000, 30_100_000)]))
    == "0-1: 2 to none; 0-4999: none to 2"
  expect skeleton.neighbors_of(0, gabriel) == [4999]
  expect skeleton.explain(0, 1, gabriel) == :blocked(Refusal { blocker: 2500, last_setting: none })
}

test "a bad index at the end of a long list leaves the row as it was" {
  var skeleton = Skeleton(row())
  expect skeleton.move_all(shift() + [move_to(5000, 0, 0)]) fails NoSuchPoint { index: 5000 }
  expect skeleton.points == row() and skeleton.links(gabriel) == row_links()
}

test "a skeleton can be edited after a list has moved all of its points" {
  var skeleton = three_points()
  moves: List<Move> = [move_to(0, 100, 100), move_to(1, 110, 100), move_to(2, 105, 107)]
  expect written(skeleton.move_all(moves)) == "0-1: 61/50 to 37/25"

  addition = skeleton.add(Point(105, 104))
  expect addition.index == 3
  expect written(addition.changes)
    == "0-1: 37/25 to none; 0-2: 2 to none; 0-3: none to 2; "
      + "1-2: 2 to none; 1-3: none to 2; 2-3: none to 2"
}

type Step = add | move | remove

// Takes a step in the skeleton and in a plain list, and compares it with one that's built afresh.
fn take_step(edit skeleton: Skeleton, step: Step, pick: Size, place: Point) {
  var points = copy skeleton.points
  index = pick % max(points.size, 1)
  match if points.is_empty() { Step.add } else { step } {
    :add => {
      tried = skeleton.try_add(place)
      expect skeleton.add(place) == tried
      points.push(place)
    }
    :move => {
      tried = skeleton.try_move(index, place)
      expect skeleton.move(index, place) == tried
      points[index] = place
    }
    :remove => {
      tried = skeleton.try_remove(index)
      expect skeleton.remove(index) == tried
      points.swap_remove(index)
    }
  }

  fresh = Skeleton(points)
  expect skeleton.points == points and skeleton.links(gabriel) == fresh.links(gabriel)
  if index >= points.size { return }
  expect skeleton.neighbors_of(index, gabriel) == fresh.neighbors(gabriel)[index]
  for other in 0..index {
    expect skeleton.explain(index, other, Setting(3, 2))
      == fresh.explain(index, other, Setting(3, 2))
  }
}

test "each layout answers as if built afresh while it grows, mixes with others and is emptied" {
  layout = each(Layout.all)
  var skeleton = Skeleton([])
  for at, place in layout.points(80, seed: 21) { take_step(edit skeleton, :add, at / 2, place) }
  for at, place in layout.points(60, seed: 22) {
    stray = Layout.all[at / 4 % Layout.all.size].points(1, seed: at)[0]
    take_step(edit skeleton, Step.all[at % 3], 37 * at, if at % 4 == 0 { stray } else { place })
  }

  for at in 0..80 { take_step(edit skeleton, :remove, 37 * at, Point(0, 0)) }
  expect skeleton.points.is_empty()
}

type Steps = List<(Step, Size, Place)> where it.size <= 30
type Start = Int where 0 <= it <= 30

test "any run of edits answers as if built afresh" (start: Start, steps: Steps) {
  var skeleton = Skeleton(Layout.lattice.points(start, seed: 23))
  for (step, pick, place) in steps { take_step(edit skeleton, step, pick, place.point()) }
}

// Makes the moves as a list, and compares that with making them singly, and with the model.
fn check_moves(points: [Point], moves: [Move]) {
  var listed = Skeleton(points), singly = Skeleton(points)
  changes = listed.move_all(moves)
  for move in moves { singly.move(move.index, move.point) }
  expect listed.points == singly.points and listed.links(gabriel) == singly.links(gabriel)
  expect_report(changes, points.map(point => some(point)), singly.points.map(point => some(point)))
}

test "each layout has the model's report for a list of moves" {
  layout = each(Layout.all)
  places = layout.points(each(1, 12, 150), seed: 24)
  moves = List.filled_by(places.size, at => Move { index: at * at % 47, point: places[at] })
  check_moves(layout.points(50, seed: 25), moves)
}

test "each layout has the model's report for a list that moves a tenth of it, or just under" {
  (layout, count) = (each(Layout.all), each(4, 5))
  places = layout.points(12, seed: 27)
  moves = List.filled_by(places.size, at => Move { index: at % count * 11, point: places[at] })
  check_moves(layout.points(50, seed: 28), moves)
}

type Picks = List<(Size, Place)> where it.size <= 30

test "any list of moves ends as single moves do, with the model's report" (
  start: Start,
  picks: Picks,
) {
  points = Layout.lattice.points(start + 1, seed: 26)
  check_moves(points, picks.map(((pick, place)) => Move {
    index: pick % points.size,
    point: place.point(),
  }))
}

// Five of these points are under a tenth, so the moves are made one at a time.
test "any list that moves only a few of the points does too" (picks: Picks) {
  points = Layout.lattice.points(51, seed: 29)
  check_moves(points, picks.map(((pick, place)) => Move {
    index: pick % 5 * 11,
    point: place.point(),
  }))
}
