// Single edits, worked out by hand.

import neighbors { Move, NoSuchPoint, Point, Refusal, Skeleton, gabriel, relative_neighborhood }
import ./answers { written, written_links }
import ./layouts { five_points, triangle }

test "an added point gets the next index, and shortens the link beside it" {
  var skeleton = Skeleton([Point(0, 0), Point(10, 0)])
  addition = skeleton.add(Point(5, 6))
  expect addition.index == 2
  expect written(addition.changes) == "0-1: 2 to 61/50; 0-2: none to 2; 1-2: none to 2"
}

test "a move reports only the pairs whose last setting changes" {
  var skeleton = Skeleton(triangle)
  expect skeleton.move(2, Point(5, 6)).is_empty()
  expect written(skeleton.move(2, Point(5, 5))) == "0-1: 61/50 to 1"
  expect written(skeleton.move(2, Point(5, 4))) == "0-1: 1 to none"
}

test "a removal is reported by the old indexes" {
  var skeleton = Skeleton(five_points)
  removal = skeleton.remove(1)
  expect removal.renumbered == 4
  expect written(removal.changes)
    == "0-1: 61/50 to none; 1-2: 2 to none; 1-3: 2 to none; 1-4: 89/50 to none; 2-3: 61/38 to 2"
  expect skeleton.points == [Point(0, 0), Point(20, 0), Point(5, 6), Point(15, 8)]
  expect written_links(skeleton) == "0-2 to 2; 1-3 to 2; 2-3 to 2"
}

test "a try changes nothing, and gives the report that the edit then does" {
  var skeleton = Skeleton(five_points)
  tried = skeleton.try_add(Point(10, 5))
  expect written(tried.changes)
    == "1-2: 2 to none; 1-3: 2 to none; 1-5: none to 2; "
      + "2-3: 61/38 to none; 2-5: none to 2; 3-5: none to 2"
  expect skeleton.points.size == 5
  expect skeleton.neighbors_of(1, gabriel) == [0, 2, 3, 4]
  expect skeleton.neighbors_of(1, relative_neighborhood) == [2, 3]
  expect skeleton.add(Point(10, 5)) == tried
}

test "a renumbered point wins a tie between blockers by its new index" {
  var skeleton = Skeleton([Point(50, 50), Point(0, 0), Point(10, 0), Point(5, 3), Point(5, -3)])
  expect skeleton.explain(1, 2, gabriel) == :blocked(Refusal { blocker: 3, last_setting: none })
  removal = skeleton.remove(0)
  expect removal.renumbered == 4 and written(removal.changes) == "0-2: 2 to none"
  expect skeleton.explain(1, 2, gabriel) == :blocked(Refusal { blocker: 0, last_setting: none })
}

test "a link only appears when the last copy of its blocker goes" {
  var skeleton = Skeleton([Point(0, 0), Point(10, 0), Point(5, 0), Point(5, 0)])
  first = skeleton.remove(2)
  expect first.renumbered == 3
  expect written(first.changes) == "0-2: 2 to none; 1-2: 2 to none; 2-3: 2 to none"

  second = skeleton.remove(2)
  expect second.renumbered is none
  expect written(second.changes) == "0-1: none to 2; 0-2: 2 to none; 1-2: 2 to none"
}

test "a point can be moved onto another, and then take over its index" {
  var skeleton = Skeleton(triangle)
  expect written(skeleton.move(2, Point(10, 0))) == "0-1: 61/50 to 2"

  removal = skeleton.remove(1)
  expect removal.renumbered == 2 and written(removal.changes) == "0-1: 2 to none; 1-2: 2 to none"
  expect skeleton.points == [Point(0, 0), Point(10, 0)]
  expect written_links(skeleton) == "0-1 to 2"
}

test "editing a skeleton leaves an earlier copy of it as it was" {
  var original = Skeleton(triangle)
  duplicate = copy original
  original.move_all([Move { index: 2, point: Point(5, 4) }])
  original.remove(0)
  expect original.points == [Point(5, 4), Point(10, 0)]
  expect written_links(original) == "0-1 to 2"
  expect duplicate.points == [Point(0, 0), Point(10, 0), Point(5, 6)]
  expect written_links(duplicate) == "0-1 to 61/50; 0-2 to 2; 1-2 to 2"
}

test "a skeleton can start empty, reach the farthest places and be emptied" {
  var skeleton = Skeleton([])
  first = skeleton.add(Point(0, 0))
  expect first.index == 0 and first.changes.is_empty()
  expect written(skeleton.add(Point(1_000_000_000, 1_000_000_000)).changes) == "0-1: none to 2"
  expect written(skeleton.add(Point(-1_000_000_000, -1_000_000_000)).changes) == "0-2: none to 2"
  for _ in 0..3 { skeleton.remove(0) }
  expect skeleton.points.is_empty() and skeleton.links(gabriel).is_empty()
}

test "an index that isn't a point is named, and nothing changes" {
  var skeleton = Skeleton(triangle)
  expect skeleton.remove(3) fails NoSuchPoint { index: 3 }
  expect skeleton.remove(-1) fails NoSuchPoint { index: -1 }
  expect skeleton.move(3, Point(1, 1)) fails NoSuchPoint { index: 3 }
  expect skeleton.move(-1, Point(1, 1)) fails NoSuchPoint { index: -1 }
  expect skeleton.try_remove(3) fails NoSuchPoint { index: 3 }
  expect skeleton.try_move(-1, Point(1, 1)) fails NoSuchPoint { index: -1 }
  expect skeleton.neighbors_of(3, gabriel) fails NoSuchPoint { index: 3 }
  expect skeleton.points == triangle
  expect skeleton.links(gabriel) == Skeleton(triangle).links(gabriel)
}
