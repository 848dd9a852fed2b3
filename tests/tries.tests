import neighbors { Change, NoSuchPoint, Point, Skeleton }
import tasks
import ./answers { expect_report }
import ./inputs { Index, Places, Points, Small }
import ./layouts { Layout, triangle }

fn expect_the_models_reports(skeleton: Skeleton, index: Size, place: Point) {
  places = skeleton.points.map(point => some(point))
  addition = skeleton.try_add(place)
  expect addition.index == places.size
  expect_report(addition.changes, places + [none], places + [some(place)])
  if index >= places.size { return }

  var after = copy places
  after[index] = place
  expect_report(skeleton.try_move(index, place), places, after)

  after[index] = none
  expect_report(skeleton.try_remove(index).changes, places, after)
}

test "each layout has the model's reports, for places in it and from other layouts" {
  layout = each(Layout.all)
  skeleton = Skeleton(layout.points(50, seed: 16))
  places = layout.points(8, seed: 17) + Layout.all.map(other => other.points(1, seed: 18)[0])
  for at, place in places { expect_the_models_reports(skeleton, 3 * at, place) }
}

test "points with many ties have the model's reports" (
  places: Places,
  at: Index,
  x: Small,
  y: Small,
) {
  skeleton = Skeleton(places.map(((left, top)) => Point { x: left, y: top }))
  expect_the_models_reports(skeleton, at % max(places.size, 1), Point { x, y })
}

test "any points have the model's reports" (points: Points, at: Index, place: Point) {
  expect_the_models_reports(Skeleton(points), at % max(points.size, 1), place)
}

test "a removal renumbers the last point, unless it removes that one" {
  skeleton = Skeleton(triangle)
  expect skeleton.try_remove(each(0, 1)).renumbered == 2
  expect skeleton.try_remove(2).renumbered is none
  expect Skeleton([]).try_remove(0) fails NoSuchPoint { index: 0 }
}

test "several tasks can try edits on one skeleton at once" {
  skeleton = Skeleton(Layout.scattered.points(100, seed: 19))
  places = Layout.scattered.points(8, seed: 20)
  expect tasks.map(places, 8, place => skeleton.try_move(0, place))
    == places.map(place => skeleton.try_move(0, place))
}
