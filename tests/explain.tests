import neighbors { Link, Point, Refusal, Setting, Skeleton, gabriel, relative_neighborhood }
import ./layouts { Layout }
import ./model

// A link from (0, 0) to (10, 0), with one other point.
fn link_beside(x: Int, y: Int) -> Skeleton { Skeleton([Point(0, 0), Point(10, 0), Point(x, y)]) }

test "a point on the border doesn't block, at either end of the range or between" {
  (x, y, setting) = each((5, 5, gabriel), (5, 6, Setting(61, 50)), (6, 8, relative_neighborhood))
  expect link_beside(x, y).explain(0, 1, setting)
    == :linked(Link { a: 0, b: 1, last_setting: setting })
}

test "a point on the circle blocks at the least wider setting that can be written" {
  expect link_beside(5, 5).explain(1, 0, Setting(Int.max_value(), Int.max_value() - 1))
    == :blocked(Refusal { blocker: 2, last_setting: gabriel })
}

test "a point inside the circle blocks at every setting" {
  expect link_beside(1, 0).explain(0, 1, each(gabriel, Setting(3, 2), relative_neighborhood))
    == :blocked(Refusal { blocker: 2, last_setting: none })
}

test "the deepest blocker is named, and the lowest index settles a tie" {
  skeleton = Skeleton([Point(0, 0), Point(10, 0), Point(5, 4), Point(5, -1), Point(5, 1)])
  expect skeleton.explain(0, 1, gabriel) == :blocked(Refusal { blocker: 3, last_setting: none })
}

test "a pair has to be two of the points" {
  skeleton = link_beside(5, 5)
  expect skeleton.explain(-1, 0, gabriel) fails :no_such_point(-1)
  expect skeleton.explain(0, 3, gabriel) fails :no_such_point(3)
  expect skeleton.explain(1, 1, gabriel) fails :same_point(1)
  expect Skeleton([]).explain(0, 1, gabriel) fails :no_such_point(0)
}

test "the first index that isn't a point is named, even if the two are the same" {
  skeleton = link_beside(5, 6)
  message = ("{skeleton.explain(7, 7, gabriel)}") catch problem { "{problem}" }
  expect message == "there is no point 7"
  expect skeleton.explain(5, -1, gabriel) fails :no_such_point(5)
  expect skeleton.explain(-1, 5, gabriel) fails :no_such_point(-1)
}

test "a link across the whole plane has an exact last setting, barely past 1" {
  skeleton = Skeleton([Point(-1_000_000_000, 0), Point(1_000_000_000, 0), Point(1, 1_000_000_000)])
  last_setting = Setting(1_999_999_998_000_000_001, 1_999_999_998_000_000_000)
  link = Link { a: 0, b: 1, last_setting }
  expect skeleton.links(last_setting).has(link)
  expect skeleton.explain(0, 1, last_setting) == :linked(link)
  expect skeleton.explain(0, 1, Setting(1_000_000_001, 1_000_000_000))
    == :blocked(Refusal { blocker: 2, last_setting })
}

test "a link's region is empty, and a refusal names a point that's strictly inside" {
  points = each(Layout.all).points(40, seed: 3)
  width = each((1, 1), (7, 5), (2, 1))
  skeleton = Skeleton(points)
  for a in 0..points.size {
    for b in 0..a {
      match skeleton.explain(a, b, Setting(width.0, width.1)) {
        :linked(_) => expect model.is_linked(points, a, b, width)
        :blocked(refusal) =>
          expect model.is_inside(points[a], points[b], width, points[refusal.blocker])
      }
    }
  }
}

fn named_blocker(skeleton: Skeleton, a: Size, b: Size, setting: Setting) -> Size? {
  if skeleton.explain(a, b, setting) is :blocked(refusal) { refusal.blocker } else { none }
}

test "the model's blocker is named when the points fill many cells, from either end" {
  points = each(Layout.all).points(200, seed: 8)
  width = each((1, 1), (2, 1))
  setting = Setting(width.0, width.1)
  skeleton = Skeleton(points)
  for b in 1..points.size {
    expected = model.blocker(points, b - 1, b, width)
    expect named_blocker(skeleton, b - 1, b, setting) == expected
    expect named_blocker(skeleton, b, b - 1, setting) == expected
  }
}
