import graph { Graph }
import neighbors { NoSuchPoint, Point, Setting, Skeleton, gabriel, relative_neighborhood }
import ./inputs { Places, Points }
import ./layouts { Layout, triangle }
import ./model

fn pairs(skeleton: Skeleton, setting: Setting) -> List<(Int, Int)> {
  skeleton.links(setting).map(link => (Int(link.a), Int(link.b)))
}

test "fewer than two points have no links" {
  expect Skeleton([]).links(gabriel).is_empty() and Skeleton([]).neighbors(gabriel).is_empty()
  expect Skeleton([Point(1, 2)]).neighbors(gabriel) == [List<Size>()]
}

test "a square keeps both diagonals in the circle, and loses them just past it" {
  square = Skeleton([Point(0, 0), Point(1, 0), Point(1, 1), Point(0, 1)])
  expect pairs(square, gabriel) == [(0, 1), (0, 2), (0, 3), (1, 2), (1, 3), (2, 3)]
  expect pairs(square, Setting(1_000_001, 1_000_000)) == [(0, 1), (0, 3), (1, 2), (2, 3)]
}

test "two longest sides that tie both stay" {
  skeleton = Skeleton([Point(0, 0), Point(2, 0), Point(1, 9)])
  expect pairs(skeleton, relative_neighborhood) == [(0, 1), (0, 2), (1, 2)]
}

test "copies of a point are linked to each other, and share their other links" {
  skeleton = Skeleton([Point(0, 0), Point(0, 0), Point(5, 0), Point(9, 0)])
  expect pairs(skeleton, each(gabriel, relative_neighborhood)) == [(0, 1), (0, 2), (1, 2), (2, 3)]
}

test "asking for the neighbors of an index that isn't a point names that index" {
  skeleton = Skeleton(triangle)
  index = each(3, -1, Int.max_value(), Int.min_value())
  answer = ("{skeleton.neighbors_of(index, gabriel)}") catch problem { "{problem}" }
  expect answer == "there is no point {index}"
  expect Skeleton([]).neighbors_of(0, gabriel) fails NoSuchPoint { index: 0 }
}

fn expect_the_models_graph(points: [Point], width: (Int, Int)) {
  skeleton = Skeleton(points)
  setting = Setting(width.0, width.1)
  expected = model.pairs(points, width)
  expect pairs(skeleton, setting) == expected

  lists = skeleton.neighbors(setting)
  expect lists.size == points.size
  for index, list in lists {
    touching = expected.filter(((a, b)) => a == index or b == index)
    expect list.map(other => Int(other)) == touching.map(((a, b)) => a + b - index).sorted()
    expect skeleton.neighbors_of(index, setting) == list
  }
}

test "each layout has the model's graph" {
  expect_the_models_graph(each(Layout.all).points(70, seed: 5), each((1, 1), (13, 10), (2, 1)))
}

// The model is too slow for every pair of so many points, so this takes all the pairs of a few.
test "a large set has the model's neighbors, and its links agree with them" {
  layout = each(Layout.all)
  count = if layout is :copies { 400 } else { 3000 }  // Every pair of those copies is linked.
  points = layout.points(count, seed: 9)
  skeleton = Skeleton(points)
  for width in [(1, 1), (3, 2), (2, 1)] {
    setting = Setting(width.0, width.1)
    lists = skeleton.neighbors(setting)
    for a in [0, 1, count / 2, count - 1] { expect lists[a] == model.neighbors(points, a, width) }

    var listed = List<(Int, Int)>()
    for a, list in lists {
      listed.append(list.filter(b => b > a).map(b => (Int(a), Int(b))))
    }

    expect pairs(skeleton, setting) == listed
    expect every at in 1..listed.size { listed[at - 1] < listed[at] }
  }
}

type Twelfths = Int where 12 <= it <= 24

test "points with many ties have the model's graph" (places: Places, width: Twelfths) {
  expect_the_models_graph(places.map(((x, y)) => Point { x, y }), (width, 12))
}

test "any points have the model's graph" (points: Points, width: Twelfths) {
  expect_the_models_graph(points, (width, 12))
}

test "a link is there at its last setting, and gone just past it" {
  points = each(Layout.all).points(60, seed: 6)
  skeleton = Skeleton(points)
  for link in skeleton.links(gabriel) {
    last = link.last_setting
    expect model.is_linked(points, link.a, link.b, (last.numerator, last.denominator))
    expect skeleton.explain(link.b, link.a, last) == :linked(link)
    if last == relative_neighborhood { continue }

    scale = (Int.max_value() - 1) / last.numerator
    past = (last.numerator * scale + 1, last.denominator * scale)
    expect not model.is_linked(points, link.a, link.b, past)
    expect skeleton.explain(link.a, link.b, Setting(past.0, past.1)) is :blocked(refusal)
      and refusal.last_setting == last
  }
}

test "widening only removes links, and leaves the graph connected" {
  skeleton = Skeleton(each(Layout.all).points(300, seed: 7))
  var before = Set.of(pairs(skeleton, gabriel))
  for tenths in 10..=20 {
    links = pairs(skeleton, Setting(tenths, 10))
    expect links.all(link => before.has(link))
    before = Set.of(links)

    both_ways = links + links.map(((a, b)) => (b, a))
    expect Graph.from_edges(300, both_ways)?.reachable([0]).size == 300
  }
}

test "a hub is linked to every point of an exact circle around it" {
  var points: List<Point> = [Point(0, 0)]
  for x in -325..=325 {
    y = (325 * 325 - x * x).isqrt()
    if x * x + y * y != 325 * 325 { continue }
    points.push(Point(x, y))
    points.push_unique(Point(x, -y))
  }

  expect Skeleton(points).neighbors(relative_neighborhood)[0].size == 60
  expect_the_models_graph(points[each(0, 1)..], each((1, 1), (2, 1)))
}
