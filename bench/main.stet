// Times the package on large point sets, both ordinary and awkward. Its arguments are a number of
// points and, optionally, the one shape to try and the word `grow`, to add them one at a time.

import neighbors { Move, Point, Skeleton, gabriel }
import random
import ./shapes { Shape, place }

fn main() -> u8 {
  args = Env.args()
  count = Size.of(args.first()?.to_int() else -1) else {
    Log.line("usage: bench COUNT [SHAPE [grow]]")
    return 2
  }

  should_grow = args.get(2) is some(word) and "{word}" == "grow"
  for shape in Shape.all {
    if args.get(1) is some(wanted) and "{wanted}" != shape.name { continue }
    var rng = random.new(1)
    points = List.filled_by(count, index => place(shape, index, count, edit rng))

    start = Clock.monotonic()
    var skeleton = if should_grow { grown(points) } else { Skeleton(points) }
    Console.print("{shape}: built in {(Clock.monotonic() - start).ms()} ms")
    time_answers(skeleton)
    if count == 0 { continue }

    // Each place is just beside one of the shape's.
    places = List.filled_by(300, _ => {
      point = place(shape, rng.below(count), count, edit rng)
      Point(point.x - point.x.sign(), point.y)
    })

    time_edits(edit skeleton, List.filled_by(300, _ => rng.below(count)), places)
  }

  0
}

fn grown(points: [Point]) -> Skeleton {
  var skeleton = Skeleton([])
  for point in points { skeleton.add(point) }
  skeleton
}

fn time_edits(edit skeleton: Skeleton, indexes: [Int], places: [Point]) {
  time_each("neighbors_of", at => skeleton.neighbors_of(indexes[at], gabriel).size)
  time_each("try_add", at => skeleton.try_add(places[at]).changes.size)
  time_each("try_move", at => skeleton.try_move(indexes[at], places[at]).size)
  time_each("try_remove", at => skeleton.try_remove(indexes[at]).changes.size)
  time_each("move", at => skeleton.move(indexes[at], places[at]).size)
  moves = List.filled_by(100, at => Move { index: indexes[200 + at], point: places[200 + at] })
  time("move_all of 100", () => skeleton.move_all(moves).size)
  time_each("add", at => skeleton.add(places[100 + at]).changes.size)
  time_each("remove", at => skeleton.remove(indexes[100 + at]).changes.size)
}

fn time_answers(skeleton: Skeleton) {
  // The first call may have to get its result's memory from the system, which takes most of its
  // time.
  time("links", () => skeleton.links(gabriel).size)
  time("links again", () => skeleton.links(gabriel).size)
  time("neighbors", () => skeleton.neighbors(gabriel).size)

  count = skeleton.points.size
  if count < 2 { return }
  time("100,000 explains", () => {
    var linked = 0
    for at in 0..100_000 {
      if skeleton.explain(at % count, (at + 1) % count, gabriel) is :linked(_) { linked += 1 }
    }

    linked
  })
}

fn time_each<E>(name: Str, call: fn(Size) -> Int fails E) {
  time("100 of {name}", () => {
    var found = 0
    for at in 0..100 { found += call(at) }
    found
  })
}

// The work returns a count of what it found, so that it can't be optimized away.
fn time<E>(label: Str, work: fn() -> Int fails E) {
  start = Clock.monotonic()
  found = work()
  ms = (Clock.monotonic() - start).float_seconds() * 1000.0
  Console.print("  {label}: {ms.to_fixed(1)} ms, finding {found}")
}
