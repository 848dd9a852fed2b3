// Edits a million scattered points. A hundred calls of each kind have to take less time than
// building did, and the links then have to be those of a fresh build.

import neighbors { Point, Skeleton, gabriel, max_coordinate }
import random

const count = 1_000_000

type Call = neighbors_of | try_add | try_move | try_remove | add | move | remove

fn main() -> u8 {
  var rng = random.new(1)
  points = List.filled_by(count, _ => scattered(edit rng, max_coordinate / 2))
  start = Clock.monotonic()
  var skeleton = Skeleton(points)
  building = Clock.monotonic() - start

  for call in Call.all {
    began = Clock.monotonic()
    for at in 0..100 {
      // Some places are far outside the points.
      place = scattered(edit rng, if at % 10 == 0 { max_coordinate } else { max_coordinate / 2 })
      make(edit skeleton, call, rng.below(count), place)
    }

    taken = Clock.monotonic() - began
    if taken >= building {
      Log.line("100 calls of {call} took {taken}, and building took {building}")
      return 1
    }
  }

  if skeleton.links(gabriel) != Skeleton(skeleton.points).links(gabriel) {
    Log.line("the edited links aren't those of a fresh build")
    return 1
  }

  0
}

fn make(edit skeleton: Skeleton, call: Call, index: Int, place: Point) {
  match call {
    :neighbors_of => _ = skeleton.neighbors_of(index, gabriel)
    :try_add => _ = skeleton.try_add(place)
    :try_move => _ = skeleton.try_move(index, place)
    :try_remove => _ = skeleton.try_remove(index)
    :add => _ = skeleton.add(place)
    :move => _ = skeleton.move(index, place)
    :remove => _ = skeleton.remove(index)
  }
}

fn scattered(edit rng: random.Rng, reach: Int) -> Point {
  Point(rng.below(2 * reach + 1) - reach, rng.below(2 * reach + 1) - reach)
}
