// Edits a million scattered points. A hundred calls of each kind have to take less time than
// building did, a list of moves has to take about as long as making them singly, and the links then
// have to be those of a fresh build.

import neighbors { Move, Point, Skeleton, gabriel, max_coordinate }
import random

const count = 1_000_000

type Call = neighbors_of | try_add | try_move | try_remove | add | move | remove

fn main() -> u8 {
  var rng = random.new(1)
  points = List.filled_by(count, _ => scattered(edit rng, max_coordinate / 2))
  start = Clock.monotonic()
  var skeleton = Skeleton(points)
  building = Clock.monotonic() - start

  for call in Call.all {
    began = Clock.monotonic()
    for at in 0..100 {
      // Some places are far outside the points.
      place = scattered(edit rng, if at % 10 == 0 { max_coordinate } else { max_coordinate / 2 })
      make(edit skeleton, call, rng.below(count), place)
    }

    taken = Clock.monotonic() - began
    if taken >= building {
      Log.line("100 calls of {call} took {taken}, and building took {building}")
      return 1
    }
  }

  (listed, singly) = time_moves(edit skeleton, edit rng)
  if listed > singly * 2 {
    Log.line("a list of 100 moves took {listed}, and making them singly took {singly}")
    return 1
  }

  if skeleton.links(gabriel) != Skeleton(skeleton.points).links(gabriel) {
    Log.line("the edited links aren't those of a fresh build")
    return 1
  }

  0
}

// How long a hundred moves take as a list, and singly. Each is the best of several rounds, since
// a busy machine can hold up any one of them.
fn time_moves(edit skeleton: Skeleton, edit rng: random.Rng) -> (Duration, Duration) {
  var twin = copy skeleton, listed = 1h, singly = 1h
  for _ in 0..10 {
    moves = List.filled_by(100, _ => Move {
      index: rng.below(count),
      point: scattered(edit rng, max_coordinate / 2),
    })

    start = Clock.monotonic()
    skeleton.move_all(moves)
    middle = Clock.monotonic()
    for move in moves { twin.move(move.index, move.point) }
    singly = min(singly, Clock.monotonic() - middle)
    listed = min(listed, middle - start)
  }

  (listed, singly)
}

fn make(edit skeleton: Skeleton, call: Call, index: Int, place: Point) {
  match call {
    :neighbors_of => _ = skeleton.neighbors_of(index, gabriel)
    :try_add => _ = skeleton.try_add(place)
    :try_move => _ = skeleton.try_move(index, place)
    :try_remove => _ = skeleton.try_remove(index)
    :add => _ = skeleton.add(place)
    :move => _ = skeleton.move(index, place)
    :remove => _ = skeleton.remove(index)
  }
}

fn scattered(edit rng: random.Rng, reach: Int) -> Point {
  Point(rng.below(2 * reach + 1) - reach, rng.below(2 * reach + 1) - reach)
}
