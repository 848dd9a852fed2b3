// Long and random runs of single edits, each compared with building afresh.

import neighbors { Point, Setting, Skeleton, gabriel }
import ./inputs { Place, Start }
import ./layouts { Layout }

type Step = add | move | remove

// Takes a step in the skeleton and in a plain list, and compares it with one that's built afresh.
fn take_step(edit skeleton: Skeleton, step: Step, pick: Size, place: Point) {
  var points = copy skeleton.points
  index = pick % max(points.size, 1)
  match if points.is_empty() { Step.add } else { step } {
    :add => {
      tried = skeleton.try_add(place)
      expect skeleton.add(place) == tried
      points.push(place)
    }
    :move => {
      tried = skeleton.try_move(index, place)
      expect skeleton.move(index, place) == tried
      points[index] = place
    }
    :remove => {
      tried = skeleton.try_remove(index)
      expect skeleton.remove(index) == tried
      points.swap_remove(index)
    }
  }

  fresh = Skeleton(points)
  expect skeleton.points == points and skeleton.links(gabriel) == fresh.links(gabriel)
  if index >= points.size { return }
  expect skeleton.neighbors_of(index, gabriel) == fresh.neighbors(gabriel)[index]
  for other in 0..index {
    expect skeleton.explain(index, other, Setting(3, 2))
      == fresh.explain(index, other, Setting(3, 2))
  }
}

test "each layout answers as if built afresh while it grows, mixes with others and is emptied" {
  layout = each(Layout.all)
  var skeleton = Skeleton([])
  for at, place in layout.points(80, seed: 21) { take_step(edit skeleton, :add, at / 2, place) }
  for at, place in layout.points(60, seed: 22) {
    stray = Layout.all[at / 4 % Layout.all.size].points(1, seed: at)[0]
    take_step(edit skeleton, Step.all[at % 3], 37 * at, if at % 4 == 0 { stray } else { place })
  }

  for at in 0..80 { take_step(edit skeleton, :remove, 37 * at, Point(0, 0)) }
  expect skeleton.points.is_empty()
}

type Steps = List<(Step, Size, Place)> where it.size <= 30

test "any run of edits answers as if built afresh" (start: Start, steps: Steps) {
  var skeleton = Skeleton(Layout.lattice.points(start, seed: 23))
  for (step, pick, place) in steps { take_step(edit skeleton, step, pick, place.point()) }
}
