// Large point sets, both ordinary and awkward.

import math { tau }
import neighbors { Point }
import random

pub type Shape =
  | scattered
  | towns
  | lattice
  | line
  | two_lines
  | far_lines
  | rough_far_lines
  | ring
  | wheel
  | wheels
  | ringed_town
  | copies

pub fn place(shape: Shape, index: Size, count: Size, edit rng: random.Rng) -> Point {
  turn = F64(index) / F64(count)
  match shape {
    :scattered => Point(rng.below(1_000_000_000), rng.below(1_000_000_000))
    :towns => {
      town = index % 20
      center = polar(4e7 * F64(town), 0.38 * F64(town))
      offset = polar(F64(1000 << (town / 2)) * rng.float(), rng.float())
      Point(center.x + offset.x, center.y + offset.y)
    }
    :lattice => Point(index % count.isqrt(), index / count.isqrt())
    :line => Point(3 * index, 2 * index)
    :two_lines => Point(index + index % 2 * count, index - index % 2 * count)
    :far_lines => Point(index / 2 + index % 2 * 500_000_000, index / 2 - index % 2 * 500_000_000)
    :rough_far_lines => {
      (step, gap) = (10 * (index / 2), index % 2 * 10_000_000)
      Point(3 * step + 4 * gap + rng.below(5), 4 * step - 3 * gap + rng.below(5))
    }
    :ring => polar(1e9, turn)
    :wheel => polar(if index == 0 { 0.0 } else { 1e9 }, turn)
    :wheels => {
      (wheel, spoke) = (index / 101, index % 101)
      columns = (count / 101).isqrt() + 1
      offset = polar(if spoke == 0 { 0.0 } else { 1e6 }, F64(spoke) / 100.0)
      Point(wheel % columns * 3_000_000 + offset.x, wheel / columns * 3_000_000 + offset.y)
    }
    :ringed_town => if index % 2 == 0 {
      polar(1e9, turn)
    } else {
      polar(1e4 * rng.float().sqrt(), rng.float())
    }
    :copies => Point(max(index - 4 * count.isqrt(), 0), 0)
  }
}

// The point nearest to a place on a circle around (0, 0). `turn` goes from 0 to 1 around it.
pub fn polar(radius: F64, turn: F64) -> Point {
  Point(rounded(radius * (tau * turn).cos()), rounded(radius * (tau * turn).sin()))
}

fn rounded(x: F64) -> Int {
  x.round().to_int() else panic("a shape's coordinates are finite")
}
