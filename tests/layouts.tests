// Point sets for tests, chosen for their ties, uneven density and extreme coordinates.

import random
import ../bench/shapes { polar }
import ../geometry/plane { Point }

pub type Layout =
  | scattered
  | lattice
  | copies
  | corners
  | every_scale
  | diagonal
  | two_lines
  | wheel

const limit = 1_000_000_000

// Most of the hand-worked cases start from one of these.
pub const triangle: List<Point> = [
  Point { x: 0, y: 0 },
  Point { x: 10, y: 0 },
  Point { x: 5, y: 6 },
]

pub const five_points: List<Point> = triangle + [Point { x: 15, y: 8 }, Point { x: 20, y: 0 }]

pub fn Layout.points(self, count: Size, seed: Int) -> List<Point> {
  var rng = random.new(seed)
  List.filled_by(count, _ => {
    (x, y) = @draw(edit rng)
    Point { x, y }
  })
}

// Points at even steps around a circle.
pub fn ring(center: Point, radius: Int, count: Size) -> List<Point> {
  List.filled_by(count, step => {
    offset = polar(F64(radius), F64(step) / F64(count))
    Point { x: center.x + offset.x, y: center.y + offset.y }
  })
}

fn Layout.draw(self, edit rng: random.Rng) -> (Int, Int) {
  match self {
    :scattered => (within(edit rng, limit), within(edit rng, limit))
    :lattice => (within(edit rng, 6), within(edit rng, 6))
    :copies => (rng.below(2), 0)
    :corners => (near_limit(edit rng), near_limit(edit rng))
    :every_scale => {
      reach = 1 << rng.below(30)
      (within(edit rng, reach), within(edit rng, reach))
    }
    :diagonal => {
      step = within(edit rng, 500)
      (3 * step, -2 * step)
    }
    :two_lines => {
      step = within(edit rng, 40)
      gap = 1000 * rng.below(2)
      (step + gap, step - gap)
    }
    :wheel => {
      turn = rng.float()
      Point { x, y } = polar(if rng.chance(0.02) { 0.0 } else { 1e6 }, turn)
      (x, y)
    }
  }
}

fn within(edit rng: random.Rng, reach: Int) -> Int { rng.below(2 * reach + 1) - reach }

fn near_limit(edit rng: random.Rng) -> Int { (limit - rng.below(5)) * (2 * rng.below(2) - 1) }
