// Points with integer coordinates, and exact arithmetic on them.

// With this limit, any squared distance fits in an Int.
pub const max_coordinate = 1_000_000_000

pub type Coordinate = Int where -max_coordinate <= it <= max_coordinate

pub data Point { x: Coordinate, y: Coordinate }

pub data PointOutOfRange { x: Int, y: Int }

Point is Shown {
  fn text(self) -> Text { "({@x}, {@y})" }
}

PointOutOfRange is Shown {
  fn text(self) -> LogLine {
    "({@x}, {@y}) has a coordinate that isn't between {-max_coordinate} and {max_coordinate}"
  }
}

// Makes a point from numbers that haven't been checked.
pub fn Point.new(x: Int, y: Int) -> Point fails PointOutOfRange {
  claim terminates
  claim never panics
  claim succeeds == (max(x, y) <= 1_000_000_000 and min(x, y) >= -1_000_000_000)
  claim if succeeds { result.x == x and result.y == y }

  Point {
    x: Coordinate.of(x) else fail PointOutOfRange { x, y },
    y: Coordinate.of(y) else fail PointOutOfRange { x, y },
  }
}

// The dot product of the vectors from this point to a and to b. It's negative exactly when the
// angle between them is obtuse.
pub fn Point.dot(self, a: Point, b: Point) -> Int {
  (a.x - @x) * (b.x - @x) + (a.y - @y) * (b.y - @y)
}

// The cross product of the same vectors. It's positive when b is to the left of the line to a.
pub fn Point.cross(self, a: Point, b: Point) -> Int {
  (a.x - @x) * (b.y - @y) - (a.y - @y) * (b.x - @x)
}

pub fn Point.squared_distance(self, other: Point) -> Int { @dot(other, other) }

// An upright rectangle, including its border.
pub data Bounds { low: Point, high: Point } where low.x <= high.x and low.y <= high.y

pub fn Bounds.has(self, point: Point) -> Bool {
  @low.x <= point.x <= @high.x and @low.y <= point.y <= @high.y
}

pub fn Bounds.including(self, point: Point) -> Bounds {
  Bounds {
    low: Point { x: min(@low.x, point.x), y: min(@low.y, point.y) },
    high: Point { x: max(@high.x, point.x), y: max(@high.y, point.y) },
  }
}

pub fn Bounds.longer_side(self) -> Int { max(@high.x - @low.x, @high.y - @low.y) }

pub fn Bounds.nearest_to(self, point: Point) -> Point {
  Point { x: point.x.clamp(@low.x, @high.x), y: point.y.clamp(@low.y, @high.y) }
}
