// The types of generated inputs.

import neighbors { Point }

const most_points = 80

// So few places make many ties and copies.
pub type Small = Int where -5 <= it <= 5
pub type Places = List<(Small, Small)> where it.size <= most_points
pub type Points = List<Point> where it.size <= most_points
pub type Index = Int where 0 <= it < most_points

// How many points there are before some edits.
pub type Start = Int where 0 <= it <= 30

// Where an edit puts a point.
pub type Place = small(Small, Small) | anywhere(Point)

pub fn Place.point(self) -> Point {
  match self {
    :small(x, y) => Point { x, y }
    :anywhere(anywhere) => anywhere
  }
}
