// Links points that have nothing between them.

pub module

import ./geometry/fractions
import ./geometry/plane

// A point's coordinates run from -max_coordinate to max_coordinate. Make one with Point(x, y).
pub type Point = plane.Point
pub type PointOutOfRange = plane.PointOutOfRange
pub type Coordinate = plane.Coordinate
pub const max_coordinate = plane.max_coordinate

// How wide an empty region a link needs, as a fraction from 1 to 2, such as Setting(3, 2).
pub type Setting = fractions.Setting
pub type SettingOutOfRange = fractions.SettingOutOfRange

// The narrowest setting, 1. The region is the circle that has the link as its diameter.
pub const gabriel: Setting = fractions.gabriel

// The widest setting, 2. The region is all that's nearer to both ends than they are to each other.
pub const relative_neighborhood: Setting = fractions.relative_neighborhood
