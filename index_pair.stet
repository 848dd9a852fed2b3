// Names a pair of points, whichever of them is given first.

// Two indexes, with the lower first.
pub type Pair = (Size, Size)

pub fn pair_of(a: Size, b: Size) -> Pair { (min(a, b), max(a, b)) }
