// Distances between points that have any number of coordinates.

// Outside this range, the square of a difference could overflow or vanish in an F64, and items at
// very different distances would silently tie.
pub fn is_coordinate(x: F64) -> Bool { x == 0.0 or 1e-130 <= x.abs() <= 1e130 }

pub fn squared_distance(a: [F64], b: [F64]) -> F64 {
  require a.size == b.size

  var total = 0.0
  for axis in 0..a.size {
    gap = (a[axis] - b[axis]).abs()
    total += gap * gap
  }

  total
}
