// Distances between points that have any number of coordinates.

// Outside this range, the square of a difference could overflow or vanish in an F64, and items at
// very different distances would silently tie.
pub fn is_coordinate(x: F64) -> Bool { x == 0.0 or 1e-130 <= x.abs() <= 1e130 }

pub fn squared_distance(a: [F64], b: [F64]) -> F64 {
  require a.size == b.size

  var total = 0.0
  for axis in 0..a.size {
    gap = (a[axis] - b[axis]).abs()
    total += gap * gap
  }

  total
}

// A box whose sides follow the axes.
pub data Bounds { low: List<F64>, high: List<F64> }

pub fn Bounds.of_point(point: [F64]) -> Bounds { Bounds { low: point, high: point } }

pub fn Bounds.include(edit self, point: [F64]) {
  for axis, x in point {
    @low[axis] = min(@low[axis], x)
    @high[axis] = max(@high[axis], x)
  }
}

// Returns none if the box is a single point.
pub fn Bounds.widest_axis(self) -> Size? {
  var widest: Size? = none, width = 0.0
  for axis, low in @low {
    if @high[axis] - low > width { (widest, width) = (axis, @high[axis] - low) }
  }

  widest
}

// This takes the same steps as `squared_distance`, so that even after rounding it's never more than
// that gives for a point in the box.
pub fn Bounds.squared_distance(self, point: [F64]) -> F64 {
  var total = 0.0
  for axis in 0..@low.size {
    x = point[axis]
    gap = (min(max(x, @low[axis]), @high[axis]) - x).abs()
    total += gap * gap
  }

  total
}
