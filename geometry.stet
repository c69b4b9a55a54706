// Distances between points that have any number of coordinates.

// Outside this range, the square of a difference could overflow or vanish in an F64, and items at
// very different distances would silently tie.
pub fn is_coordinate(x: F64) -> Bool { x == 0.0 or 1e-130 <= x.abs() <= 1e130 }

pub fn squared_distance(a: [F64], b: [F64]) -> F64 {
  require a.size == b.size
  claim identical(result, squared_apart(a, b))

  var total = 0.0
  for axis in 0..a.size {
    gap = (a[axis] - b[axis]).abs()
    total += gap * gap
  }

  total
}

// The two differences are equal, but the prover doesn't know that of floats, and a box is measured
// from both ends.
fn gap_either_way(a: F64, b: F64) -> F64 {
  (forward, backward) = ((a - b).abs(), (b - a).abs())
  if forward < backward { forward } else { backward }
}

// A box whose sides follow the axes.
pub data Bounds { low: List<F64>, high: List<F64> } where low.size == high.size

pub fn Bounds.of_point(point: [F64]) -> Bounds { Bounds { low: point, high: point } }

pub fn Bounds.include(edit self, point: [F64]) {
  proved require is_point(point) and @fits(point.size)
  claim @holds(point) and @encloses(old self)
  claim every axis, x in point {
    identical(@low[axis], min((old @low)[axis], x))
      and identical(@high[axis], max((old @high)[axis], x))
  }

  for axis, x in point {
    @low[axis] = min(@low[axis], x)
    @high[axis] = max(@high[axis], x)
  }
}

// Returns the first of the widest, or none if the box is a single point.
pub fn Bounds.widest_axis(self) -> Size? {
  claim if result is some(axis) { axis < @low.size }
  claim if @is_ordered() { @is_widest(result, @low.size) }

  var widest: Size? = none, width = 0.0
  for axis, low in @low {
    invariant if widest is some(found) {
      found < axis and identical(width, @width(found))
    } else {
      width == 0.0
    }

    invariant if @is_ordered() { @is_widest(widest, axis) }

    proof width_is_a_size(low, @high[axis])
    if @high[axis] - low > width { (widest, width) = (axis, @high[axis] - low) }
  }

  widest
}

// This takes the same steps as `squared_distance`, so that even after rounding it's never more than
// that gives for a point in the box.
pub fn Bounds.squared_distance(self, point: [F64]) -> F64 {
  proved require @low.size <= point.size
  claim every inside: List<F64> {
    if @holds(inside) and is_point(point) and point.size == inside.size {
      result <= squared_apart(inside, point) and result <= squared_apart(point, inside)
    }
  }

  var total = 0.0
  for axis in 0..@low.size {
    invariant every inside: List<F64> {
      if @holds(inside) and is_point(point) {
        0.0 <= total <= sum_of_squares(inside, point, axis)
          and total <= sum_of_squares(point, inside, axis)
      }
    }

    x = point[axis]
    gap = gap_either_way(min(max(x, @low[axis]), @high[axis]), x)
    prove every inside: List<F64> {
      if @holds(inside) and is_point(point) {
        0.0 <= total + gap * gap <= sum_of_squares(inside, point, axis + 1)
          and total + gap * gap <= sum_of_squares(point, inside, axis + 1)
      }
    } by {
      clamping_is_nearest(@low[axis], inside[axis], @high[axis], x)
      adding_a_square_keeps_order(
        total,
        sum_of_squares(inside, point, axis),
        gap,
        (inside[axis] - x).abs(),
      )
      adding_a_square_keeps_order(
        total,
        sum_of_squares(point, inside, axis),
        gap,
        (x - inside[axis]).abs(),
      )
    }

    total += gap * gap
  }

  total
}

// The squared distance to the farthest corner. Even after rounding, it's never less than
// `squared_distance` gives for a point in the box.
pub fn Bounds.squared_span(self, point: [F64]) -> F64 {
  proved require @low.size <= point.size
  claim every inside: List<F64> {
    if @holds(inside) and is_point(point) and point.size == inside.size {
      squared_apart(inside, point) <= result
    }
  }

  var total = 0.0
  for axis in 0..@low.size {
    invariant every inside: List<F64> {
      if @holds(inside) and is_point(point) { sum_of_squares(inside, point, axis) <= total }
    }

    x = point[axis]
    (to_low, to_high) = ((@low[axis] - x).abs(), (@high[axis] - x).abs())
    gap = if to_low > to_high { to_low } else { to_high }
    prove every inside: List<F64> {
      if @holds(inside) and is_point(point) {
        sum_of_squares(inside, point, axis + 1) <= total + gap * gap
      }
    } by {
      an_end_is_farthest(@low[axis], inside[axis], @high[axis], x)
      adding_a_square_keeps_order(
        sum_of_squares(inside, point, axis),
        total,
        (inside[axis] - x).abs(),
        gap,
      )
    }

    total += gap * gap
  }

  total
}

// The claims are written in terms of these definitions, which are never compiled.

pub spec fn is_point(point: [F64]) -> Bool {
  every x in point { -1e130 <= x <= 1e130 }
}

// The squared distance, with F64's rounding at each step.
pub spec fn squared_apart(a: [F64], b: [F64]) -> F64 {
  claim if is_point(a) and is_point(b) { result >= 0.0 }

  sum_of_squares(a, b, a.size)
}

spec fn sum_of_squares(a: [F64], b: [F64], axes: Int) -> F64 {
  claim if is_point(a) and is_point(b) { result >= 0.0 }

  if not (0 < axes <= min(a.size, b.size)) { return 0.0 }
  gap = (a[axes - 1] - b[axes - 1]).abs()
  sum_of_squares(a, b, axes - 1) + gap * gap
}

pub spec fn Bounds.fits(self, dimensions: Int) -> Bool {
  @low.size == dimensions and @high.size == dimensions and is_point(@low) and is_point(@high)
}

pub spec fn Bounds.holds(self, point: [F64]) -> Bool {
  @fits(point.size) and every axis, x in point { @low[axis] <= x <= @high[axis] }
}

pub spec fn Bounds.encloses(self, inner: Bounds) -> Bool {
  @fits(inner.low.size) and inner.fits(@low.size) and every axis in 0..@low.size {
    @low[axis] <= inner.low[axis] and inner.high[axis] <= @high[axis]
  }
}

pub spec fn Bounds.is_ordered(self) -> Bool {
  @fits(@low.size) and every axis, low in @low { low <= @high[axis] }
}

pub spec fn Bounds.width(self, axis: Int) -> F64 {
  if 0 <= axis < @low.size { @high[axis] - @low[axis] } else { 0.0 }
}

// Of the first `axes` axes, this is the first of the widest. None means that they have no width.
pub spec fn Bounds.is_widest(self, widest: Size?, axes: Int) -> Bool {
  found = widest else return every axis in 0..axes { @width(axis) == 0.0 }
  found < axes and @width(found) > 0.0 and every axis in 0..axes {
    @width(axis) <= @width(found) and if axis < found { @width(axis) < @width(found) }
  }
}

proof fn width_is_a_size(low: F64, high: F64) {
  claim if -1e130 <= low <= high <= 1e130 { high - low >= 0.0 }
}

// Rounding can make two different sums equal, but it never swaps them.
proof fn adding_a_square_keeps_order(small_sum: F64, large_sum: F64, small: F64, large: F64) {
  require 0.0 <= small_sum <= large_sum, 0.0 <= small <= large <= 1e131
  claim 0.0 <= small_sum + small * small <= large_sum + large * large

  prove small * small <= small * large
  prove small * large <= large * large
  prove small_sum + small * small <= large_sum + small * small
  prove large_sum + small * small <= large_sum + large * large
}

proof fn clamping_is_nearest(low: F64, inside: F64, high: F64, x: F64) {
  require -1e130 <= low <= inside <= high <= 1e130, -1e130 <= x <= 1e130
  claim 0.0 <= (min(max(x, low), high) - x).abs() <= (inside - x).abs() <= 1e131
  claim 0.0 <= (x - min(max(x, low), high)).abs() <= (x - inside).abs() <= 1e131

  prove low - x <= inside - x <= high - x
  prove 1e130 - x <= 1e130 - -1e130
  prove -1e130 - 1e130 <= -1e130 - x
  prove if low <= x <= high { min(max(x, low), high) - x == 0.0 }

  prove x - high <= x - inside <= x - low
  prove x - 1e130 <= x - inside <= x - -1e130
  prove x - -1e130 <= 1e130 - -1e130
  prove -1e130 - 1e130 <= x - 1e130
  prove if x < low { x - low <= 0.0 }
}

proof fn an_end_is_farthest(low: F64, inside: F64, high: F64, x: F64) {
  require -1e130 <= low <= inside <= high <= 1e130, -1e130 <= x <= 1e130
  claim 0.0 <= (inside - x).abs() and (low - x).abs() <= 1e131 and (high - x).abs() <= 1e131
  claim (inside - x).abs() <= (low - x).abs() or (inside - x).abs() <= (high - x).abs()

  prove -1e130 - x <= low - x <= inside - x <= high - x <= 1e130 - x
  prove 1e130 - x <= 1e130 - -1e130
  prove -1e130 - 1e130 <= -1e130 - x
}
