// The proofs take distances as F64 rounds them. This checks how near those are to the exact ones,
// on whole numbers that are large enough for their differences and squares to round.
import coarse { Item }

type Coordinate = Int where -(1 << 53) <= it <= 1 << 53

fn exact_squared(a: [Coordinate; 3], b: [Coordinate; 3]) -> i128 {
  var total: i128 = 0
  for axis in 0..3 { total += i128(a[axis] - b[axis]) * i128(a[axis] - b[axis]) }
  total
}

// Two squares that are this close have roots within 1e-15 of each other.
fn is_close(squared: i128, exact: i128) -> Bool {
  max(squared - exact, exact - squared) <= exact / 500_000_000_000_000
}

test "rounding moves a pick's distance, and the worst one, by at most 1e-15 of itself" (
  points: List<[Coordinate; 3]>,
) {
  picks = coarse.order(points.map(point => Item { position: point.map(x => F64(x)) }))
  var gaps = List.filled(points.size, i128(1) << 120)
  for pick in picks {
    expect is_close(gaps[pick.index], gaps.max() else 0)

    for at, point in points {
      gaps[at] = min(gaps[at], exact_squared(point, points[pick.index]))
    }

    exact = F64(gaps.max() else 0).sqrt()
    expect (pick.worst_distance - exact).abs() <= exact * 1e-15
  }
}
