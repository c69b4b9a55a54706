// Why a node's claims still hold after its children or its entries change.
part of tree

proof fn merging_describes_both(a: Summary?, of_a: [Entry], b: Summary?, of_b: [Entry]) {
  require describes(a, of_a), describes(b, of_b)
  require every entry in of_a { entry.is_valid() }, every entry in of_b { entry.is_valid() }
  claim describes(merged(a, b), of_a + of_b)

  if a?.best is some(one) and b?.best is some(other) {
    prove every entry in of_a {
      if other.goes_before(one) { not entry.candidate.goes_before(other) }
    } by {
      order_is_consistent(other, entry.candidate, one)
    }

    prove every entry in of_b {
      if not other.goes_before(one) { not entry.candidate.goes_before(one) }
    } by {
      order_is_consistent(entry.candidate, other, one)
    }
  }
}

proof fn removing_from_a_half(lower: [Entry], upper: [Entry], rest: [Entry], rank: Int) {
  claim if is_removed(rest, lower, rank) { is_removed(rest + upper, lower + upper, rank) }
  claim if is_removed(rest, upper, rank) { is_removed(lower + rest, lower + upper, rank) }
}

proof fn correcting_a_half(
  lower: [Entry],
  upper: [Entry],
  new_lower: [Entry],
  new_upper: [Entry],
  rank: Int,
  point: [F64],
) {
  require is_lowered(new_lower, lower, point), is_lowered(new_upper, upper, point)
  require is_corrected(new_lower, lower, rank, point) or is_corrected(new_upper, upper, rank, point)
  claim is_lowered(new_lower + new_upper, lower + upper, point)
  claim is_corrected(new_lower + new_upper, lower + upper, rank, point)
}

proof fn lowering_keeps_the_limits(
  after: [Entry],
  before: [Entry],
  point: [F64],
  reach: F64,
  bounds: Bounds,
  summary: Summary?,
  landmarks: [List<F64>],
) {
  require is_point(point),
    is_lowered(after, before, point) or is_covered(after, before, point, reach)
  require every entry in before { entry.is_valid() and bounds.holds(entry.position) }
  require is_under_ceiling(summary, before, landmarks)
  claim every entry in after { entry.is_valid() and bounds.holds(entry.position) }
  claim is_under_ceiling(summary, after, landmarks)
}
