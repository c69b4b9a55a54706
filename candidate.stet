// An item that's waiting to be picked, and the rule for which one goes next.

pub data Candidate {
  index: Size,

  // Where it comes among the items when they're sorted by position and then by index, or by halves
  // if ties are balanced.
  rank: Size,
  importance: F64,

  // Its stored distance, squared. That's never less than its true distance from the nearest item
  // that's done, which is infinite if none is, but it may be more. tree.stet says when it's true.
  squared: F64,
}

// This is 2^300, so multiplying by it doesn't round.
const magnifier = 2.037035976334486e90

// Importance times distance has a wider range than an F64. So it's given magnified, which keeps
// small products from vanishing, and then as it is, for those that overflow when they're magnified.
fn Candidate.urgency(self) -> (F64, F64) {
  // Zero times infinity isn't a number.
  if @importance == 0.0 { return (0.0, 0.0) }

  distance = @squared.sqrt()
  ((@importance * magnifier) * (distance * magnifier), @importance * distance)
}

// Equally important items are compared by distance alone, which is quicker and spreads out those
// whose importance is 0. Importance settles the first pick, when every distance is infinite.
pub fn Candidate.goes_before(self, other: Candidate) -> Bool {
  if @importance == other.importance {
    return @squared > other.squared or (@squared == other.squared and @rank < other.rank)
  }

  (mine, theirs) = (@urgency(), other.urgency())
  mine > theirs or (mine == theirs and @importance > other.importance)
}

// Whether `goes_before` has only their ranks to go by.
pub fn Candidate.ties_with(self, other: Candidate) -> Bool {
  @importance == other.importance and @squared == other.squared
}

pub spec fn Candidate.is_valid(self) -> Bool { 0.0 <= @importance <= 1e130 and @squared >= 0.0 }

// The tree finds the best candidate by comparing the best of each part, which only works because
// the rule is a consistent order.
pub proof fn order_is_consistent(a: Candidate, b: Candidate, c: Candidate) {
  require a.is_valid(), b.is_valid(), c.is_valid()
  claim not (a.goes_before(b) and b.goes_before(a))
  claim if a.goes_before(c) { a.goes_before(b) or b.goes_before(c) }

  farther_is_more_urgent(a, b)
  farther_is_more_urgent(c, a)
  farther_is_more_urgent(b, c)
}

// Only a candidate that ties with both can come between two that tie.
pub proof fn ties_stay_together(ahead: Candidate, between: Candidate, behind: Candidate) {
  require ahead.is_valid(), between.is_valid(), behind.is_valid(), behind.ties_with(ahead)
  require not between.goes_before(ahead), not behind.goes_before(between)
  claim between.ties_with(ahead)

  farther_is_more_urgent(ahead, behind)
  farther_is_more_urgent(between, ahead)
}

proof fn farther_is_more_urgent(a: Candidate, b: Candidate) {
  require a.is_valid(), b.is_valid()
  claim a.urgency().0 >= 0.0 and a.urgency().1 >= 0.0
  claim if a.importance == b.importance and a.squared <= b.squared { a.urgency() <= b.urgency() }

  if a.importance > 0.0 {
    prove 0.0 < a.importance * magnifier <= 1e130 * magnifier
    prove 0.0 <= a.squared.sqrt() * magnifier
  }

  if a.importance == b.importance and a.importance > 0.0 and a.squared <= b.squared {
    prove identical(a.importance, b.importance)
    prove 0.0 <= a.squared.sqrt() <= b.squared.sqrt()
    scaling_keeps_order(a.importance, a.squared.sqrt(), b.squared.sqrt())
    prove a.squared.sqrt() * magnifier <= b.squared.sqrt() * magnifier
    scaling_keeps_order(
      a.importance * magnifier,
      a.squared.sqrt() * magnifier,
      b.squared.sqrt() * magnifier,
    )
  }
}

proof fn scaling_keeps_order(factor: F64, small: F64, large: F64) {
  require 0.0 < factor <= 1e230, 0.0 <= small <= large
  claim 0.0 <= factor * small <= factor * large
}
