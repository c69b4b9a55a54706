// An item that's waiting to be picked, and the rule for which one goes next.

pub data Candidate {
  index: Size,

  // Its place among the items when they're sorted by position, and then by index.
  rank: Size,
  importance: F64,

  // The square of its distance from the nearest chosen item, or infinity if there's none yet.
  squared: F64,
}

fn Candidate.urgency(self) -> F64 {
  // Zero times infinity isn't a number.
  if @importance == 0.0 { 0.0 } else { @importance * @squared.sqrt() }
}

// Equally important items are compared by distance alone, which is quicker and spreads out those
// whose importance is 0. Importance settles the first pick, when every distance is infinite.
pub fn Candidate.goes_before(self, other: Candidate) -> Bool {
  if @importance == other.importance {
    return @squared > other.squared or (@squared == other.squared and @rank < other.rank)
  }

  (mine, theirs) = (@urgency(), other.urgency())
  mine > theirs or (mine == theirs and @importance > other.importance)
}

pub spec fn Candidate.is_valid(self) -> Bool { 0.0 <= @importance <= 1e130 and @squared >= 0.0 }

// The tree finds the best candidate by comparing the best of each part, which only works because
// the rule is a consistent order.
pub proof fn order_is_consistent(a: Candidate, b: Candidate, c: Candidate) {
  require a.is_valid(), b.is_valid(), c.is_valid()
  claim not (a.goes_before(b) and b.goes_before(a))
  claim if a.goes_before(c) { a.goes_before(b) or b.goes_before(c) }

  farther_is_more_urgent(a, b)
  farther_is_more_urgent(c, a)
  farther_is_more_urgent(b, c)
}

proof fn farther_is_more_urgent(a: Candidate, b: Candidate) {
  require a.is_valid(), b.is_valid()
  claim a.urgency() >= 0.0
  claim if a.importance == b.importance and a.squared <= b.squared { a.urgency() <= b.urgency() }

  if a.importance == b.importance and a.importance > 0.0 and a.squared <= b.squared {
    prove identical(a.importance, b.importance)
    prove 0.0 <= a.squared.sqrt() <= b.squared.sqrt()
    prove a.importance * a.squared.sqrt() <= a.importance * b.squared.sqrt()
  }
}
