// An item that's waiting to be picked, and the rule for which one goes next.

pub data Candidate {
  index: Size,

  // Its place among the items when they're sorted by position, and then by index.
  rank: Size,
  importance: F64,

  // The square of its distance from the nearest chosen item, or infinity if there's none yet.
  squared: F64,
}

fn Candidate.urgency(self) -> F64 {
  // Zero times infinity isn't a number.
  if @importance == 0.0 { 0.0 } else { @importance * @squared.sqrt() }
}

// Equally important items are compared by distance alone, which is quicker and spreads out those
// whose importance is 0. Importance settles the first pick, when every distance is infinite.
pub fn Candidate.goes_before(self, other: Candidate) -> Bool {
  if @importance == other.importance {
    return @squared > other.squared or (@squared == other.squared and @rank < other.rank)
  }

  (mine, theirs) = (@urgency(), other.urgency())
  mine > theirs or (mine == theirs and @importance > other.importance)
}
