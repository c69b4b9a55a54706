// An item that's waiting to be picked, and the rule for which one goes next.

pub data Candidate {
  index: Size,

  // Its place among the items when they're sorted by position, and then by index.
  rank: Size,
  importance: F64,

  // The square of its distance from the nearest chosen item, or infinity if there's none yet.
  squared: F64,
}

fn Candidate.urgency(self) -> F64 {
  // Zero times infinity isn't a number.
  if @importance == 0.0 { 0.0 } else { @importance * @squared.sqrt() }
}

// Importance settles the first pick, when every distance is infinite. Distance spreads out the
// items that have no importance, and tells apart squares whose roots round to the same number.
pub fn Candidate.goes_before(self, other: Candidate) -> Bool {
  if @urgency() != other.urgency() { return @urgency() > other.urgency() }
  if @importance != other.importance { return @importance > other.importance }
  if @squared != other.squared { return @squared > other.squared }
  @rank < other.rank
}
