// Keeps a summary in each node, so that the root always knows which entries lead.
part of tree

// The candidate that goes before all the others, or one that no other can be farther than.
pub type Lead = best | farthest

// What a node knows about the entries that are waiting under it.
data Summary {
  best: Candidate,

  // No entry's stored distance is over this.
  greatest_stored: F64,

  // No entry's true distance is over this.
  ceiling: F64,

  // An entry whose stored distance is at least the ceiling.
  farthest: Candidate,
}

// Returns none if no entry is waiting. The leader's distance may be stale.
pub fn Tree.leader(self, lead: Lead) -> Candidate? {
  claim is_leader(result, lead, @entries(), @landmarks)

  summary = try @summary
  if lead is :best { summary.best } else { summary.farthest }
}

fn summary_of(contents: Contents) -> Summary? {
  proved require every entry in entries_in(contents) { entry.is_valid() }
  claim describes(result, entries_in(contents)) and comes_from(result, contents)
  claim every landmarks: List<List<F64>> {
    if has_landmarks(contents, landmarks) {
      is_under_ceiling(result, entries_in(contents), landmarks)
    }
  }

  match contents {
    :leaf(entries, _) => {
      var summary: Summary? = none
      for at, entry in entries {
        (only, squared) = (entry.candidate, entry.candidate.squared)
        single = Summary { best: only, greatest_stored: squared, ceiling: squared, farthest: only }
        proof merging_describes_both(summary, entries[..at], single, [entry])
        summary = merged(summary, single)
      }

      summary
    }
    :branch(lower, upper) => {
      proof merging_describes_both(lower.summary, lower.entries(), upper.summary, upper.entries())
      merged(lower.summary, upper.summary)
    }
  }
}

fn merged(a: Summary?, b: Summary?) -> Summary? {
  one = a else return b
  other = b else return a
  is_other_higher = other.ceiling > one.ceiling
  Summary {
    best: if other.best.goes_before(one.best) { other.best } else { one.best },
    greatest_stored: if other.greatest_stored > one.greatest_stored {
      other.greatest_stored
    } else {
      one.greatest_stored
    },
    ceiling: if is_other_higher { other.ceiling } else { one.ceiling },
    farthest: if is_other_higher { other.farthest } else { one.farthest },
  }
}

// True distances only shrink, so a node's earlier ceiling still holds.
fn renewed(
  earlier: Summary?,
  contents: Contents,
  landmarks: ProofOnly<List<List<F64>>>,
) -> Summary? {
  proved require every entry in entries_in(contents) { entry.is_valid() }
  proved require has_landmarks(contents, landmarks)
  proved require is_under_ceiling(earlier, entries_in(contents), landmarks)
  claim describes(result, entries_in(contents)) and comes_from(result, contents)
  claim is_under_ceiling(result, entries_in(contents), landmarks)

  summary = try summary_of(contents)
  prove is_under_ceiling(summary, entries_in(contents), landmarks)
  ceiling = earlier?.ceiling else return summary
  if ceiling < summary.ceiling { Summary { ..summary, ceiling } } else { summary }
}

// The claims are written in terms of these definitions, which are never compiled.

pub spec fn is_best(best: Candidate, entries: [Entry]) -> Bool {
  (any entry in entries { identical(entry.candidate, best) })
    and every entry in entries { not entry.candidate.goes_before(best) }
}

// Each entry has at most this squared distance, or is that near to a landmark.
pub spec fn are_within(entries: [Entry], landmarks: [List<F64>], squared: F64) -> Bool {
  every entry in entries {
    entry.candidate.squared <= squared
      or any landmark in landmarks { squared_apart(entry.position, landmark) <= squared }
  }
}

pub spec fn is_leader(
  leader: Candidate?,
  lead: Lead,
  entries: [Entry],
  landmarks: [List<F64>],
) -> Bool {
  candidate = leader else return entries.is_empty()
  if lead is :best { return is_best(candidate, entries) }
  has_candidate(entries, candidate) and are_within(entries, landmarks, candidate.squared)
}

spec fn describes(summary: Summary?, entries: [Entry]) -> Bool {
  found = summary else return entries.is_empty()
  is_best(found.best, entries)
    and has_candidate(entries, found.farthest)
    and found.ceiling <= found.farthest.squared
    and every entry in entries { entry.candidate.squared <= found.greatest_stored }
}

spec fn is_under_ceiling(summary: Summary?, entries: [Entry], landmarks: [List<F64>]) -> Bool {
  if summary is some(found) { are_within(entries, landmarks, found.ceiling) }
}

spec fn has_landmarks(contents: Contents, landmarks: [List<F64>]) -> Bool {
  if contents is :branch(lower, upper) {
    includes(landmarks, lower.landmarks) and includes(landmarks, upper.landmarks)
  }
}

spec fn includes(all: [List<F64>], part: [List<F64>]) -> Bool {
  every point in part {
    any other in all { identical(other, point) }
  }
}

spec fn comes_from(summary: Summary?, contents: Contents) -> Bool {
  if contents is :branch(lower, upper) {
    (identical(summary?.best, lower.summary?.best) or identical(summary?.best, upper.summary?.best))
      and (identical(summary?.farthest, lower.summary?.farthest)
        or identical(summary?.farthest, upper.summary?.farthest))
  }
}
