// A k-d tree of items. Each node knows its best candidate and its farthest one, so a pick only
// visits the nodes that it can change. It also keeps the picks that stopped short of some items.

part tree/addresses
part tree/build
part tree/covering
part tree/leaders
part tree/nearest
part tree/partials
part proofs/tree

import sorted
import ./candidate { Candidate, order_is_consistent, ties_stay_together }
import ./geometry { Bounds, is_point, squared_apart, squared_distance }

pub data Entry { position: List<F64>, candidate: Candidate }

type Contents = leaf(List<Entry>, List<Partial>) | branch(Tree, Tree)

// Each level halves the entries, so this is enough for any list, and limits how deep a search goes.
type Height = Int where 0 <= it <= 56

// The bounds hold every entry that the node began with.
pub type Tree {
  bounds: Bounds,
  summary: Summary?,
  contents: Contents,
  height: Height,
  footprint: Footprint? = none,

  // The positions that may have lowered a ceiling here or below.
  pub readonly landmarks: ProofOnly<List<List<F64>>>,
} where if contents is :branch(lower, upper) { lower.height < height and upper.height < height }
  claim every entry in entries_in(@contents) { entry.is_valid() and @bounds.holds(entry.position) }
  claim is_footprint(@footprint, partials_in(@contents), @bounds.low.size)
  claim describes(@summary, entries_in(@contents))
  claim is_under_ceiling(@summary, entries_in(@contents), @landmarks)
  claim has_landmarks(@contents, @landmarks)
  claim comes_from(@summary, @contents)
  claim has_dimensions(@contents, @bounds.low.size)

// The claims are written in terms of these definitions, which are never compiled.

pub spec fn Tree.entries(self) -> [Entry] { entries_in(@contents) }

pub spec fn Tree.partials(self) -> [Partial] { partials_in(@contents) }

// The point can be measured against each of the tree's entries.
pub spec fn Tree.is_in_space(self, point: [F64]) -> Bool {
  is_point(point)
    and (@dimensions() == point.size
      or (@dimensions() == 0 and @entries().is_empty() and @partials().is_empty()))
}

pub spec fn Tree.dimensions(self) -> Int { @bounds.low.size }

spec fn has_dimensions(contents: Contents, dimensions: Int) -> Bool {
  if contents is :branch(lower, upper) {
    lower.bounds.low.size == dimensions and upper.bounds.low.size == dimensions
  }
}

spec fn entries_in(contents: Contents) -> [Entry] {
  match contents {
    :leaf(entries, _) => entries
    :branch(lower, upper) => entries_in(lower.contents) + entries_in(upper.contents)
  }
}

spec fn partials_in(contents: Contents) -> [Partial] {
  match contents {
    :leaf(_, partials) => partials
    :branch(lower, upper) => partials_in(lower.contents) + partials_in(upper.contents)
  }
}

pub spec fn Entry.is_valid(self) -> Bool { is_point(@position) and @candidate.is_valid() }

pub spec fn has_candidate(entries: [Entry], candidate: Candidate) -> Bool {
  any entry in entries { identical(entry.candidate, candidate) }
}
