// A k-d tree of items. Each node knows its best candidate and its farthest one, so a pick only
// visits the nodes that it can change.
//
// When a stored distance can be trusted
//
// An entry's *true* distance is to the nearest item that's finished or picked. Its *stored*
// distance, `Candidate.squared`, is never less than that, but it may be more, and then it's
// *stale*. Both are kept squared, as are the reaches and limits below.
//
// 1. A distance goes stale because a pick only updates the entries within its `reach`. Importance
//    can keep a wide area waiting, and updating all of it at each pick would take quadratic time.
//    A pick whose reach is under the worst distance may miss some entries, so the tree keeps it as
//    a `Partial`.
// 2. So a stored distance is true unless a partial pick is nearer than it says. `nearest_missed`
//    looks for such a pick, and skips the nodes whose `Footprint` rules one out.
// 3. Only a leader's distance has to be true. The others can only shrink, so a leader whose
//    distance is true really does lead. `Picker.correct` corrects leaders until it finds one.
// 4. Each node has two limits. `greatest_stored` limits its stored distances, and tells `cover`
//    whether a pick could change any. `ceiling` limits its true distances, and decides which entry
//    leads as the farthest. A correction lowers the ceilings of whole nodes without visiting their
//    entries, so that the entries of a far crowd don't all lead in turn.
// 5. So a stale distance may be over its node's ceiling. That entry is then within the ceiling of
//    one of the node's `landmarks`, which are the picks that were used in corrections. They only
//    exist in the proofs, to show that the ceiling holds.

part tree/addresses
part tree/build
part tree/covering
part tree/leaders
part tree/nearest
part tree/partials
part proofs/tree

import sorted
import ./candidate { Candidate, order_is_consistent, ties_stay_together }
import ./geometry { Bounds, is_point, squared_apart, squared_distance }

pub data Entry { position: List<F64>, candidate: Candidate }

// A leaf has its waiting entries, and the partial picks that used to be among them.
type Contents = leaf(List<Entry>, List<Partial>) | branch(Tree, Tree)

// Each level halves the entries, so this is enough for any list, and limits how deep a search goes.
type Height = Int where 0 <= it <= 56

pub type Tree {
  // This holds every entry that the node began with.
  bounds: Bounds,

  // This is none if no entry is waiting here or below.
  summary: Summary?,
  contents: Contents,
  height: Height,

  // This is none if there's no partial pick here or below.
  footprint: Footprint? = none,

  // The positions that may have lowered a ceiling here or below.
  pub readonly landmarks: ProofOnly<List<List<F64>>>,
} where if contents is :branch(lower, upper) { lower.height < height and upper.height < height }
  claim every entry in entries_in(@contents) { entry.is_valid() and @bounds.holds(entry.position) }
  claim is_footprint(@footprint, partials_in(@contents), @bounds.low.size)
  claim describes(@summary, entries_in(@contents))
  claim is_under_ceiling(@summary, entries_in(@contents), @landmarks)
  claim has_landmarks(@contents, @landmarks)
  claim comes_from(@summary, @contents)
  claim has_dimensions(@contents, @bounds.low.size)

// The claims are written in terms of these definitions, which are never compiled.

pub spec fn Tree.entries(self) -> [Entry] { entries_in(@contents) }

pub spec fn Tree.partials(self) -> [Partial] { partials_in(@contents) }

// The point can be measured against each of the tree's entries.
pub spec fn Tree.is_in_space(self, point: [F64]) -> Bool {
  is_point(point)
    and (@dimensions() == point.size
      or (@dimensions() == 0 and @entries().is_empty() and @partials().is_empty()))
}

pub spec fn Tree.dimensions(self) -> Int { @bounds.low.size }

spec fn has_dimensions(contents: Contents, dimensions: Int) -> Bool {
  if contents is :branch(lower, upper) {
    lower.bounds.low.size == dimensions and upper.bounds.low.size == dimensions
  }
}

spec fn entries_in(contents: Contents) -> [Entry] {
  match contents {
    :leaf(entries, _) => entries
    :branch(lower, upper) => entries_in(lower.contents) + entries_in(upper.contents)
  }
}

spec fn partials_in(contents: Contents) -> [Partial] {
  match contents {
    :leaf(_, partials) => partials
    :branch(lower, upper) => partials_in(lower.contents) + partials_in(upper.contents)
  }
}

pub spec fn Entry.is_valid(self) -> Bool { is_point(@position) and @candidate.is_valid() }

pub spec fn has_candidate(entries: [Entry], candidate: Candidate) -> Bool {
  any entry in entries { identical(entry.candidate, candidate) }
}
