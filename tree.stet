// A k-d tree of items. Each node knows its best candidate and its worst distance, so a pick
// only visits the nodes that it can change.
import sorted
import ./candidate { Candidate, order_is_consistent }
import ./geometry { Bounds, is_point, squared_apart, squared_distance }

// A leaf has up to this many entries.
const leaf_size = 32

pub data Entry { position: List<F64>, candidate: Candidate }

// What a node knows about the entries under it. `worst` is the greatest squared distance.
data Summary { best: Candidate? = none, worst: F64 = 0.0 }

type Contents = leaf(List<Entry>) | branch(Tree, Tree)

// Each level halves the entries, so this is enough for any list, and limits how deep a search goes.
type Height = Int where 0 <= it <= 56

// The bounds hold every entry, and don't shrink when one is removed.
pub type Tree { bounds: Bounds, summary: Summary, contents: Contents, height: Height }
  where if contents is :branch(lower, upper) { lower.height < height and upper.height < height }
  claim every entry in entries_in(@contents) { entry.is_valid() and @bounds.holds(entry.position) }
  claim @summary.describes(entries_in(@contents))
  claim @summary.comes_from(@contents)
  claim has_dimensions(@contents, @bounds.low.size)

pub fn Tree.new(take entries: List<Entry>) -> Tree {
  proved require are_valid(entries)
  claim is_permutation(result.entries(), old entries)
  claim result.dimensions() == dimensions_of(old entries)

  build(edit entries)
}

fn build(edit entries: [Entry]) -> Tree {
  proved require are_valid(entries)
  claim is_permutation(result.entries(), old entries)
  claim result.dimensions() == dimensions_of(old entries)
  claim result.height == 0 or (1 << result.height) < entries.size
  claim terminates
  decreases entries.size

  bounds = bounds_of(entries)

  // Copying a leaf's entries puts their positions side by side in memory.
  if entries.size <= leaf_size { return node(bounds, :leaf(copy entries)) }

  middle = entries.size / 2
  split_at(edit entries, middle, bounds)

  spec split = entries
  prove every entry in split { bounds.holds(entry.position) }
  lower = build(edit entries[..middle])
  prove identical(entries[middle..], split[middle..])
  upper = build(edit entries[middle..])
  node(bounds, :branch(lower, upper))
}

// Moves the entries that are lowest on the widest axis to the places before `middle`.
fn split_at(edit entries: [Entry], middle: Size, bounds: Bounds) {
  proved require middle < entries.size and every entry in entries { bounds.holds(entry.position) }
  claim is_permutation(entries, old entries)

  axis = bounds.widest_axis() else return
  var keys = entries.map(entry => entry.position[axis])
  sorted.select_nth(edit keys, middle, (a, b) => a < b)
  median = keys[middle]

  // Entries at the median end up between the others, so they may fall on either side of `middle`.
  var below: Size = 0, at: Size = 0, above = entries.size
  while at < above {
    key = entries[at].position[axis]
    if key > median {
      above -= 1
      entries.swap(at, above)
    } else {
      if key < median {
        entries.swap(at, below)
        below += 1
      }

      at += 1
    }
  }
}

// Returns the squared distance from a point to the nearest entry, or `limit` if that's less.
pub fn Tree.nearest(self, point: [F64], limit: F64) -> F64 {
  proved require @is_in_space(point) and limit >= 0.0
  claim is_nearest(result, @entries(), point, limit)
  decreases @height

  if @bounds.squared_distance(point) >= limit { return limit }

  match @contents {
    :leaf(entries) => {
      var nearest = limit
      for at, entry in entries {
        invariant is_nearest(nearest, entries[..at], point, limit)

        nearest = min(nearest, squared_distance(point, entry.position))
      }

      nearest
    }

    :branch(lower, upper) => {
      // Searching the nearer half first usually rules out the other.
      if lower.bounds.squared_distance(point) <= upper.bounds.squared_distance(point) {
        upper.nearest(point, lower.nearest(point, limit))
      } else {
        lower.nearest(point, upper.nearest(point, limit))
      }
    }
  }
}

// The greatest squared distance of any entry, or 0 if there are none.
pub fn Tree.worst(self) -> F64 {
  claim is_worst(result, @entries())

  @summary.worst
}

// Removes and returns the candidate that goes before all the others.
pub fn Tree.take_best(edit self) -> Candidate? {
  spec before = (old self).entries()

  claim @dimensions() == (old self).dimensions()
  claim @height == old @height
  claim identical(result, old @summary.best)
  claim if result is some(best) {
    is_best(best, before) and is_removed(@entries(), before, best.rank)
  } else {
    before.is_empty() and @entries().is_empty()
  }

  decreases @height

  best = try @summary.best
  match edit @contents {
    :leaf(entries) => {
      at = entries.find_where(entry => entry.candidate.rank == best.rank) else never
      _ = entries.remove(at)
    }
    :branch(lower, upper) => {
      spec of_lower = lower.entries()
      spec of_upper = upper.entries()
      if lower.summary.best?.rank == best.rank {
        _ = lower.take_best()
        proof removing_from_a_half(of_lower, of_upper, lower.entries(), best.rank)
      } else {
        _ = upper.take_best()
        proof removing_from_a_half(of_lower, of_upper, upper.entries(), best.rank)
      }
    }
  }

  @summary = summary_of(@contents)
  best
}

// Lowers the distance of each entry that's nearer to this point than to any before it, and says
// whether there was one.
pub fn Tree.cover(edit self, point: [F64]) -> ignorable Bool {
  proved require @is_in_space(point)
  claim is_covered(@entries(), (old self).entries(), point)
  claim result or identical(self, old self)
  claim @dimensions() == (old self).dimensions()
  claim @height == old @height
  decreases @height

  if @bounds.squared_distance(point) >= @summary.worst { return false }

  var changed = false
  match edit @contents {
    :leaf(entries) => {
      spec before = entries
      for at in 0..entries.size {
        invariant entries.size == before.size
        invariant every i in 0..entries.size {
          identical(entries[i], if i < at { before[i].covered_by(point) } else { before[i] })
        }

        invariant changed or identical(entries, before)

        edit entry = entries[at]
        squared = squared_distance(entry.position, point)
        if squared < entry.candidate.squared {
          (entry.candidate.squared, changed) = (squared, true)
        }
      }
    }
    :branch(lower, upper) => {
      if lower.cover(point) { changed = true }
      if upper.cover(point) { changed = true }
    }
  }

  if changed { @summary = summary_of(@contents) }
  changed
}

fn node(take bounds: Bounds, take contents: Contents) -> Tree {
  proved require every entry in entries_in(contents) {
    entry.is_valid() and bounds.holds(entry.position)
  }

  proved require has_dimensions(contents, bounds.low.size)
  proved require if contents is :branch(lower, upper) { lower.height < 56 and upper.height < 56 }
  claim identical(result.entries(), entries_in(old contents))

  height = if contents is :branch(lower, upper) { max(lower.height, upper.height) + 1 } else { 0 }
  Tree { bounds, summary: summary_of(contents), contents, height }
}

// With no entries, the box has no axes, and every point is at distance 0 from it.
fn bounds_of(entries: [Entry]) -> Bounds {
  proved require are_valid(entries)
  claim every entry in entries { result.holds(entry.position) }
  claim result.low.size == dimensions_of(entries)

  first = entries.first() else return Bounds.of_point([])
  var bounds = Bounds.of_point(first.position)
  for entry in entries { bounds.include(entry.position) }

  bounds
}

fn summary_of(contents: Contents) -> Summary {
  proved require every entry in entries_in(contents) { entry.is_valid() }
  claim result.describes(entries_in(contents)) and result.comes_from(contents)

  match contents {
    :leaf(entries) => {
      var summary = Summary {}
      for at, entry in entries {
        single = Summary { best: entry.candidate, worst: entry.candidate.squared }
        proof merging_describes_both(summary, entries[..at], single, [entry])
        summary = merged(summary, single)
      }

      summary
    }
    :branch(lower, upper) => {
      proof merging_describes_both(lower.summary, lower.entries(), upper.summary, upper.entries())
      merged(lower.summary, upper.summary)
    }
  }
}

fn merged(a: Summary, b: Summary) -> Summary {
  first = a.best else return b
  second = b.best else return a
  Summary {
    best: if second.goes_before(first) { second } else { first },
    worst: max(a.worst, b.worst),
  }
}

// The claims are written in terms of these definitions, which are never compiled.

pub spec fn Tree.entries(self) -> [Entry] { entries_in(@contents) }

// The point can be measured against each of the tree's entries.
pub spec fn Tree.is_in_space(self, point: [F64]) -> Bool {
  is_point(point)
    and (@dimensions() == point.size or (@dimensions() == 0 and @entries().is_empty()))
}

pub spec fn Tree.dimensions(self) -> Int { @bounds.low.size }

pub spec fn dimensions_of(entries: [Entry]) -> Int { entries.first()?.position.size else 0 }

spec fn has_dimensions(contents: Contents, dimensions: Int) -> Bool {
  if contents is :branch(lower, upper) {
    lower.bounds.low.size == dimensions and upper.bounds.low.size == dimensions
  }
}

spec fn entries_in(contents: Contents) -> [Entry] {
  match contents {
    :leaf(entries) => entries
    :branch(lower, upper) => entries_in(lower.contents) + entries_in(upper.contents)
  }
}

pub spec fn Entry.is_valid(self) -> Bool { is_point(@position) and @candidate.is_valid() }

pub spec fn are_valid(entries: [Entry]) -> Bool {
  every entry in entries {
    entry.is_valid() and entry.position.size == entries[0].position.size
  }
}

pub spec fn Entry.covered_by(self, point: [F64]) -> Entry {
  squared = squared_apart(@position, point)
  if squared < @candidate.squared {
    Entry { ..self, candidate: Candidate { ..@candidate, squared } }
  } else {
    self
  }
}

pub spec fn is_covered(after: [Entry], before: [Entry], point: [F64]) -> Bool {
  after.size == before.size
    and every at in 0..after.size { identical(after[at], before[at].covered_by(point)) }
}

pub spec fn is_removed(after: [Entry], before: [Entry], rank: Int) -> Bool {
  any at in 0..before.size {
    before[at].candidate.rank == rank and identical(after, before.without(at))
  }
}

pub spec fn is_nearest(squared: F64, entries: [Entry], point: [F64], limit: F64) -> Bool {
  0.0 <= squared <= limit
    and (every entry in entries { squared <= squared_apart(point, entry.position) })
    and (squared == limit
      or any entry in entries { squared == squared_apart(point, entry.position) })
}

pub spec fn is_best(best: Candidate, entries: [Entry]) -> Bool {
  (any entry in entries { identical(entry.candidate, best) })
    and every entry in entries { not entry.candidate.goes_before(best) }
}

pub spec fn is_worst(worst: F64, entries: [Entry]) -> Bool {
  (every entry in entries { entry.candidate.squared <= worst })
    and if entries.is_empty() {
      worst == 0.0
    } else {
      any entry in entries { entry.candidate.squared == worst }
    }
}

spec fn Summary.describes(self, entries: [Entry]) -> Bool {
  is_worst(@worst, entries)
    and if @best is some(best) { is_best(best, entries) } else { entries.is_empty() }
}

spec fn Summary.comes_from(self, contents: Contents) -> Bool {
  if contents is :branch(lower, upper) {
    identical(@best, lower.summary.best) or identical(@best, upper.summary.best)
  }
}

proof fn merging_describes_both(a: Summary, of_a: [Entry], b: Summary, of_b: [Entry]) {
  require a.describes(of_a), b.describes(of_b)
  require every entry in of_a { entry.is_valid() }, every entry in of_b { entry.is_valid() }
  claim merged(a, b).describes(of_a + of_b)

  if a.best is some(first) and b.best is some(second) {
    prove every entry in of_a {
      if second.goes_before(first) { not entry.candidate.goes_before(second) }
    } by {
      order_is_consistent(second, entry.candidate, first)
    }

    prove every entry in of_b {
      if not second.goes_before(first) { not entry.candidate.goes_before(first) }
    } by {
      order_is_consistent(entry.candidate, second, first)
    }
  }
}

proof fn removing_from_a_half(lower: [Entry], upper: [Entry], rest: [Entry], rank: Int) {
  claim if is_removed(rest, lower, rank) { is_removed(rest + upper, lower + upper, rank) }
  claim if is_removed(rest, upper, rank) { is_removed(lower + rest, lower + upper, rank) }
}
