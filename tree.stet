// A k-d tree of items. Each node knows its best candidate and its worst distance, so a pick
// only visits the nodes that it can change.
import sorted
import ./candidate { Candidate }
import ./geometry { Bounds, squared_distance }

// A leaf has up to this many entries.
const leaf_size = 32

pub data Entry { position: List<F64>, candidate: Candidate }

// What a node knows about the entries under it. `worst` is the greatest squared distance.
data Summary { best: Candidate? = none, worst: F64 = 0.0 }

type Contents = leaf(List<Entry>) | branch(Tree, Tree)

// The bounds hold every entry, and don't shrink when one is removed.
pub type Tree { bounds: Bounds, summary: Summary, contents: Contents }

pub fn Tree.new(take entries: List<Entry>) -> Tree { build(edit entries) }

fn build(edit entries: [Entry]) -> Tree {
  bounds = bounds_of(entries)

  // Copying a leaf's entries puts their positions side by side in memory.
  if entries.size <= leaf_size { return node(bounds, :leaf(copy entries)) }

  middle = entries.size / 2
  if bounds.widest_axis() is some(axis) {
    sorted.select_nth(edit entries, middle, (a, b) => a.position[axis] < b.position[axis])
  }

  lower = build(edit entries[..middle])
  upper = build(edit entries[middle..])
  node(bounds, :branch(lower, upper))
}

// Returns the squared distance from a point to the nearest entry, or `limit` if that's less.
pub fn Tree.nearest(self, point: [F64], limit: F64) -> F64 {
  if @bounds.squared_distance(point) >= limit { return limit }

  match @contents {
    :leaf(entries) => {
      var nearest = limit
      for entry in entries {
        nearest = min(nearest, squared_distance(entry.position, point))
      }

      nearest
    }

    :branch(lower, upper) => {
      // Searching the nearer half first usually rules out the other.
      if lower.bounds.squared_distance(point) <= upper.bounds.squared_distance(point) {
        upper.nearest(point, lower.nearest(point, limit))
      } else {
        lower.nearest(point, upper.nearest(point, limit))
      }
    }
  }
}

// The greatest squared distance of any entry, or 0 if there are none.
pub fn Tree.worst(self) -> F64 { @summary.worst }

// Removes and returns the candidate that goes before all the others.
pub fn Tree.take_best(edit self) -> Candidate? {
  best = try @summary.best
  match edit @contents {
    :leaf(entries) => entries.retain(entry => entry.candidate.rank != best.rank)
    :branch(lower, upper) => {
      _ = if lower.summary.best?.rank == best.rank { lower.take_best() } else { upper.take_best() }
    }
  }

  @summary = summary_of(@contents)
  best
}

// Lowers the distance of each entry that's nearer to this point than to any before it, and says
// whether there was one.
pub fn Tree.cover(edit self, point: [F64]) -> ignorable Bool {
  if @bounds.squared_distance(point) >= @summary.worst { return false }

  var changed = false
  match edit @contents {
    :leaf(entries) => for edit entry in entries {
      squared = squared_distance(entry.position, point)
      if squared < entry.candidate.squared { (entry.candidate.squared, changed) = (squared, true) }
    }
    :branch(lower, upper) => {
      if lower.cover(point) { changed = true }
      if upper.cover(point) { changed = true }
    }
  }

  if changed { @summary = summary_of(@contents) }
  changed
}

fn node(take bounds: Bounds, take contents: Contents) -> Tree {
  Tree { bounds, summary: summary_of(contents), contents }
}

// With no entries, the box has no axes, and every point is at distance 0 from it.
fn bounds_of(entries: [Entry]) -> Bounds {
  first = entries.first() else return Bounds.of_point([])
  var bounds = Bounds.of_point(first.position)
  for entry in entries { bounds.include(entry.position) }
  bounds
}

fn summary_of(contents: Contents) -> Summary {
  match contents {
    :leaf(entries) => {
      var summary = Summary {}
      for entry in entries {
        summary = merged(summary, Summary { best: entry.candidate, worst: entry.candidate.squared })
      }

      summary
    }
    :branch(lower, upper) => merged(lower.summary, upper.summary)
  }
}

fn merged(a: Summary, b: Summary) -> Summary {
  first = a.best else return b
  second = b.best else return a
  Summary {
    best: if second.goes_before(first) { second } else { first },
    worst: max(a.worst, b.worst),
  }
}
