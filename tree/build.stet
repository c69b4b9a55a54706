// Builds a tree, by halving the entries across their widest axis again and again.
part of tree

// A leaf has up to this many entries.
const leaf_size = 32

pub fn Tree.new(take entries: List<Entry>) -> Tree {
  proved require are_valid(entries)
  claim is_permutation(result.entries(), old entries) and result.partials().is_empty()
  claim result.dimensions() == dimensions_of(old entries) and result.landmarks.is_empty()

  build(edit entries)
}

fn build(edit entries: [Entry]) -> Tree {
  proved require are_valid(entries)
  claim is_permutation(result.entries(), old entries) and result.partials().is_empty()
  claim result.dimensions() == dimensions_of(old entries) and result.landmarks.is_empty()
  claim result.height == 0 or (1 << result.height) < entries.size
  claim terminates
  decreases entries.size

  bounds = bounds_of(entries)

  // Copying a leaf's entries puts their positions side by side in memory.
  if entries.size <= leaf_size { return node(bounds, :leaf(copy entries, [])) }

  middle = entries.size / 2
  split_at(edit entries, middle, bounds)

  spec split = entries
  prove every entry in split { bounds.holds(entry.position) }
  lower = build(edit entries[..middle])
  prove identical(entries[middle..], split[middle..])
  upper = build(edit entries[middle..])
  node(bounds, :branch(lower, upper))
}

// Moves the entries that are lowest on the widest axis to the places before `middle`.
fn split_at(edit entries: [Entry], middle: Size, bounds: Bounds) {
  proved require middle < entries.size and every entry in entries { bounds.holds(entry.position) }
  claim is_permutation(entries, old entries)

  axis = bounds.widest_axis() else return
  var keys = entries.map(entry => entry.position[axis])
  sorted.select_nth(edit keys, middle, (a, b) => a < b)
  median = keys[middle]

  // Entries at the median end up between the others, so they may fall on either side of `middle`.
  var below: Size = 0, at: Size = 0, above = entries.size
  while at < above {
    key = entries[at].position[axis]
    if key > median {
      above -= 1
      entries.swap(at, above)
    } else {
      if key < median {
        entries.swap(at, below)
        below += 1
      }

      at += 1
    }
  }
}

fn node(take bounds: Bounds, take contents: Contents) -> Tree {
  proved require every entry in entries_in(contents) {
    entry.is_valid() and bounds.holds(entry.position)
  }

  proved require has_dimensions(contents, bounds.low.size) and partials_in(contents).is_empty()
  proved require if contents is :branch(lower, upper) { lower.height < 56 and upper.height < 56 }
  proved require has_landmarks(contents, [])
  claim identical(result.entries(), entries_in(old contents)) and result.partials().is_empty()
  claim result.landmarks.is_empty()

  height = if contents is :branch(lower, upper) { max(lower.height, upper.height) + 1 } else { 0 }
  Tree { bounds, summary: summary_of(contents), contents, height, landmarks: proof_only([]) }
}

// With no entries, the box has no axes, and every point is at distance 0 from it.
fn bounds_of(entries: [Entry]) -> Bounds {
  proved require are_valid(entries)
  claim every entry in entries { result.holds(entry.position) }
  claim result.low.size == dimensions_of(entries)

  start = entries.first() else return Bounds.of_point([])
  var bounds = Bounds.of_point(start.position)
  for entry in entries { bounds.include(entry.position) }

  bounds
}

// The claims are written in terms of these definitions, which are never compiled.

pub spec fn dimensions_of(entries: [Entry]) -> Int { entries.first()?.position.size else 0 }

pub spec fn are_valid(entries: [Entry]) -> Bool {
  every entry in entries {
    entry.is_valid() and entry.position.size == entries[0].position.size
  }
}
