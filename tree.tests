// The proofs hold however the entries are divided, so a bad split would only make the order slow.
import random

// Each axis is half as wide as the next, so that splits move from one to another.
fn scattered(seed: u32, count: Size, steps: Int) -> List<Entry> {
  var rng = random.new(seed)
  List.filled_by(count, index => Entry {
    position: [F64(rng.below(steps)), 2.0 * F64(rng.below(steps)), 4.0 * F64(rng.below(steps))],
    candidate: Candidate { index, rank: index, importance: 1.0, squared: F64.infinity() },
  })
}

// Returns the number of entries.
fn check_splits(tree: Tree) -> Int {
  match tree.contents {
    :leaf(entries, _) => {
      expect entries.size <= leaf_size
      entries.size
    }
    :branch(lower, upper) => {
      widths = List.filled_by(3, axis => tree.bounds.high[axis] - tree.bounds.low[axis])
      widest = widths.find_max_by(width => width) else panic("there are three axes")
      expect lower.bounds.high[widest] <= upper.bounds.low[widest]

      (below, above) = (check_splits(lower), check_splits(upper))
      expect (below - above).abs() <= 1
      below + above
    }
  }
}

test "each branch is cut into equal halves, across its widest axis" (seed: u32) {
  steps = each(1, 3, 1000)
  expect check_splits(Tree.new(scattered(seed, 301, steps))) == 301
}

// Every entry ties with the others, and the ranks that are left out are done.
fn taking_order(ranks: [Size], end: Size) -> List<Size> {
  entries = ranks.map(rank => Entry {
    position: [0.0],
    candidate: Candidate { index: rank, rank, importance: 1.0, squared: 0.0 },
  })

  var tree = Tree.balanced(entries, Group { start: 0, end }), taken = List<Size>()
  while tree.take_best() is some(best) { taken.push(best.rank) }
  taken
}

test "a tie goes to the half with fewer items done, or else to the lower one" {
  expect taking_order([0, 1, 2, 3, 4], 5) == [0, 3, 2, 4, 1]
  expect taking_order([2, 4, 5, 7], 8) == [4, 5, 2, 7]
}

test "branches balance ties as leaves do" {
  // When all of 256 tie, the ranks count up with their bits reversed.
  mirrored = List.filled_by(256, at => Size(u8(at).reverse_bits()))
  done = each(0, 1, 100)
  expect taking_order(mirrored[done..].sorted(), 256) == mirrored[done..]
}

test "a half that's all done is passed over" {
  start = each(Size(0), 192)
  expect taking_order(List.filled_by(64, at => Size(start + at)), 256)
    == List.filled_by(64, at => Size(start + u8(at).reverse_bits() / 4))
}
