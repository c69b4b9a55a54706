// The proofs hold however the entries are divided, so a bad split would only make the order slow.
import random

// Each axis is half as wide as the next, so that splits move from one to another.
fn scattered(seed: u32, count: Size, steps: Int) -> List<Entry> {
  var rng = random.new(seed)
  List.filled_by(count, index => Entry {
    position: [F64(rng.below(steps)), 2.0 * F64(rng.below(steps)), 4.0 * F64(rng.below(steps))],
    candidate: Candidate { index, rank: index, importance: 1.0, squared: F64.infinity() },
  })
}

// Returns the number of entries.
fn check_splits(tree: Tree) -> Int {
  match tree.contents {
    :leaf(entries, _) => {
      expect entries.size <= leaf_size
      entries.size
    }
    :branch(lower, upper) => {
      widths = List.filled_by(3, axis => tree.bounds.high[axis] - tree.bounds.low[axis])
      widest = widths.find_max_by(width => width) else panic("there are three axes")
      expect lower.bounds.high[widest] <= upper.bounds.low[widest]

      (below, above) = (check_splits(lower), check_splits(upper))
      expect (below - above).abs() <= 1
      below + above
    }
  }
}

test "each branch is cut into equal halves, across its widest axis" (seed: u32) {
  steps = each(1, 3, 1000)
  expect check_splits(Tree.new(scattered(seed, 301, steps))) == 301
}

// Follows the address alone, where `find` would go on to search the whole tree.
fn leads_to(tree: Tree, address: Address, index: Size) -> Bool {
  match tree.contents {
    :leaf(_, _) => tree.find(address)?.index == index
    :branch(lower, upper) =>
      leads_to(if address.points_to(lower, tree.height) { lower } else { upper }, address, index)
  }
}

test "each waiting entry has an address that leads straight to it" (seed: u32) {
  var tree = Tree.new(scattered(seed, 260, each(1, 3, 1000)))
  tree.take_entry(Address { rank: 7 })
  for index, address in tree.addresses(262) {
    expect (address is none) == (index == 7 or index >= 260)
    if address is some(found) { expect leads_to(tree, found, index) }
  }
}
