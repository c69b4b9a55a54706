// Why the named picks follow the rules: the items that have an address are just those that are
// left.
part of coarse

spec fn are_done(listed: [Int], items: [Item], picks: [Pick]) -> Bool {
  every index in listed { not is_left(items, picks, index) }
}

spec fn are_addresses(addresses: [Address?], items: [Item], ranked: [Size], picks: [Pick]) -> Bool {
  addresses.size == items.size and every index, address in addresses {
    (address is not none) == is_left(items, picks, index)
      and if address is some(found) { found.rank < ranked.size and ranked[found.rank] == index }
  }
}

proof fn due_pick_extends_the_order(
  items: [Item],
  earlier: [Pick],
  picks: [Pick],
  ties: Ties,
  first: [Int],
  index: Size,
) {
  require is_coarse_to_fine(items, earlier, ties, first), is_due(items, earlier, ties, first, index)
  require is_one_more(picks, earlier, items, index)
  claim is_coarse_to_fine(items, picks, ties, first)
}

// Each pick does the next item on the list, unless that one is done already.
proof fn named_are_done_in_time(
  items: [Item],
  picks: [Pick],
  ties: Ties,
  first: [Int],
  count: Int,
) {
  require is_coarse_to_fine(items, picks, ties, first), 0 <= count <= min(picks.size, first.size)
  claim are_done(first[..count], items, picks[..count])
  decreases count

  if count > 0 { named_are_done_in_time(items, picks, ties, first, count - 1) }
}
