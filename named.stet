// Picks the items that the caller named to go first.
part of coarse

// Picks each named item that's left, in the order listed, until there are `most` picks.
fn Picker.pick_named(edit self, items: [Item], first: [Int], most: Size) -> List<Pick> {
  proved require @follows(items, []) and are_indexes(first, items.size)
  claim @ties() == (old self).ties() and result.size + @left() == (old self).left()
  claim @follows(items, result) and is_coarse_to_fine(items, result, @ties(), first)
  claim result.size == most or (result.size < most and are_done(first, items, result))

  var picks = List<Pick>()
  if first.is_empty() { return picks }

  var addresses = @waiting.addresses(items.size)
  for at, index in first {
    invariant @ties() == (old self).ties() and picks.size + @left() == (old self).left()
    invariant @follows(items, picks) and is_coarse_to_fine(items, picks, @ties(), first)
    invariant picks.size <= most and are_done(first[..at], items, picks)
    invariant are_addresses(addresses, items, @ranked, picks)

    if picks.size == most { break }

    // An item that's finished, or was listed before, has no address.
    address = addresses[index].take() else continue
    prove has_index(@waiting.entries(), index)
    named = @waiting.find(address) else never
    spec earlier = picks
    @add_pick(named, address, items, edit picks)
    proof due_pick_extends_the_order(items, earlier, picks, @ties(), first, named.index)
  }

  picks
}
