// Picks the items that the caller named to go first.
part of coarse

// Picks each named item that's left, in the order listed, until there are `most` picks.
fn Picker.pick_named(edit self, items: [Item], first: [Int], most: Size) -> List<Pick> {
  var picks = List<Pick>()
  if first.is_empty() { return picks }

  var addresses = @waiting.addresses(items.size)
  for index in first {
    if picks.size == most { break }

    // An item that's finished, or was listed before, has no address.
    address = addresses[index].take() else continue
    named = @waiting.find(address) else never
    if edit @balance is some(balance) { balance.tally.set(address.rank, :done) }
    @add_pick(named, address, items, edit picks)
  }

  picks
}

fn check_first(first: [Int], count: Size) fails Problem {
  for index in first {
    if not (0 <= index < count) { fail :no_such_first_item(index) }
  }
}
