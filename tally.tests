fn winning_order(count: Size, tied: [Size], done: [Size]) -> List<Size> {
  var tally =
    Tally.new(List.filled_by(count, rank => if done.has(rank) { :done } else { :waiting }))
  for rank in tied { tally.set(rank, :tied) }

  var winners = List<Size>()
  for _ in tied {
    rank = tally.winner()
    tally.set(rank, :done)
    winners.push(rank)
  }

  winners
}

test "a tie goes to the half with fewer items done, or else to the lower one" {
  expect winning_order(5, [0, 1, 2, 3, 4], done: []) == [0, 3, 2, 4, 1]
  expect winning_order(8, [2, 4, 5, 7], done: [0, 1, 3, 6]) == [4, 5, 2, 7]
}

test "when all of 256 tie, the ranks count up with their bits reversed" {
  mirrored = List.filled_by(256, at => Size(u8(at).reverse_bits()))
  stop = each(0, 1, 100)
  expect winning_order(256, mirrored[stop..], done: mirrored[..stop]) == mirrored[stop..]
}

test "a half with no tied item is passed over, however few it has done" {
  expect winning_order(8, [4, 5, 6], done: []) == [4, 6, 5]
  expect winning_order(8, [1, 2], done: [0]) == [2, 1]
  expect winning_order(1, [0], done: []) == [0]
}
