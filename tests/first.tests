// Naming the items to do first, on cases that were worked out by hand.
import coarse { Item, Pick, Problem, Round, Ties }
import ./helpers { distances, indexes }

test "a named item goes first, and covers its surroundings" {
  picks = coarse.order_by_index(9, first: [3])
  expect indexes(picks) == [3, 8, 0, 5, 1, 2, 4, 6, 7]
  expect distances(picks) == [5.0, 3.0, 2.0, 1.0, 1.0, 1.0, 1.0, 1.0, 0.0]
}

test "named items go in the order listed, and count toward the limit" {
  picks = coarse.order_by_index(9, first: [5, 4])
  expect indexes(picks) == [5, 4, 0, 8, 2, 1, 3, 6, 7]
  expect distances(picks) == [5.0, 4.0, 3.0, 2.0, 1.0, 1.0, 1.0, 1.0, 0.0]
  limit = each(0, 1, 2, 3)
  expect coarse.order_by_index(9, limit: limit, first: [5, 4]) == picks[..limit]
}

test "a named item goes first even if it has no importance" {
  importance: List<F64> = [1.0, 1.0, 1.0, 0.0, 1.0]
  picks = coarse.order_by_key([40.0, 0.0, 30.0, 10.0, 20.0], [1], importance, first: [3])
  expect indexes(picks) == [3, 0, 4, 2]
  expect distances(picks) == [30.0, 10.0, 10.0, 0.0]
}

test "named items count as done in their halves" {
  picks = coarse.order_by_index(9, ties: :balanced, first: [4, 3])
  expect indexes(picks) == [4, 3, 8, 0, 6, 5, 2, 7, 1]
  expect distances(picks) == [4.0, 4.0, 3.0, 2.0, 1.0, 1.0, 1.0, 1.0, 0.0]
}

test "a named item goes first even if it's on top of one that's done" {
  items = [
    Item { position: [0.0, 0.0] },
    Item { position: [3.0, 4.0], importance: 5.0 },
    Item { position: [0.0, 0.0] },
    Item { position: [6.0, 8.0] },
  ]

  picks = coarse.order(items, first: [2, 0])
  expect indexes(picks) == [2, 0, 1, 3]
  expect distances(picks) == [10.0, 10.0, 5.0, 0.0]
}

test "a key frame doesn't wait its turn" {
  expect coarse.order_by_index(1025)[663].index == 301
  expect coarse.order_by_index(1025, first: [301])[0] == Pick { index: 301, worst_distance: 723.0 }
}

test "a named item that's finished, or was named before, is skipped and uses none of the limit" {
  ties = each(Ties.all)
  expect indexes(coarse.order_by_index(9, [2], none, 2, ties, [2, 5, 5, 4, 5])) == [5, 4]
  expect coarse.order_by_index(9, [2], ties: ties, first: [2, 5, 5, 4, 5])
    == coarse.order_by_index(9, [2], ties: ties, first: [5, 4])
  expect coarse.order_by_index(2, [0, 1], ties: ties, first: [1, 0]).is_empty()
}

test "what's skipped leaves the whole limit for the named items that are left" {
  picks = coarse.order_by_index(9, [5], limit: 2, first: [5, 3, 3, 7])
  expect indexes(picks) == [3, 7]
  expect distances(picks) == [3.0, 3.0]
}

test "finished and repeated names, balanced ties and rounds all work together" {
  picks = coarse.order_by_index(9, finished: [4], ties: :balanced, first: [7, 4, 7, 1])
  expect indexes(picks) == [7, 1, 5, 2, 6, 3, 8, 0]
  expect coarse.rounds(picks, 3) == [
    Round { indexes: [7, 1, 5], worst_distance: 1.0 },
    Round { indexes: [2, 6, 3], worst_distance: 1.0 },
    Round { indexes: [8, 0], worst_distance: 0.0 },
  ]
}

test "a named item goes before a more important one, which goes next" {
  picks = coarse.order_by_index(5, importance: [1.0, 1.0, 1.0, 1.0, 4.0], first: [2])
  expect indexes(picks) == [2, 4, 0, 1, 3]
  expect distances(picks) == [2.0, 2.0, 1.0, 1.0, 0.0]
}

test "every item may be named" {
  picks = coarse.order_by_index(3, ties: each(Ties.all), first: [1, 2, 0, 1])
  expect indexes(picks) == [1, 2, 0]
  expect distances(picks) == [1.0, 1.0, 0.0]
}

test "the earliest named index that doesn't fit is refused, even with a limit of 0" {
  expect coarse.order_by_index(9, limit: 0, first: [1, 9, -1]) fails :no_such_first_item(9)
  expect coarse.order_by_key([0.0], first: [0, -1, 1]) fails :no_such_first_item(-1)
  bad = each(0, Int.min_value(), Int.max_value())
  expect coarse.order([], first: [bad]) fails :no_such_first_item(bad)
  expect "{Problem.no_such_first_item(9)}"
    == "item 9 is listed to go first, but there's no such item"
}

test "any other fault is reported before a named index that doesn't fit" {
  first: List<Int> = [1, 9, -1]
  importance = List.filled_by(9, index => if index == 2 { -1.0 } else { 1.0 })
  expect coarse.order_by_index(9, [], importance, limit: 0, first: first) fails :bad_importance(2)
  expect coarse.order_by_index(9, [10], first: first) fails :no_such_item(10)
  expect coarse.order_by_index(9, [], [1.0], first: first) fails :wrong_importance_count
  expect coarse.order_by_key([0.0, F64.nan()], first: first) fails :bad_position(1)
  items = [Item { position: [] }, Item { position: [0.0] }]
  expect coarse.order(items, first: first) fails :mixed_dimensions(1)
}
