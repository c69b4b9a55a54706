// The calls' main rules, on cases that were worked out by hand.
import coarse { Item, Pick, Problem, Round }
import ./helpers { distances, indexes }

fn on_line(keys: [F64]) -> List<Item> { keys.map(key => Item { position: [key] }) }

test "an even line is covered from its ends, by halves" {
  picks = coarse.order(on_line([0.0, 1.0, 2.0, 3.0, 4.0, 5.0, 6.0, 7.0, 8.0]))
  expect indexes(picks) == [0, 8, 4, 2, 6, 1, 3, 5, 7]
  expect distances(picks) == [8.0, 4.0, 2.0, 2.0, 1.0, 1.0, 1.0, 1.0, 0.0]
}

test "a tie goes to the lowest position, wherever that is in the list" {
  expect indexes(coarse.order(on_line([3.0, 4.0, 2.0, 0.0, 1.0]))) == [3, 1, 2, 4, 0]
}

test "items at one position all appear, in the list's order" {
  picks = coarse.order(on_line([5.0, 0.0, 5.0, -0.0, 0.0]))
  expect indexes(picks) == [1, 0, 3, 4, 2]
  expect distances(picks) == [5.0, 0.0, 0.0, 0.0, 0.0]
}

test "distances in a plane are straight lines" {
  corners: List<List<F64>> = [[3.0, 0.0], [3.0, 4.0], [0.0, 4.0], [0.0, 0.0]]
  picks = coarse.order(corners.map(position => Item { position }))
  expect indexes(picks) == [3, 1, 2, 0]
  expect distances(picks) == [5.0, 3.0, 3.0, 0.0]
}

test "a limit cuts the order short, and still counts the items that it leaves out" {
  items = on_line([0.0, 1.0, 2.0])
  expect coarse.order(items, limit: 0).is_empty()
  expect coarse.order(items, limit: 1) == [Pick { index: 0, worst_distance: 2.0 }]
  expect coarse.order(items, limit: 99) == coarse.order(items)
}

test "lists with nothing to spread" {
  expect coarse.order([]).is_empty()
  expect coarse.order(on_line([7.0])) == [Pick { index: 0, worst_distance: 0.0 }]
  expect indexes(coarse.order([Item { position: [] }, Item { position: [] }])) == [0, 1]
}

test "finished items aren't picked, and push the picks away" {
  var items = on_line([0.0, 1.0, 2.0, 3.0, 4.0, 5.0, 6.0])
  items[1].is_finished = true
  items[2].is_finished = true
  picks = coarse.order(items)
  expect indexes(picks) == [6, 4, 0, 3, 5]
  expect distances(picks) == [2.0, 1.0, 1.0, 1.0, 0.0]
}

test "nothing is left when every item is finished" {
  expect coarse.order([Item { position: [1.0], is_finished: true }]).is_empty()
}

fn weighted(pairs: [(F64, F64)]) -> List<Item> {
  pairs.map(((key, importance)) => Item { position: [key], importance })
}

test "importance multiplies an item's distance, but not the worst distance" {
  var items = weighted([(0.0, 1.0), (4.0, 3.0), (10.0, 1.0), (-3.0, 3.0)])
  items[0].is_finished = true
  picks = coarse.order(items)
  expect indexes(picks) == [1, 3, 2]
  expect distances(picks) == [6.0, 6.0, 0.0]
}

test "when importance times distance ties, the more important item goes first" {
  expect indexes(coarse.order_by_key([0.0, -2.0, 1.0], [0], [1.0, 1.0, 2.0])) == [2, 1]
}

test "with nothing finished, the most important item starts" {
  expect indexes(coarse.order(weighted([(0.0, 1.0), (1.0, 1.5), (9.0, 1.0)]))) == [1, 2, 0]
}

test "items with no importance come last, and are still spread out" {
  picks = coarse.order(weighted([(0.0, 0.0), (1.0, 0.0), (2.0, 1e-300), (9.0, 0.0), (2.0, 1e130)]))
  expect indexes(picks) == [4, 2, 3, 0, 1]
  expect indexes(coarse.order(weighted([(0.0, 0.0), (1.0, 0.0), (2.0, 0.0)]))) == [0, 2, 1]
}

test "tiny importances still multiply the distance" {
  importance: List<F64> = [1.0, 1e-300, 2e-300]
  expect indexes(coarse.order_by_key([0.0, 1e-30, 0.0], [0], importance)) == [1, 2]
  expect indexes(coarse.order_by_key([0.0, 1e-30, 1e-60], [0], importance)) == [1, 2]
  expect indexes(coarse.order_by_key([0.0, 0.25, 0.0001], [0], [1.0, 5e-324, 1e-323])) == [1, 2]
}

test "an importance that can't be compared is refused" {
  bad = each(F64.nan(), F64.infinity(), -1.0, 2e130)
  expect coarse.order(weighted([(0.0, 1.0), (1.0, bad)])) fails :bad_importance(1)
}

test "the largest and the smallest coordinates are told apart" {
  tiny = 1e-130
  next = tiny.nextafter(1.0)
  picks = coarse.order(on_line([-1e130, 1e130, tiny, next, 0.0]))
  expect indexes(picks) == [0, 1, 4, 3, 2]
  expect distances(picks) == [2e130, 1e130, next, next - tiny, 0.0]
}

test "a position that can't be measured is refused" {
  bad = each(F64.nan(), F64.infinity(), -F64.infinity(), 2e130, -2e130, 1e-131, -1e-131)
  expect coarse.order(on_line([0.0, bad]), limit: 0) fails :bad_position(1)
}

test "positions need the same number of coordinates" {
  expect coarse.order([
    Item { position: [0.0] },
    Item { position: [0.0, 1.0] },
  ]) fails :mixed_dimensions(1)
}

test "a list is ordered by its indexes" {
  expect indexes(coarse.order_by_index(9)) == [0, 8, 4, 2, 6, 1, 3, 5, 7]
  expect indexes(coarse.order_by_index(7, finished: [2, 1, 2], limit: 3)) == [6, 4, 0]
  expect indexes(coarse.order_by_index(3, importance: [1.0, 2.0, 1.0])) == [1, 0, 2]
  expect coarse.order_by_index(0).is_empty()
}

test "a list is ordered by its keys, however they're bunched" {
  keys = [100.0, 1.0, 2.0, 3.0, 50.0]
  expect indexes(coarse.order_by_key(keys)) == [1, 0, 4, 3, 2]
  expect distances(coarse.order_by_key(keys, finished: [4], limit: 2)) == [49.0, 2.0]
}

test "gaps that look equal don't tie if they differ as computed" {
  picks = coarse.order_by_key([0.2, 0.3, 0.4], finished: [1])
  expect indexes(picks) == [2, 0]
  expect distances(picks) == [F64(0.3) - F64(0.2), 0.0]
  expect picks[0].worst_distance < 0.1
}

test "a run whose worker skipped an item goes on from what was really done" {
  picks = coarse.order_by_index(9, finished: [0, 8, 2])
  expect indexes(picks) == [5, 1, 3, 4, 6, 7]
  expect distances(picks) == [1.0, 1.0, 1.0, 1.0, 1.0, 0.0]
}

test "finished items, importance and a limit all count in one call" {
  importance: List<F64> = [1.0, 4.0, 1.0, 1.0]
  by_key =
    coarse.order_by_key([0.0, 4.0, 10.0, 9.0], finished: [0], importance: importance, limit: 2)
  expect by_key == [Pick { index: 1, worst_distance: 6.0 }, Pick { index: 2, worst_distance: 1.0 }]
  by_index = coarse.order_by_index(4, finished: [0], importance: importance, limit: 2)
  expect by_index
    == [Pick { index: 1, worst_distance: 2.0 }, Pick { index: 3, worst_distance: 1.0 }]
}

test "finished indexes and importances have to fit the list" {
  expect coarse.order_by_index(3, finished: [0, 3]) fails :no_such_item(3)
  expect coarse.order_by_index(3, finished: [-1]) fails :no_such_item(-1)
  wrong = List.filled(each(0, 2, 4), 1.0)
  expect coarse.order_by_index(3, importance: wrong) fails :wrong_importance_count
}

test "a round has a pick for each worker, and the distance after its last one" {
  expect coarse.rounds(coarse.order_by_index(9), 4) == [
    Round { indexes: [0, 8, 4, 2], worst_distance: 2.0 },
    Round { indexes: [6, 1, 3, 5], worst_distance: 1.0 },
    Round { indexes: [7], worst_distance: 0.0 },
  ]
}

test "rounds keep every pick in its order" {
  picks = coarse.order_by_index(each(0..8))
  size = each(1, 2, 3, 7, Int.max_value())
  grouped = coarse.rounds(picks, size)
  expect grouped.flat_map(round => round.indexes) == picks.map(pick => pick.index)
  expect grouped.size == picks.size.ceil_div(size)
}

test "a problem names its item" {
  expect "{Problem.mixed_dimensions(2)}" == "item 2 doesn't have as many coordinates as item 0"
  expect "{Problem.bad_position(3)}"
    == "item 3 has a coordinate that isn't 0 or between 1e-130 and 1e130 in size"
  expect "{Problem.bad_importance(4)}" == "item 4 has an importance that isn't between 0 and 1e130"
  expect "{Problem.no_such_item(-1)}" == "item -1 is listed as finished, but there's no such item"
  expect "{Problem.wrong_importance_count}" == "there isn't exactly one importance for each item"
}
