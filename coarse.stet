// Reorders a list so that stopping at any point leaves an evenly spread selection. Each pick is the
// item that's farthest from everything chosen before it.

pub module

must not panic
must terminate

part arguments
part balance
part halves
part named
part picker
part setup
part rules
part promises
part proofs/balance
part proofs/gaps
part proofs/halves
part proofs/level
part proofs/named
part proofs/order
part proofs/promises
part proofs/resuming

import ./candidate { Candidate }
import ./geometry { Bounds, is_coordinate, is_point, squared_apart, squared_distance }
import ./tally { State, Tally, lower_size }
import ./tree { Address, Entry, Lead, Neighbor, Partial, Tree }

pub data Item {
  // One number for each dimension. Distances are straight lines, so scale the dimensions to match.
  position: List<F64>,

  // Multiplies the item's distance when picks are compared, so an area that's twice as important is
  // covered twice as closely. Items with 0 wait for the others.
  importance: F64 = 1.0,

  // A finished item isn't picked, but it covers its surroundings as a pick does.
  is_finished: Bool = false,
}

pub data Pick {
  // Where the item is in the caller's list.
  index: Size,

  // After this pick, how far the worst covered item is from its nearest chosen one. It's 0 when no
  // item remains.
  worst_distance: F64,
}

// Items to work on at the same time.
pub data Round {
  indexes: List<Size>,

  // The worst distance once this round and those before it are done.
  worst_distance: F64,
}

// Who wins when distance and importance leave several items equal.
pub type Ties =
  // The lowest position, comparing the first coordinate first, and then the lowest index.
  | lowest
  // The items are halved again and again, and the half with fewer items done wins each time.
  | balanced

pub type RoundSize = Int where it >= 1

// Each number is the index that's at fault.
pub type Problem =
  | mixed_dimensions(Int)
  | bad_position(Int)
  | bad_importance(Int)
  | no_such_item(Int)
  | wrong_importance_count
  | no_such_first_item(Int)

Problem is Shown {
  fn text(self) -> Text {
    match self {
      :mixed_dimensions(index) => "item {index} doesn't have as many coordinates as item 0"
      :bad_position(index) =>
        "item {index} has a coordinate that isn't 0 or between 1e-130 and 1e130 in size"
      :bad_importance(index) => "item {index} has an importance that isn't between 0 and 1e130"
      :no_such_item(index) => "item {index} is listed as finished, but there's no such item"
      :wrong_importance_count => "there isn't exactly one importance for each item"
      :no_such_first_item(index) => "item {index} is listed to go first, but there's no such item"
    }
  }
}

// Returns the unfinished items from coarse to fine, or only the first `limit` of them. A tie goes
// to the more important item, and then `ties` decides. The indexes in `first` go ahead of the
// others, in the order listed, and any that's finished or repeated is skipped.
pub fn order(
  items: [Item],
  limit: Size? = none,
  ties: Ties = :lowest,
  first: [Int] = [],
) -> List<Pick> fails Problem {
  claim terminates
  claim succeeds == (are_acceptable(items) and are_indexes(first, items.size))
  claim if fails problem { is_order_problem(problem, items, first) }
  claim if succeeds {
    is_coarse_to_fine(items, result, ties, first) and stops_on_time(items, result, limit)
  }

  // No item is left out of the halves, or counted twice.
  claim if succeeds and ties is :balanced { is_ranking(whole_group(items), items) }

  check_items(items)
  check_first(first, items.size)

  most = limit else items.size
  var picker = Picker.new(items, ties)
  var picks = picker.pick_named(items, first, most)
  for count in picks.size..most {
    // The picks so far are right, and the picker holds just the items that they leave.
    invariant picker.follows(items, picks) and is_coarse_to_fine(items, picks, ties, first)
    invariant picks.size == count and count + picker.left() <= items.size
    invariant count == most or are_done(first, items, picks)

    (best, address) = picker.find_next(items, picks) else break
    spec earlier = picks
    picker.add_pick(best, address, items, edit picks)
    proof due_pick_extends_the_order(items, earlier, picks, ties, first, best.index)
  }

  picks
}

// Orders a list by a number for each of its items. `finished` has the indexes of those that are
// done, in any order, and `importance` has a number for every item.
pub fn order_by_key(
  keys: [F64],
  finished: [Int] = [],
  importance: [F64]? = none,
  limit: Size? = none,
  ties: Ties = :lowest,
  first: [Int] = [],
) -> List<Pick> fails Problem {
  spec items = keyed_items(keys, finished, importance)
  claim succeeds
    == (lists_fit(keys.size, finished, importance)
      and are_acceptable(items)
      and are_indexes(first, keys.size))

  claim if fails problem {
    is_keyed_problem(problem, items, finished, importance, first)
  }

  claim if succeeds {
    is_coarse_to_fine(items, result, ties, first) and stops_on_time(items, result, limit)
  }

  order(items_of_keys(keys, finished, importance), limit, ties, first)
}

// Orders a list of `count` items by their places in it.
pub fn order_by_index(
  count: Size,
  finished: [Int] = [],
  importance: [F64]? = none,
  limit: Size? = none,
  ties: Ties = :lowest,
  first: [Int] = [],
) -> List<Pick> fails Problem {
  spec items = keyed_items(index_keys(count), finished, importance)
  claim succeeds
    == (lists_fit(count, finished, importance)
      and are_indexes(first, count)
      and if importance is some(weights) {
        every weight in weights { 0.0 <= weight <= 1e130 }
      })

  claim if fails problem {
    is_keyed_problem(problem, items, finished, importance, first)
  }

  claim if succeeds {
    is_coarse_to_fine(items, result, ties, first) and stops_on_time(items, result, limit)
  }

  keys = List.filled_by(count, index => F64(index))
  order_by_key(keys, finished, importance, limit, ties, first)
}

// Groups picks into rounds of `size`, in their order. The last round may be smaller.
pub fn rounds(picks: [Pick], size: RoundSize) -> List<Round> {
  claim result.size == picks.size.ceil_div(size)
  claim every number, round in result { is_round(round, picks, number * size, size) }

  var grouped = List<Round>(), start: Size = 0
  while start < picks.size {
    invariant start == min(grouped.size * size, picks.size)
      and (grouped.size - 1) * size < picks.size

    batch = picks[start..].first_items(size)
    worst_distance = batch[batch.size - 1].worst_distance
    grouped.push(Round { indexes: batch.map(pick => pick.index), worst_distance })
    start += batch.size
  }

  grouped
}
