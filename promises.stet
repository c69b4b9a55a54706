// The package's promises, each stated about calls of `order` itself.
part of coarse

pub proof fn every_unfinished_item_appears_once(items: List<Item>, ties: Ties, first: List<Int>) {
  claim if order(items, none, ties, first) returns picks {
    (every pick in picks {
      pick.index < items.size and not items[pick.index].is_finished
    })
      and (every index, item in items {
        item.is_finished or any pick in picks { pick.index == index }
      })
      and every later in 0..picks.size {
        every earlier in 0..later { picks[earlier].index != picks[later].index }
      }
  }
}

// No item is picked while a named one is left, unless it's listed no later than that one.
pub proof fn named_items_go_first_in_their_order(
  items: List<Item>,
  ties: Ties,
  first: List<Int>,
  limit: Size?,
  at: Size,
  place: Size,
) {
  claim if order(items, limit, ties, first) returns picks
      and at < picks.size
      and place < first.size
      and is_left(items, picks[..at], first[place]) {
    first[..place + 1].has(picks[at].index)
  }
}

// A run that's stopped after `limit` picks has done the first `limit` items that were named.
pub proof fn a_stopped_run_has_the_named_items(
  items: List<Item>,
  ties: Ties,
  first: List<Int>,
  limit: Size,
  place: Size,
) {
  claim if order(items, limit, ties, first) returns picks and place < min(limit, first.size) {
    items[first[place]].is_finished or any pick in picks { pick.index == first[place] }
  }

  if order(items, limit, ties, first) returns picks {
    named_are_done_in_time(items, picks, ties, first, min(picks.size, first.size))
  }
}

// If nothing is named, that's every pick.
pub proof fn every_other_pick_is_the_best(
  items: List<Item>,
  ties: Ties,
  first: List<Int>,
  at: Size,
) {
  claim if order(items, none, ties, first) returns picks
      and at < picks.size
      and not first.has(picks[at].index) {
    is_next(items, picks[..at], ties, picks[at].index)
  }
}

pub proof fn without_importance_each_pick_is_farthest(
  items: List<Item>,
  ties: Ties,
  first: List<Int>,
  at: Size,
  other: Size,
) {
  require every item in items { item.importance == 1.0 }

  claim if order(items, none, ties, first) returns picks
      and at < picks.size
      and not first.has(picks[at].index)
      and other != picks[at].index
      and is_left(items, picks[..at], other) {
    picked = squared_gap(items, picks[..at], picks[at].index)
    passed_over = squared_gap(items, picks[..at], other)
    picked > passed_over
      or (picked == passed_over and wins_tie(items, picks[..at], ties, picks[at].index, other))
  }
}

// However small its importance and its distance are, an item that has some of each never waits for
// one that has no importance, or that's on top of one that's done, unless that one is named.
pub proof fn no_pick_is_wasted(
  items: List<Item>,
  ties: Ties,
  first: List<Int>,
  at: Size,
  other: Size,
) {
  claim if order(items, none, ties, first) returns picks
      and at < picks.size
      and not first.has(picks[at].index)
      and is_left(items, picks[..at], other)
      and items[other].importance > 0.0
      and squared_gap(items, picks[..at], other) > 0.0 {
    items[picks[at].index].importance > 0.0
      and squared_gap(items, picks[..at], picks[at].index) > 0.0
  }

  if order(items, none, ties, first) returns picks and at < picks.size and other < items.size {
    spec next = picks[at].index
    gap_is_to_the_nearest(items, picks[..at], next)
    gap_is_to_the_nearest(items, picks[..at], other)
    no_product_vanishes(items[next].importance, squared_gap(items, picks[..at], next))
    no_product_vanishes(items[other].importance, squared_gap(items, picks[..at], other))
  }
}

// In any group, a balanced pick never comes from the half that has more items done, while the other
// half has an item that ties with it, unless the pick is named.
pub proof fn no_tie_goes_to_the_half_that_is_ahead(
  items: List<Item>,
  first: List<Int>,
  at: Size,
  other: Size,
  turns: List<Bool>,
) {
  spec group = subgroup(whole_group(items), turns)
  spec (lower, upper) = (lower_half(group), upper_half(group))

  claim if order(items, none, :balanced, first) returns picks
      and at < picks.size
      and not first.has(picks[at].index)
      and are_tied_after(items, picks[..at], picks[at].index, other) {
    (below, above) = (done_in(items, picks[..at], lower), done_in(items, picks[..at], upper))
    (if is_among(picks[at].index, lower) and is_among(other, upper) { below <= above })
      and if is_among(picks[at].index, upper) and is_among(other, lower) { above < below }
  }

  if order(items, none, :balanced, first) returns picks and at < picks.size {
    favor_reaches_the_group(items, picks[..at], whole_group(items), turns, picks[at].index, other)
  }
}

pub proof fn the_worst_distance_never_grows(
  items: List<Item>,
  ties: Ties,
  first: List<Int>,
  at: Size,
) {
  claim if order(items, none, ties, first) returns picks and at + 1 < picks.size {
    picks[at + 1].worst_distance <= picks[at].worst_distance
  }

  if order(items, none, ties, first) returns picks and at + 1 < picks.size {
    worst_shrinks(items, picks[..at + 2], picks[at].worst_distance, picks[at + 1].worst_distance)
  }
}

// Wherever a run stops, each item that's left is within the reported distance of one that's done.
pub proof fn a_stopped_run_leaves_no_larger_hole(
  items: List<Item>,
  ties: Ties,
  first: List<Int>,
  at: Size,
  index: Size,
) {
  claim if order(items, none, ties, first) returns picks
      and at < picks.size
      and is_left(items, picks[..at + 1], index) {
    any done, item in items {
      not is_left(items, picks[..at + 1], done)
        and is_within(items[index], item, picks[at].worst_distance)
    }
  }

  if order(items, none, ties, first) returns picks
      and at < picks.size
      and is_left(items, picks[..at + 1], index) {
    hole_is_covered(items, picks[..at + 1], index, picks[at].worst_distance)
  }
}

pub proof fn fewer_picks_are_a_prefix(
  items: List<Item>,
  ties: Ties,
  first: List<Int>,
  limit: Size,
) {
  claim if order(items, none, ties, first) returns whole
      and order(items, limit, ties, first) returns fewer {
    fewer == whole[..min(limit, whole.size)]
  }

  if order(items, none, ties, first) returns whole
      and order(items, limit, ties, first) returns fewer {
    spec count = min(fewer.size, whole.size)
    orders_agree(items, ties, first, fewer, whole, count)
  }
}

// A run that's stopped, and started again with its picks marked as finished, is accepted. The two
// parts have the picks and the distances of a run that never stopped.
pub proof fn a_resumed_run_does_the_rest(
  items: List<Item>,
  ties: Ties,
  first: List<Int>,
  stop: Size,
  resumed: List<Item>,
) {
  claim if order(items, stop, ties, first) returns done and is_resumed(resumed, items, done) {
    are_acceptable(resumed)
  }

  claim if order(items, none, ties, first) returns whole
      and order(items, stop, ties, first) returns done
      and is_resumed(resumed, items, done)
      and order(resumed, none, ties, first) returns rest {
    done.size <= whole.size and done == whole[..done.size] and rest == whole[done.size..]
  }

  if order(items, none, ties, first) returns whole
      and order(items, stop, ties, first) returns done
      and is_resumed(resumed, items, done)
      and order(resumed, none, ties, first) returns rest {
    parts_make_the_whole(items, resumed, ties, first, whole, done, rest)
  }
}

// These two carry each promise above over to the calls that take keys or indexes.
pub proof fn keys_are_ordered_as_items_are(
  keys: List<F64>,
  finished: List<Int>,
  importance: List<F64>?,
  items: List<Item>,
  limit: Size?,
  ties: Ties,
  first: List<Int>,
) {
  require identical(items, keyed_items(keys, finished, importance))

  claim if order_by_key(keys, finished, importance, limit, ties, first) returns by_key
      and order(items, limit, ties, first) returns picks {
    by_key == picks
  }
}

pub proof fn indexes_are_ordered_as_items_are(
  count: Size,
  finished: List<Int>,
  importance: List<F64>?,
  items: List<Item>,
  limit: Size?,
  ties: Ties,
  first: List<Int>,
) {
  require identical(items, keyed_items(index_keys(count), finished, importance))

  claim if order_by_index(count, finished, importance, limit, ties, first) returns by_index
      and order(items, limit, ties, first) returns picks {
    by_index == picks
  }
}

// An argument that's left out means no limit, nothing finished, equal importances, lowest ties and
// nothing named.
pub proof fn plain_calls_order_every_item(listed: List<Item>, keys: List<F64>, count: Size) {
  claim if order(listed) returns picks {
    is_coarse_to_fine(listed, picks, :lowest, []) and is_complete(listed, picks)
  }

  claim if order_by_key(keys) returns picks {
    items = keyed_items(keys, [], none)
    is_coarse_to_fine(items, picks, :lowest, []) and is_complete(items, picks)
  }

  claim if order_by_index(count) returns picks {
    items = keyed_items(index_keys(count), [], none)
    is_coarse_to_fine(items, picks, :lowest, []) and is_complete(items, picks)
  }
}

// With keys or indexes, a run is resumed by adding its picks to `finished`, in any order.
pub proof fn listing_the_picks_resumes_a_run(
  keys: List<F64>,
  importance: List<F64>?,
  before: List<Int>,
  done: List<Pick>,
  after: List<Int>,
) {
  require every index: Int {
    after.has(index) == (before.has(index) or any pick in done { pick.index == index })
  }

  claim is_resumed(
    keyed_items(keys, after, importance),
    keyed_items(keys, before, importance),
    done,
  )
}

pub spec fn is_within(a: Item, b: Item, distance: F64) -> Bool {
  squared_apart(a.position, b.position).sqrt() <= distance
}

// The group that's reached by going into the upper half for each true, and the lower for each
// false.
pub spec fn subgroup(group: [Size], turns: [Bool]) -> [Size] {
  decreases turns.size

  is_upper = turns.first() else return group
  subgroup(if is_upper { upper_half(group) } else { lower_half(group) }, turns[1..])
}

pub spec fn are_tied_after(items: [Item], picks: [Pick], a: Size, b: Size) -> Bool {
  is_left(items, picks, a)
    and is_left(items, picks, b)
    and items[a].importance == items[b].importance
    and squared_gap(items, picks, a) == squared_gap(items, picks, b)
}

// The same items, with these picks marked as finished too.
pub spec fn is_resumed(resumed: [Item], items: [Item], done: [Pick]) -> Bool {
  resumed.size == items.size and every index, item in items {
    identical(resumed[index].position, item.position)
      and identical(resumed[index].importance, item.importance)
      and resumed[index].is_finished
        == (item.is_finished or any pick in done { pick.index == index })
  }
}
