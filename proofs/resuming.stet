// Why a resumed run does the rest: the rules only depend on which items are left, and not on
// whether the others were picked or finished.
part of coarse

// Two lists have the same items, and after their own picks, the same ones are left.
spec fn are_level(items: [Item], picks: [Pick], others: [Item], other_picks: [Pick]) -> Bool {
  others.size == items.size and every index, item in items {
    identical(others[index].position, item.position)
      and identical(others[index].importance, item.importance)
      and is_left(others, other_picks, index) == is_left(items, picks, index)
  }
}

proof fn level_gaps_are_equal(items: [Item], picks: [Pick], others: [Item], other_picks: [Pick]) {
  require are_acceptable(items),
    are_acceptable(others),
    are_level(items, picks, others, other_picks)
  claim every index in 0..items.size {
    0.0 <= squared_gap(items, picks, index)
      and squared_gap(items, picks, index) == squared_gap(others, other_picks, index)
  } by {
    gap_is_least(items, picks, index)
    gap_is_to_the_nearest(items, picks, index)
    gap_is_least(others, other_picks, index)
    gap_is_to_the_nearest(others, other_picks, index)
  }
}

proof fn level_ties_agree(
  items: [Item],
  picks: [Pick],
  others: [Item],
  other_picks: [Pick],
  group: [Size],
  a: Int,
  b: Int,
) {
  require are_level(items, picks, others, other_picks)
  claim is_favored(items, picks, group, a, b) == is_favored(others, other_picks, group, a, b)
  decreases group.size

  if group.size >= 2 {
    // Each half has as many items done in both, and the same goes for the halves inside it.
    level_counts_agree(items, picks, others, other_picks, lower_half(group))
    level_counts_agree(items, picks, others, other_picks, upper_half(group))
    level_ties_agree(items, picks, others, other_picks, lower_half(group), a, b)
    level_ties_agree(items, picks, others, other_picks, upper_half(group), a, b)
  }
}

proof fn level_counts_agree(
  items: [Item],
  picks: [Pick],
  others: [Item],
  other_picks: [Pick],
  group: [Size],
) {
  require are_level(items, picks, others, other_picks)
  claim done_in(items, picks, group) == done_in(others, other_picks, group)
}

proof fn level_picks_are_alike(
  items: [Item],
  picks: [Pick],
  others: [Item],
  other_picks: [Pick],
  ties: Ties,
  next: Size,
) {
  require are_acceptable(items),
    are_acceptable(others),
    are_level(items, picks, others, other_picks)
  require is_next(items, picks, ties, next)
  claim is_next(others, other_picks, ties, next)

  // The halves depend only on the positions, so finishing an item doesn't move it.
  prove identical(whole_group(items), whole_group(others))
  prove every other in 0..items.size {
    wins_tie(items, picks, ties, next, other) == wins_tie(others, other_picks, ties, next, other)
  } by {
    level_ties_agree(items, picks, others, other_picks, whole_group(items), next, other)
  }

  level_gaps_are_equal(items, picks, others, other_picks)
  prove every index, item in items {
    weighted(item.importance, squared_gap(items, picks, index))
      == weighted(item.importance, squared_gap(others, other_picks, index))
  } by {
    equal_distances_weigh_the_same(
      item.importance,
      squared_gap(items, picks, index),
      squared_gap(others, other_picks, index),
    )
  }
}

proof fn level_picks_are_due_alike(
  items: [Item],
  picks: [Pick],
  others: [Item],
  other_picks: [Pick],
  ties: Ties,
  first: [Int],
  next: Size,
) {
  require are_acceptable(items),
    are_acceptable(others),
    are_level(items, picks, others, other_picks)
  require is_due(items, picks, ties, first, next)
  claim is_due(others, other_picks, ties, first, next)

  if are_done(first, items, picks) {
    level_picks_are_alike(items, picks, others, other_picks, ties, next)
  }
}

proof fn level_distances_are_alike(
  items: [Item],
  picks: [Pick],
  others: [Item],
  other_picks: [Pick],
  worst: F64,
) {
  require are_acceptable(items),
    are_acceptable(others),
    are_level(items, picks, others, other_picks)
  require is_worst_distance(items, picks, worst)
  claim is_worst_distance(others, other_picks, worst)

  level_gaps_are_equal(items, picks, others, other_picks)
  prove every index in 0..items.size {
    squared_gap(items, picks, index).sqrt() == squared_gap(others, other_picks, index).sqrt()
  }
}

proof fn the_rest_is_right(
  items: [Item],
  resumed: [Item],
  ties: Ties,
  first: [Int],
  whole: [Pick],
  stop: Int,
) {
  require are_acceptable(items), are_acceptable(resumed)
  require is_coarse_to_fine(items, whole, ties, first), is_complete(items, whole)
  require 0 <= stop <= whole.size, is_resumed(resumed, items, whole[..stop])

  spec rest = whole[stop..]
  claim is_coarse_to_fine(resumed, rest, ties, first) and is_complete(resumed, rest)

  prove every at, pick in rest {
    is_due(resumed, rest[..at], ties, first, pick.index)
      and is_worst_distance(resumed, rest[..at + 1], pick.worst_distance)
  } by {
    // The resumed run starts level with the whole one at `stop`, and each pick keeps it so.
    prove are_level(items, whole[..stop + at], resumed, rest[..at])
    level_picks_are_due_alike(
      items,
      whole[..stop + at],
      resumed,
      rest[..at],
      ties,
      first,
      pick.index,
    )
    level_distances_are_alike(
      items,
      whole[..stop + at + 1],
      resumed,
      rest[..at + 1],
      pick.worst_distance,
    )
  }
}

proof fn is_prefix_of_whole(
  items: [Item],
  ties: Ties,
  first: [Int],
  whole: [Pick],
  some_picks: [Pick],
) {
  require are_acceptable(items),
    is_coarse_to_fine(items, whole, ties, first),
    is_complete(items, whole)
  require is_coarse_to_fine(items, some_picks, ties, first)
  claim some_picks.size <= whole.size and some_picks == whole[..some_picks.size]
  claim if is_complete(items, some_picks) { some_picks.size == whole.size }

  orders_agree(items, ties, first, some_picks, whole, min(some_picks.size, whole.size))
}

proof fn parts_make_the_whole(
  items: [Item],
  resumed: [Item],
  ties: Ties,
  first: [Int],
  whole: [Pick],
  done: [Pick],
  rest: [Pick],
) {
  require are_acceptable(items),
    is_coarse_to_fine(items, whole, ties, first),
    is_complete(items, whole)
  require is_coarse_to_fine(items, done, ties, first), is_resumed(resumed, items, done)
  require are_acceptable(resumed),
    is_coarse_to_fine(resumed, rest, ties, first),
    is_complete(resumed, rest)
  claim done.size <= whole.size and done == whole[..done.size] and rest == whole[done.size..]

  is_prefix_of_whole(items, ties, first, whole, done)
  the_rest_is_right(items, resumed, ties, first, whole, done.size)
  is_prefix_of_whole(resumed, ties, first, whole[done.size..], rest)
}
