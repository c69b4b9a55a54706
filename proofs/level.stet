// The rules only depend on which items are left. It doesn't matter whether the others were picked
// or finished, or what distances the picks reported.
part of coarse

// Two lists have the same items, and after their own picks, the same ones are left.
spec fn are_level(items: [Item], picks: [Pick], others: [Item], other_picks: [Pick]) -> Bool {
  others.size == items.size and every index, item in items {
    identical(others[index].position, item.position)
      and identical(others[index].importance, item.importance)
      and is_left(others, other_picks, index) == is_left(items, picks, index)
  }
}

proof fn level_gaps_are_equal(items: [Item], picks: [Pick], others: [Item], other_picks: [Pick]) {
  require are_acceptable(items),
    are_acceptable(others),
    are_level(items, picks, others, other_picks)
  claim every index in 0..items.size {
    0.0 <= squared_gap(items, picks, index)
      and squared_gap(items, picks, index) == squared_gap(others, other_picks, index)
  } by {
    gap_is_least(items, picks, index)
    gap_is_to_the_nearest(items, picks, index)
    gap_is_least(others, other_picks, index)
    gap_is_to_the_nearest(others, other_picks, index)
  }
}

proof fn level_ties_agree(
  items: [Item],
  picks: [Pick],
  others: [Item],
  other_picks: [Pick],
  group: [Size],
  a: Int,
  b: Int,
) {
  require are_level(items, picks, others, other_picks)
  claim is_favored(items, picks, group, a, b) == is_favored(others, other_picks, group, a, b)
  decreases group.size

  if group.size >= 2 {
    // Each half has as many items done in both, and the same goes for the halves inside it.
    level_counts_agree(items, picks, others, other_picks, lower_half(group))
    level_counts_agree(items, picks, others, other_picks, upper_half(group))
    level_ties_agree(items, picks, others, other_picks, lower_half(group), a, b)
    level_ties_agree(items, picks, others, other_picks, upper_half(group), a, b)
  }
}

proof fn level_counts_agree(
  items: [Item],
  picks: [Pick],
  others: [Item],
  other_picks: [Pick],
  group: [Size],
) {
  require are_level(items, picks, others, other_picks)
  claim done_in(items, picks, group) == done_in(others, other_picks, group)
}

proof fn level_next_picks_agree(
  items: [Item],
  picks: [Pick],
  others: [Item],
  other_picks: [Pick],
  ties: Ties,
  next: Size,
) {
  require are_acceptable(items),
    are_acceptable(others),
    are_level(items, picks, others, other_picks)
  require is_next(items, picks, ties, next)
  claim is_next(others, other_picks, ties, next)

  // The halves depend only on the positions, so finishing an item doesn't move it.
  prove identical(whole_group(items), whole_group(others))
  prove every other in 0..items.size {
    wins_tie(items, picks, ties, next, other) == wins_tie(others, other_picks, ties, next, other)
  } by {
    level_ties_agree(items, picks, others, other_picks, whole_group(items), next, other)
  }

  level_gaps_are_equal(items, picks, others, other_picks)
  prove every index, item in items {
    weighted(item.importance, squared_gap(items, picks, index))
      == weighted(item.importance, squared_gap(others, other_picks, index))
  } by {
    equal_distances_weigh_the_same(
      item.importance,
      squared_gap(items, picks, index),
      squared_gap(others, other_picks, index),
    )
  }
}

proof fn level_due_picks_agree(
  items: [Item],
  picks: [Pick],
  others: [Item],
  other_picks: [Pick],
  ties: Ties,
  first: [Int],
  next: Size,
) {
  require are_acceptable(items),
    are_acceptable(others),
    are_level(items, picks, others, other_picks)
  require is_due(items, picks, ties, first, next)
  claim is_due(others, other_picks, ties, first, next)

  if are_done(first, items, picks) {
    level_next_picks_agree(items, picks, others, other_picks, ties, next)
  }
}

proof fn level_distances_agree(
  items: [Item],
  picks: [Pick],
  others: [Item],
  other_picks: [Pick],
  worst: F64,
) {
  require are_acceptable(items),
    are_acceptable(others),
    are_level(items, picks, others, other_picks)
  require is_worst_distance(items, picks, worst)
  claim is_worst_distance(others, other_picks, worst)

  level_gaps_are_equal(items, picks, others, other_picks)
  prove every index in 0..items.size {
    squared_gap(items, picks, index).sqrt() == squared_gap(others, other_picks, index).sqrt()
  }
}
