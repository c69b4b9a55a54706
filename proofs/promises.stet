// Why the promises follow from the rules.
part of coarse

proof fn hole_is_covered(items: [Item], picks: [Pick], index: Size, worst: F64) {
  require are_acceptable(items),
    is_left(items, picks, index),
    is_worst_distance(items, picks, worst)
  require picks.size > 0, picks[picks.size - 1].index < items.size
  claim any done, item in items {
    not is_left(items, picks, done) and is_within(items[index], item, worst)
  }

  spec gap = squared_gap(items, picks, index)
  spec last = picks[picks.size - 1].index
  gap_is_to_the_nearest(items, picks, index)
  prove gap.sqrt() <= worst and not is_left(items, picks, last)
  prove if gap == F64.infinity() {
    gap == squared_apart(items[index].position, items[last].position)
  }

  prove every item in items {
    if is_apart_by(items[index], item, gap) { is_within(items[index], item, worst) }
  } by {
    roots_keep_order(gap, gap)
  }
}

proof fn no_product_vanishes(importance: F64, squared: F64) {
  require 0.0 <= importance <= 1e130, squared >= 0.0
  claim (weighted(importance, squared).0 > 0.0) == (importance > 0.0 and squared > 0.0)

  if importance > 0.0 and squared > 0.0 {
    scale = 2.037035976334486e90
    prove squared >= 5e-324 and importance >= 5e-324
    roots_keep_order(5e-324, squared)
    prove squared.sqrt() >= 2e-162
    products_keep_order(2e-162, squared.sqrt(), scale, scale)
    products_keep_order(5e-324, importance, scale, scale)
    products_keep_order(5e-324 * scale, importance * scale, 2e-162 * scale, squared.sqrt() * scale)
  }
}

proof fn products_keep_order(a: F64, larger_a: F64, b: F64, larger_b: F64) {
  require 0.0 < a <= larger_a, 0.0 < b <= larger_b
  claim a * b <= larger_a * larger_b

  prove a * b <= a * larger_b
  prove a * larger_b <= larger_a * larger_b
}

proof fn worst_shrinks(items: [Item], picks: [Pick], earlier: F64, later: F64) {
  require are_acceptable(items), picks.size > 0
  require is_left(items, picks[..picks.size - 1], picks[picks.size - 1].index)
  require is_worst_distance(items, picks[..picks.size - 1], earlier),
    is_worst_distance(items, picks, later)
  claim later <= earlier

  spec before = picks[..picks.size - 1]
  spec last = picks[picks.size - 1].index
  prove 0.0 <= squared_gap(items, before, last).sqrt() <= earlier
  prove every index in 0..items.size {
    if is_left(items, picks, index) { squared_gap(items, picks, index).sqrt() <= earlier }
  } by {
    roots_keep_order(squared_gap(items, picks, index), squared_gap(items, before, index))
  }
}

// The rules allow only one order. Distances are left out, since no rule depends on earlier ones.
proof fn orders_agree(items: [Item], ties: Ties, first: [Int], a: [Pick], b: [Pick], count: Int) {
  require are_acceptable(items),
    is_coarse_to_fine(items, a, ties, first),
    is_coarse_to_fine(items, b, ties, first)
  require 0 <= count <= min(a.size, b.size)
  claim every at in 0..count {
    a[at].index == b[at].index and a[at].worst_distance == b[at].worst_distance
  }

  claim are_level(items, a[..count], items, b[..count])
  decreases count

  if count > 0 {
    spec at = count - 1
    orders_agree(items, ties, first, a, b, at)
    only_one_is_due(items, ties, first, a[..at], b[..at], a[at].index, b[at].index)

    // The same pick keeps the two level, so they report the same distance.
    level_distances_agree(items, a[..count], items, b[..count], a[at].worst_distance)
  }
}

proof fn only_one_is_due(
  items: [Item],
  ties: Ties,
  first: [Int],
  a: [Pick],
  b: [Pick],
  after_a: Size,
  after_b: Size,
) {
  require are_acceptable(items),
    are_level(items, a, items, b),
    is_due(items, a, ties, first, after_a),
    is_due(items, b, ties, first, after_b)
  claim after_a == after_b

  level_due_picks_agree(items, a, items, b, ties, first, after_a)
  only_one_is_favored(items, b, whole_group(items), after_a, after_b)
}

proof fn only_one_is_favored(items: [Item], picks: [Pick], group: [Size], a: Int, b: Int) {
  claim not (is_favored(items, picks, group, a, b) and is_favored(items, picks, group, b, a))
  decreases group.size

  if group.size >= 2 {
    only_one_is_favored(items, picks, lower_half(group), a, b)
    only_one_is_favored(items, picks, upper_half(group), a, b)
  }
}

// Two items that are both in a smaller group haven't parted before it.
proof fn favor_reaches_the_group(
  items: [Item],
  picks: [Pick],
  whole: [Size],
  turns: [Bool],
  a: Size,
  b: Size,
) {
  require is_group(whole, items)

  spec group = subgroup(whole, turns)
  claim is_group(group, items) and every index in group { is_among(index, whole) }
  claim if is_among(a, group) and is_among(b, group) and is_favored(items, picks, whole, a, b) {
    is_favored(items, picks, group, a, b)
  }

  decreases turns.size

  if turns.first() is some(is_upper) {
    spec half = if is_upper { upper_half(whole) } else { lower_half(whole) }
    favor_reaches_the_group(items, picks, half, turns[1..], a, b)
  }
}
