// What a right order is, in the spec's terms. None of this is compiled, and it shares no code with
// the tree or with Candidate.
part of coarse

pub spec fn are_acceptable(items: [Item]) -> Bool {
  every item in items {
    item.position.size == items[0].position.size
      and is_measurable(item.position)
      and 0.0 <= item.importance <= 1e130
  }
}

pub spec fn is_measurable(position: [F64]) -> Bool {
  every x in position { x == 0.0 or 1e-130 <= x.abs() <= 1e130 }
}

// The problem names the earliest bad item. Of its faults, the number of coordinates is reported
// before the position, and that before the importance.
pub spec fn is_earliest_item_problem(problem: Problem, items: [Item]) -> Bool {
  match problem {
    :mixed_dimensions(at) =>
      is_earliest_bad_item(items, at) and items[at].position.size != items[0].position.size
    :bad_position(at) => is_earliest_bad_item(items, at)
      and items[at].position.size == items[0].position.size
      and not is_measurable(items[at].position)
    :bad_importance(at) => is_earliest_bad_item(items, at)
      and items[at].position.size == items[0].position.size
      and is_measurable(items[at].position)
    else => false
  }
}

pub spec fn is_earliest_bad_item(items: [Item], at: Int) -> Bool {
  0 <= at < items.size and are_acceptable(items[..at]) and not are_acceptable(items[..at + 1])
}

pub spec fn are_indexes(listed: [Int], count: Int) -> Bool {
  every index in listed { 0 <= index < count }
}

// The items are checked before the indexes that are named to go first.
pub spec fn is_order_problem(problem: Problem, items: [Item], first: [Int]) -> Bool {
  if are_acceptable(items) {
    is_earliest_stray(problem, first, items.size)
  } else {
    is_earliest_item_problem(problem, items)
  }
}

pub spec fn is_earliest_stray(problem: Problem, first: [Int], count: Int) -> Bool {
  at = first.find_where(index => not (0 <= index < count)) else return false
  problem is :no_such_first_item(index) and index == first[at]
}

// Each pick is the one that should follow those before it, and has the true worst distance.
pub spec fn is_coarse_to_fine(items: [Item], picks: [Pick], ties: Ties, first: [Int]) -> Bool {
  every at, pick in picks {
    is_due(items, picks[..at], ties, first, pick.index)
      and is_worst_distance(items, picks[..at + 1], pick.worst_distance)
  }
}

// The picks never pass the limit, and only stop short of it when no item is left.
pub spec fn stops_on_time(items: [Item], picks: [Pick], limit: Size?) -> Bool {
  (if limit is some(most) { picks.size <= most })
    and (limit is some(most) and picks.size == most or is_complete(items, picks))
}

pub spec fn is_complete(items: [Item], picks: [Pick]) -> Bool {
  every index in 0..items.size { not is_left(items, picks, index) }
}

pub spec fn is_left(items: [Item], picks: [Pick], index: Int) -> Bool {
  0 <= index < items.size
    and not items[index].is_finished
    and every pick in picks { pick.index != index }
}

// The earliest listed of the named items that are left, or the best item if none of them is.
pub spec fn is_due(items: [Item], picks: [Pick], ties: Ties, first: [Int], index: Int) -> Bool {
  match first.find_where(named => is_left(items, picks, named)) {
    some(at) => index == first[at]
    none => is_next(items, picks, ties, index)
  }
}

pub spec fn is_next(items: [Item], picks: [Pick], ties: Ties, index: Int) -> Bool {
  is_left(items, picks, index) and every other in 0..items.size {
    if other != index and is_left(items, picks, other) {
      outranks(items, picks, ties, index, other)
    }
  }
}

pub spec fn outranks(items: [Item], picks: [Pick], ties: Ties, a: Int, b: Int) -> Bool {
  if not (0 <= a < items.size and 0 <= b < items.size) { return false }

  (gap_a, gap_b) = (squared_gap(items, picks, a), squared_gap(items, picks, b))
  (weight_a, weight_b) = (items[a].importance, items[b].importance)
  if weight_a == weight_b {
    return gap_a > gap_b or (gap_a == gap_b and wins_tie(items, picks, ties, a, b))
  }

  (score_a, score_b) = (weighted(weight_a, gap_a), weighted(weight_b, gap_b))
  score_a > score_b or (score_a == score_b and weight_a > weight_b)
}

// Importance times distance, first with each scaled up by 2^300, so that no product vanishes, and
// then unscaled, which doesn't overflow.
pub spec fn weighted(importance: F64, squared: F64) -> (F64, F64) {
  if importance == 0.0 { return (0.0, 0.0) }

  scale = 2.037035976334486e90
  ((importance * scale) * (squared.sqrt() * scale), importance * squared.sqrt())
}

// By position, and then by index.
pub spec fn is_lower(items: [Item], a: Int, b: Int) -> Bool {
  0 <= a < items.size
    and 0 <= b < items.size
    and (items[a].position < items[b].position
      or (items[a].position == items[b].position and a < b))
}

// Whether item a wins a tie with item b.
pub spec fn wins_tie(items: [Item], picks: [Pick], ties: Ties, a: Int, b: Int) -> Bool {
  match ties {
    :lowest => is_lower(items, a, b)
    :balanced => is_favored(items, picks, whole_group(items), a, b)
  }
}

// Goes down to the group in which the two items part. There, the half with fewer items done wins,
// or the lower half if they have equally many.
pub spec fn is_favored(items: [Item], picks: [Pick], group: [Size], a: Int, b: Int) -> Bool {
  opaque

  decreases group.size

  if group.size < 2 { return false }

  (lower, upper) = (lower_half(group), upper_half(group))
  (is_a_lower, is_b_lower) = (is_among(a, lower), is_among(b, lower))
  if is_a_lower and is_b_lower { return is_favored(items, picks, lower, a, b) }
  if not is_a_lower and not is_b_lower { return is_favored(items, picks, upper, a, b) }
  is_a_lower == (done_in(items, picks, lower) <= done_in(items, picks, upper))
}

pub spec fn is_among(index: Int, group: [Size]) -> Bool {
  any member in group { member == index }
}

pub spec fn done_in(items: [Item], picks: [Pick], group: [Size]) -> Int {
  group.count(index => not is_left(items, picks, index))
}

pub spec fn lower_half(group: [Size]) -> [Size] { group[..(group.size + 1) / 2] }

pub spec fn upper_half(group: [Size]) -> [Size] { group[(group.size + 1) / 2..] }

// Every index, listed by halves. Only the positions count.
pub spec fn whole_group(items: [Item]) -> [Size] {
  opaque

  by_halves(positions_of(items), every_index(items.size))
}

// `ranked` has every index once.
pub spec fn is_ranking(ranked: [Size], items: [Item]) -> Bool {
  ranked.size == items.size
    and (every index in ranked { index < items.size })
    and (every index in 0..items.size {
      any rank in 0..ranked.size { ranked[rank] == index }
    })
    and every later in 0..ranked.size {
      every earlier in 0..later { ranked[earlier] != ranked[later] }
    }
}

pub spec fn positions_of(items: [Item]) -> [List<F64>] { items.map(item => item.position) }

pub spec fn every_index(count: Int) -> [Size] {
  claim if 0 <= count <= 1 << 56 {
    result.size == count and every at, index in result { index == at }
  }

  if 0 < count <= 1 << 56 { every_index(count - 1) + [Size(count - 1)] } else { [] }
}

// Lists a group's lower half and then its upper half, each of them by halves in turn.
pub spec fn by_halves(points: [List<F64>], group: [Size]) -> [Size] {
  opaque

  decreases group.size

  if group.size < 2 { return group }

  line = lined_up(points, widest_axis_of(points, group), group)
  by_halves(points, lower_half(line)) + by_halves(points, upper_half(line))
}

pub spec fn lined_up(points: [List<F64>], axis: Int, group: [Size]) -> [Size] {
  claim result.size <= group.size
  decreases group.size

  at = group.find_where(a => every b in group { not precedes(points, axis, b, a) }) else return []
  [group[at]] + lined_up(points, axis, group.without(at))
}

// By the coordinate on this axis, then by whole position, and then by index.
pub spec fn precedes(points: [List<F64>], axis: Int, a: Size, b: Size) -> Bool {
  if not (a < points.size and b < points.size) { return false }

  (x, y) = (coordinate_of(points, a, axis), coordinate_of(points, b, axis))
  x < y or (x == y and (points[a] < points[b] or (points[a] == points[b] and a < b)))
}

// The first axis that no other is wider than.
pub spec fn widest_axis_of(points: [List<F64>], group: [Size]) -> Int {
  axes = range_list(0, points.first()?.size else 0)
  widths = axes.map(axis => highest(points, group, axis) - lowest(points, group, axis))
  widths.find_where(width => every other in widths { other <= width }) else 0
}

pub spec fn lowest(points: [List<F64>], group: [Size], axis: Int) -> F64 {
  last = group.last() else return F64.infinity()
  x = coordinate_of(points, last, axis)
  if group.size == 1 { x } else { min(lowest(points, group[..group.size - 1], axis), x) }
}

pub spec fn highest(points: [List<F64>], group: [Size], axis: Int) -> F64 {
  last = group.last() else return -F64.infinity()
  x = coordinate_of(points, last, axis)
  if group.size == 1 { x } else { max(highest(points, group[..group.size - 1], axis), x) }
}

// Items with no coordinates are all level.
pub spec fn coordinate_of(points: [List<F64>], index: Size, axis: Int) -> F64 {
  points.get(index)?.get(axis) else 0.0
}

pub spec fn is_worst_distance(items: [Item], picks: [Pick], distance: F64) -> Bool {
  if is_complete(items, picks) { return distance == 0.0 }

  (every index in 0..items.size {
    if is_left(items, picks, index) { squared_gap(items, picks, index).sqrt() <= distance }
  })
    and any index in 0..items.size {
      is_left(items, picks, index) and squared_gap(items, picks, index).sqrt() == distance
    }
}

// The squared distance from an item to the nearest one that's picked or finished.
pub spec fn squared_gap(items: [Item], picks: [Pick], index: Int) -> F64 {
  if not (0 <= index < items.size) { return 0.0 }
  last = picks.last() else return squared_to_finished(items, items[index].position)
  earlier = squared_gap(items, picks[..picks.size - 1], index)
  if last.index >= items.size { return earlier }
  squared = squared_apart(items[index].position, items[last.index].position)
  if squared < earlier { squared } else { earlier }
}

pub spec fn squared_to_finished(items: [Item], point: [F64]) -> F64 {
  last = items.last() else return F64.infinity()
  earlier = squared_to_finished(items[..items.size - 1], point)
  squared = squared_apart(point, last.position)
  if last.is_finished and squared < earlier { squared } else { earlier }
}

// The items that a call of `order_by_key` is about.
pub spec fn keyed_items(keys: [F64], finished: [Int], importance: [F64]?) -> [Item] {
  range_list(0, keys.size).map(index => Item {
    position: [keys[index]],
    importance: if importance is some(weights) and index < weights.size {
      weights[index]
    } else {
      1.0
    },
    is_finished: finished.has(index),
  })
}

pub spec fn index_keys(count: Size) -> [F64] { range_list(0, count).map(index => F64(index)) }

pub spec fn lists_fit(count: Int, finished: [Int], importance: [F64]?) -> Bool {
  are_indexes(finished, count) and if importance is some(weights) { weights.size == count }
}

// The finished indexes are checked before the number of importances, and that before the rest.
pub spec fn is_keyed_problem(
  problem: Problem,
  items: [Item],
  finished: [Int],
  importance: [F64]?,
  first: [Int],
) -> Bool {
  if lists_fit(items.size, finished, importance) {
    is_order_problem(problem, items, first)
  } else {
    is_earliest_misfit(problem, items.size, finished)
  }
}

pub spec fn is_earliest_misfit(problem: Problem, count: Int, finished: [Int]) -> Bool {
  match finished.find_where(index => not (0 <= index < count)) {
    some(at) => problem is :no_such_item(index) and index == finished[at]
    none => problem is :wrong_importance_count
  }
}

// The round has the `size` picks from `start` on, or as many as there are.
pub spec fn is_round(round: Round, picks: [Pick], start: Int, size: Int) -> Bool {
  end = min(start + size, picks.size)
  0 <= start < end
    and round.indexes == picks[start..end].map(pick => pick.index)
    and identical(round.worst_distance, picks[end - 1].worst_distance)
}
