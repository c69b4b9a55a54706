// Why `order` follows the rules: its tree always holds just the items that are left, each with its
// true distance.
part of coarse

// `ranked` has every index, in the order that settles ties.
spec fn is_ranking(ranked: [Size], items: [Item]) -> Bool {
  ranked.size == items.size
    and (every index in ranked { index < items.size })
    and (every index in 0..items.size {
      any rank in 0..ranked.size { ranked[rank] == index }
    })
    and every later in 0..ranked.size {
      every earlier in 0..later {
        ranked[earlier] != ranked[later] and is_lower(items, ranked[earlier], ranked[later])
      }
    }
}

spec fn stands_for_item(entry: Entry, items: [Item], ranked: [Size]) -> Bool {
  Candidate { index, rank, importance, .. } = entry.candidate
  rank < ranked.size
    and ranked[rank] == index
    and index < items.size
    and entry.is_valid()
    and identical(entry.position, items[index].position)
    and identical(importance, items[index].importance)
}

spec fn has_index(entries: [Entry], index: Int) -> Bool {
  any entry in entries { entry.candidate.index == index }
}

spec fn are_distinct(entries: [Entry]) -> Bool {
  every later in 0..entries.size {
    every earlier in 0..later {
      entries[earlier].candidate.index != entries[later].candidate.index
    }
  }
}

// The entries are the finished items, or else the unfinished ones.
spec fn lists(entries: [Entry], items: [Item], ranked: [Size], are_finished: Bool) -> Bool {
  are_distinct(entries)
    and (every entry in entries {
      stands_for_item(entry, items, ranked)
        and items[entry.candidate.index].is_finished == are_finished
    })
    and every index, item in items {
      if item.is_finished == are_finished { has_index(entries, index) }
    }
}

// The entries are the items that are left after these picks, with their distances.
spec fn tracks(entries: [Entry], items: [Item], ranked: [Size], picks: [Pick]) -> Bool {
  are_distinct(entries)
    and (every entry in entries {
      stands_for_item(entry, items, ranked)
        and is_left(items, picks, entry.candidate.index)
        and entry.candidate.squared == squared_gap(items, picks, entry.candidate.index)
    })
    and every index in 0..items.size {
      if is_left(items, picks, index) { has_index(entries, index) }
    }
}

proof fn order_is_ignored(
  shuffled: [Entry],
  entries: [Entry],
  items: [Item],
  ranked: [Size],
  are_finished: Bool,
) {
  require is_permutation(shuffled, entries), lists(entries, items, ranked, are_finished)
  claim lists(shuffled, items, ranked, are_finished)
}

proof fn finished_gap_is_least(items: [Item], point: [F64]) {
  require is_point(point), every item in items { is_point(item.position) }

  spec least = squared_to_finished(items, point)
  claim least >= 0.0
  claim every item in items {
    if item.is_finished { least <= squared_apart(point, item.position) }
  }

  claim least == F64.infinity() or any item in items {
    item.is_finished and least == squared_apart(point, item.position)
  }

  if items.size > 0 { finished_gap_is_least(items[..items.size - 1], point) }
}

proof fn nearest_is_the_gap(
  finished: [Entry],
  items: [Item],
  ranked: [Size],
  index: Size,
  squared: F64,
) {
  require are_acceptable(items), lists(finished, items, ranked, true), index < items.size
  require tree.is_nearest(squared, finished, items[index].position, F64.infinity())
  claim squared == squared_gap(items, [], index)

  finished_gap_is_least(items, items[index].position)
}

proof fn equal_distances_weigh_the_same(importance: F64, a: F64, b: F64) {
  require 0.0 <= importance <= 1e130, 0.0 <= a, a == b
  claim weighted(importance, a) == weighted(importance, b)
  claim weighted(importance, a).0 >= 0.0 and weighted(importance, a).1 >= 0.0

  prove 0.0 <= a.sqrt() == b.sqrt()

  if importance > 0.0 {
    scale = 2.037035976334486e90
    prove 0.0 < importance * scale <= 1e130 * scale
    prove 0.0 <= a.sqrt() * scale == b.sqrt() * scale
  }
}

proof fn best_is_next(
  entries: [Entry],
  items: [Item],
  ranked: [Size],
  picks: [Pick],
  best: Candidate,
) {
  require is_ranking(ranked, items),
    tracks(entries, items, ranked, picks),
    tree.is_best(best, entries)
  claim is_next(items, picks, best.index)

  equal_distances_weigh_the_same(
    best.importance,
    best.squared,
    squared_gap(items, picks, best.index),
  )
  prove every entry in entries {
    if entry.candidate.index != best.index {
      outranks(items, picks, best.index, entry.candidate.index)
    }
  } by {
    equal_distances_weigh_the_same(
      entry.candidate.importance,
      entry.candidate.squared,
      squared_gap(items, picks, entry.candidate.index),
    )
  }
}

proof fn picking_keeps_track(
  before: [Entry],
  others: [Entry],
  after: [Entry],
  items: [Item],
  ranked: [Size],
  picks: [Pick],
  best: Candidate,
  pick: Pick,
) {
  require tracks(before, items, ranked, picks), tree.is_best(best, before)
  require pick.index == best.index, best.index < items.size
  require tree.is_removed(others, before, best.rank)
  require tree.is_covered(after, others, items[best.index].position)
  claim tracks(after, items, ranked, picks + [pick])

  prove every at in 0..before.size {
    if before[at].candidate.rank == best.rank and identical(others, before.without(at)) {
      tracks(after, items, ranked, picks + [pick])
    }
  } by {
    covering_keeps_track(others, after, items, ranked, picks, pick)
  }
}

proof fn covering_keeps_track(
  others: [Entry],
  after: [Entry],
  items: [Item],
  ranked: [Size],
  picks: [Pick],
  pick: Pick,
) {
  require pick.index < items.size, is_point(items[pick.index].position)
  require tree.is_covered(after, others, items[pick.index].position), are_distinct(others)
  require every entry in others {
    stands_for_item(entry, items, ranked)
      and entry.candidate.index != pick.index
      and is_left(items, picks, entry.candidate.index)
      and entry.candidate.squared == squared_gap(items, picks, entry.candidate.index)
  }

  require every index in 0..items.size {
    if is_left(items, picks, index) and index != pick.index { has_index(others, index) }
  }

  claim tracks(after, items, ranked, picks + [pick])
}

proof fn roots_keep_order(a: F64, b: F64) {
  require 0.0 <= a <= b
  claim 0.0 <= a.sqrt() <= b.sqrt()
  claim if a == b { a.sqrt() == b.sqrt() }
}

proof fn worst_is_true(entries: [Entry], items: [Item], ranked: [Size], picks: [Pick], worst: F64) {
  require tracks(entries, items, ranked, picks), tree.is_worst(worst, entries)
  claim is_worst_distance(items, picks, worst.sqrt())

  prove every entry in entries {
    gap = squared_gap(items, picks, entry.candidate.index)
    gap.sqrt() <= worst.sqrt()
      and if entry.candidate.squared == worst { gap.sqrt() == worst.sqrt() }
  }
}

proof fn positions_compare(a: [F64], b: [F64]) {
  require is_point(a), is_point(b), a.size == b.size
  claim a < b or a == b or b < a
  claim not (a < b and b < a) and not (a < b and a == b) and not (b < a and a == b)
}
