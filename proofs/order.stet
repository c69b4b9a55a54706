// Why `order` follows the rules: its tree always holds just the items that are left, and none of
// them has too small a distance, so one that leads with its true distance really does lead.
part of coarse

// `ranked` has every index, in the order that settles ties.
spec fn is_ranking(ranked: [Size], items: [Item]) -> Bool {
  ranked.size == items.size
    and (every index in ranked { index < items.size })
    and (every index in 0..items.size {
      any rank in 0..ranked.size { ranked[rank] == index }
    })
    and every later in 0..ranked.size {
      every earlier in 0..later {
        ranked[earlier] != ranked[later] and is_lower(items, ranked[earlier], ranked[later])
      }
    }
}

spec fn stands_for_item(entry: Entry, items: [Item], ranked: [Size]) -> Bool {
  Candidate { index, rank, importance, .. } = entry.candidate
  rank < ranked.size
    and ranked[rank] == index
    and index < items.size
    and entry.is_valid()
    and identical(entry.position, items[index].position)
    and identical(importance, items[index].importance)
}

spec fn has_index(entries: [Entry], index: Int) -> Bool {
  any entry in entries { entry.candidate.index == index }
}

spec fn are_distinct(entries: [Entry]) -> Bool {
  every later in 0..entries.size {
    every earlier in 0..later {
      entries[earlier].candidate.index != entries[later].candidate.index
    }
  }
}

// The entries are the finished items, or else the unfinished ones.
spec fn lists(entries: [Entry], items: [Item], ranked: [Size], are_finished: Bool) -> Bool {
  are_distinct(entries)
    and (every entry in entries {
      stands_for_item(entry, items, ranked)
        and items[entry.candidate.index].is_finished == are_finished
    })
    and every index, item in items {
      if item.is_finished == are_finished { has_index(entries, index) }
    }
}

// The entries are the items that are left after these picks. A distance may leave out some picks,
// but only if the true one is `trusted` or more.
spec fn tracks(
  entries: [Entry],
  items: [Item],
  ranked: [Size],
  picks: [Pick],
  trusted: F64,
) -> Bool {
  are_distinct(entries)
    and (every entry in entries {
      stands_for_item(entry, items, ranked)
        and is_left(items, picks, entry.candidate.index)
        and is_estimate(entry.candidate, items, picks, trusted)
    })
    and every index in 0..items.size {
      if is_left(items, picks, index) { has_index(entries, index) }
    }
}

spec fn Picker.left(self) -> Int { @waiting.entries().size }

spec fn Picker.keeps_track(self, items: [Item], picks: [Pick]) -> Bool {
  are_acceptable(items)
    and is_ranking(@ranked, items)
    and @trusted >= 0.0
    and (every item in items { @waiting.is_in_space(item.position) })
    and tracks(@waiting.entries(), items, @ranked, picks, @trusted)
    and are_picks(@waiting.taken(), items, picks)
}

spec fn Picker.follows(self, items: [Item], picks: [Pick]) -> Bool {
  @keeps_track(items, picks) and is_worst_covered(@farthest, items, picks)
}

spec fn is_estimate(candidate: Candidate, items: [Item], picks: [Pick], trusted: F64) -> Bool {
  gap = squared_gap(items, picks, candidate.index)
  0.0 <= gap <= candidate.squared <= squared_gap(items, [], candidate.index)
    and (gap == candidate.squared or gap >= trusted)
}

spec fn is_true(candidate: Candidate, items: [Item], picks: [Pick]) -> Bool {
  candidate.squared == squared_gap(items, picks, candidate.index)
}

// The entries are at the positions of the picks.
spec fn are_picks(taken: [Entry], items: [Item], picks: [Pick]) -> Bool {
  (every entry in taken {
    any pick in picks { is_at(entry, items, pick.index) }
  })
    and every pick in picks {
      any entry in taken { is_at(entry, items, pick.index) }
    }
}

spec fn is_at(entry: Entry, items: [Item], index: Size) -> Bool {
  index < items.size and identical(entry.position, items[index].position)
}

spec fn is_worst_covered(farthest: Candidate?, items: [Item], picks: [Pick]) -> Bool {
  worst = farthest else return is_complete(items, picks)
  is_left(items, picks, worst.index)
    and is_true(worst, items, picks)
    and every index in 0..items.size {
      if is_left(items, picks, index) { 0.0 <= squared_gap(items, picks, index) <= worst.squared }
    }
}

proof fn order_is_ignored(
  shuffled: [Entry],
  entries: [Entry],
  items: [Item],
  ranked: [Size],
  are_finished: Bool,
) {
  require is_permutation(shuffled, entries), lists(entries, items, ranked, are_finished)
  claim lists(shuffled, items, ranked, are_finished)
}

proof fn finished_gap_is_least(items: [Item], point: [F64]) {
  require is_point(point), every item in items { is_point(item.position) }

  spec least = squared_to_finished(items, point)
  claim least >= 0.0
  claim every item in items {
    if item.is_finished { least <= squared_apart(point, item.position) }
  }

  claim least == F64.infinity() or any item in items {
    item.is_finished and least == squared_apart(point, item.position)
  }

  if items.size > 0 { finished_gap_is_least(items[..items.size - 1], point) }
}

proof fn nearest_is_the_gap(
  finished: [Entry],
  items: [Item],
  ranked: [Size],
  index: Size,
  squared: F64,
) {
  require are_acceptable(items), lists(finished, items, ranked, true), index < items.size
  require tree.is_nearest(squared, finished, items[index].position, F64.infinity())
  claim squared == squared_gap(items, [], index)

  finished_gap_is_least(items, items[index].position)
}

proof fn equal_distances_weigh_the_same(importance: F64, a: F64, b: F64) {
  require 0.0 <= importance <= 1e130, 0.0 <= a, a == b
  claim weighted(importance, a) == weighted(importance, b)
  claim weighted(importance, a).0 >= 0.0 and weighted(importance, a).1 >= 0.0

  prove 0.0 <= a.sqrt() == b.sqrt()

  if importance > 0.0 {
    scale = 2.037035976334486e90
    prove 0.0 < importance * scale <= 1e130 * scale
    prove 0.0 <= a.sqrt() * scale == b.sqrt() * scale
  }
}

proof fn roots_keep_order(a: F64, b: F64) {
  require 0.0 <= a <= b
  claim 0.0 <= a.sqrt() <= b.sqrt()
  claim if a == b { a.sqrt() == b.sqrt() }
}

proof fn positions_compare(a: [F64], b: [F64]) {
  require is_point(a), is_point(b), a.size == b.size
  claim a < b or a == b or b < a
  claim not (a < b and b < a) and not (a < b and a == b) and not (b < a and a == b)
}
