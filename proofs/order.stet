// Why `order` follows the rules: its tree always holds just the items that are left, and none of
// them has too small a distance, so one that leads with its true distance really does lead.
part of coarse

spec fn is_by_position(ranked: [Size], items: [Item]) -> Bool {
  every later in 0..ranked.size {
    every earlier in 0..later { is_lower(items, ranked[earlier], ranked[later]) }
  }
}

spec fn stands_for_item(entry: Entry, items: [Item], ranked: [Size]) -> Bool {
  Candidate { index, rank, importance, .. } = entry.candidate
  rank < ranked.size
    and ranked[rank] == index
    and index < items.size
    and entry.is_valid()
    and identical(entry.position, items[index].position)
    and identical(importance, items[index].importance)
}

spec fn has_index(entries: [Entry], index: Int) -> Bool {
  any entry in entries { entry.candidate.index == index }
}

spec fn are_distinct(entries: [Entry]) -> Bool {
  every later in 0..entries.size {
    every earlier in 0..later {
      entries[earlier].candidate.index != entries[later].candidate.index
    }
  }
}

// The entries are the finished items, or else the unfinished ones.
spec fn are_entries_of(
  entries: [Entry],
  items: [Item],
  ranked: [Size],
  are_finished: Bool,
) -> Bool {
  are_distinct(entries)
    and (every entry in entries {
      stands_for_item(entry, items, ranked)
        and items[entry.candidate.index].is_finished == are_finished
    })
    and every index, item in items {
      if item.is_finished == are_finished { has_index(entries, index) }
    }
}

// The entries are the items that are left after these picks. A distance may leave out a partial
// pick that didn't reach it.
spec fn tracks(
  entries: [Entry],
  items: [Item],
  ranked: [Size],
  picks: [Pick],
  partials: [Partial],
) -> Bool {
  are_distinct(entries)
    and (every entry in entries {
      stands_for_item(entry, items, ranked)
        and is_left(items, picks, entry.candidate.index)
        and is_estimate(entry.candidate, items, picks, partials)
    })
    and every index in 0..items.size {
      if is_left(items, picks, index) { has_index(entries, index) }
    }
}

// These entries could stand in for the tree's.
spec fn Picker.tracks(self, entries: [Entry], items: [Item], picks: [Pick]) -> Bool {
  tracks(entries, items, @ranked, picks, @waiting.partials())
}

spec fn Picker.left(self) -> Int { @waiting.entries().size }

spec fn Picker.keeps_track(self, items: [Item], picks: [Pick]) -> Bool {
  are_acceptable(items)
    and is_ranking(@ranked, items)
    and @left() <= items.size
    and (every item in items { @waiting.is_in_space(item.position) })
    and @tracks(@waiting.entries(), items, picks)
    and are_picks(@waiting.partials(), items, picks)
    and are_at_picks(@waiting.landmarks, items, picks)
}

spec fn Picker.follows(self, items: [Item], picks: [Pick]) -> Bool {
  @keeps_track(items, picks)
    and is_worst_covered(@farthest, items, picks)
    and @can_settle(items, picks)
}

spec fn Picker.ties(self) -> Ties {
  if @balance is none { :lowest } else { :balanced }
}

// The ranks, and the tally if there is one, are what its kind of ties needs.
spec fn Picker.can_settle(self, items: [Item], picks: [Pick]) -> Bool {
  balance = @balance else return is_by_position(@ranked, items)
  identical(@ranked, whole_group(items)) and balance.follows(items, @ranked, picks)
}

spec fn Picker.is_waiting(self, chosen: Candidate, address: Address) -> Bool {
  tree.has_candidate(@waiting.entries(), chosen) and address.rank == chosen.rank
}

spec fn is_estimate(
  candidate: Candidate,
  items: [Item],
  picks: [Pick],
  partials: [Partial],
) -> Bool {
  gap = squared_gap(items, picks, candidate.index)
  0.0 <= gap <= candidate.squared
    and (gap == candidate.squared or any partial in partials {
      partial.reach <= gap and squared_to(partial, items, candidate.index) == gap
    })
}

spec fn squared_to(partial: Partial, items: [Item], index: Size) -> F64 {
  if index < items.size { squared_apart(items[index].position, partial.position) } else { 0.0 }
}

spec fn has_true_distance(candidate: Candidate, items: [Item], picks: [Pick]) -> Bool {
  candidate.squared == squared_gap(items, picks, candidate.index)
}

spec fn count_stale_entries(entries: [Entry], items: [Item], picks: [Pick]) -> Int {
  entries.count(entry => not has_true_distance(entry.candidate, items, picks))
}

// These picks and then this item, before its worst distance is known. No rule depends on that.
spec fn with_pick(picks: [Pick], index: Size) -> [Pick] {
  picks + [Pick { index, worst_distance: 0.0 }]
}

// The picks are the earlier ones, and then this item with its true worst distance.
spec fn is_one_more(picks: [Pick], earlier: [Pick], items: [Item], index: Size) -> Bool {
  last = picks.last() else return false
  identical(picks, earlier + [last])
    and last.index == index
    and is_worst_distance(items, picks, last.worst_distance)
}

spec fn are_picks(partials: [Partial], items: [Item], picks: [Pick]) -> Bool {
  every partial in partials {
    partial.index < items.size
      and identical(partial.position, items[partial.index].position)
      and is_picked(picks, partial.index)
  }
}

spec fn are_at_picks(points: [List<F64>], items: [Item], picks: [Pick]) -> Bool {
  every point in points {
    any pick in picks {
      pick.index < items.size and identical(point, items[pick.index].position)
    }
  }
}

spec fn is_picked(picks: [Pick], index: Size) -> Bool {
  any pick in picks { pick.index == index }
}

spec fn is_worst_covered(farthest: Candidate?, items: [Item], picks: [Pick]) -> Bool {
  worst = farthest else return is_complete(items, picks)
  is_left(items, picks, worst.index)
    and has_true_distance(worst, items, picks)
    and every index in 0..items.size {
      if is_left(items, picks, index) { 0.0 <= squared_gap(items, picks, index) <= worst.squared }
    }
}

proof fn order_is_ignored(
  shuffled: [Entry],
  entries: [Entry],
  items: [Item],
  ranked: [Size],
  are_finished: Bool,
) {
  require is_permutation(shuffled, entries), are_entries_of(entries, items, ranked, are_finished)
  claim are_entries_of(shuffled, items, ranked, are_finished)
}

proof fn nearest_is_the_gap(
  finished: [Entry],
  items: [Item],
  ranked: [Size],
  index: Size,
  squared: F64,
) {
  require are_acceptable(items), are_entries_of(finished, items, ranked, true), index < items.size
  require tree.is_nearest(squared, finished, items[index].position, F64.infinity())
  claim squared == squared_gap(items, [], index)

  finished_gap_is_least(items, items[index].position)
}

proof fn equal_distances_weigh_the_same(importance: F64, a: F64, b: F64) {
  require 0.0 <= importance <= 1e130, 0.0 <= a, a == b
  claim weighted(importance, a) == weighted(importance, b)
  claim weighted(importance, a).0 >= 0.0 and weighted(importance, a).1 >= 0.0

  prove 0.0 <= a.sqrt() == b.sqrt()

  if importance > 0.0 {
    scale = 2.037035976334486e90
    prove 0.0 < importance * scale <= 1e130 * scale
    prove 0.0 <= a.sqrt() * scale == b.sqrt() * scale
  }
}

proof fn best_is_next(picker: Picker, items: [Item], picks: [Pick], best: Candidate) {
  spec entries = picker.waiting.entries()

  require picker.keeps_track(items, picks), is_by_position(picker.ranked, items)
  require tree.is_best(best, entries), has_true_distance(best, items, picks)

  claim is_next(items, picks, :lowest, best.index)

  equal_distances_weigh_the_same(
    best.importance,
    best.squared,
    squared_gap(items, picks, best.index),
  )
  prove every entry in entries {
    if entry.candidate.index != best.index {
      outranks(items, picks, :lowest, best.index, entry.candidate.index)
    }
  } by {
    spec exact = Candidate {
      ..entry.candidate,
      squared: squared_gap(items, picks, entry.candidate.index),
    }

    candidate.order_is_consistent(exact, entry.candidate, best)
    equal_distances_weigh_the_same(exact.importance, exact.squared, exact.squared)
  }
}

// The pick has joined the partial ones, unless no item's gap is beyond its reach.
spec fn is_recorded(
  after: [Partial],
  before: [Partial],
  items: [Item],
  picks: [Pick],
  index: Size,
  reach: F64,
) -> Bool {
  index < items.size
    and (is_permutation(after, before + [Partial { index, position: items[index].position, reach }])
      or (identical(after, before) and every other in 0..items.size {
        if is_left(items, picks, other) { squared_gap(items, picks, other) <= reach }
      }))
}

// `others` has the entries once the chosen one is taken out, and before they're covered.
proof fn picking_keeps_track(
  before: Picker,
  others: [Entry],
  after: Picker,
  items: [Item],
  picks: [Pick],
  chosen: Candidate,
  reach: F64,
) {
  spec (entries, covered) = (before.waiting.entries(), after.waiting.entries())
  spec (partials, recorded) = (before.waiting.partials(), after.waiting.partials())

  require before.keeps_track(items, picks), identical(after.ranked, before.ranked)
  require tree.has_candidate(entries, chosen), chosen.index < items.size, reach >= 0.0
  require is_recorded(recorded, partials, items, picks, chosen.index, reach)
  require tree.is_removed(others, entries, chosen.rank)
  require tree.is_covered(covered, others, items[chosen.index].position, reach)

  claim after.tracks(covered, items, with_pick(picks, chosen.index))
  claim are_picks(recorded, items, with_pick(picks, chosen.index))

  prove every at in 0..entries.size {
    if entries[at].candidate.rank == chosen.rank and identical(others, entries.without(at)) {
      after.tracks(covered, items, with_pick(picks, chosen.index))
    }
  } by {
    covering_keeps_track(others, partials, after, items, picks, chosen.index, reach)
  }
}

proof fn covering_keeps_track(
  others: [Entry],
  partials: [Partial],
  after: Picker,
  items: [Item],
  picks: [Pick],
  picked: Size,
  reach: F64,
) {
  spec covered = after.waiting.entries()

  require picked < items.size, is_point(items[picked].position), reach >= 0.0
  require is_recorded(after.waiting.partials(), partials, items, picks, picked, reach)
  require tree.is_covered(covered, others, items[picked].position, reach), are_distinct(others)
  require every entry in others {
    stands_for_item(entry, items, after.ranked)
      and entry.candidate.index != picked
      and is_left(items, picks, entry.candidate.index)
      and is_estimate(entry.candidate, items, picks, partials)
  }

  require every index in 0..items.size {
    if is_left(items, picks, index) and index != picked { has_index(others, index) }
  }

  claim after.tracks(covered, items, with_pick(picks, picked))
}

proof fn search_gives_the_gap(
  partials: [Partial],
  items: [Item],
  picks: [Pick],
  leader: Candidate,
  nearest: Neighbor,
) {
  require are_acceptable(items), are_picks(partials, items, picks), leader.index < items.size
  require is_estimate(leader, items, picks, partials)

  spec point = items[leader.index].position

  require tree.improves_on(nearest, Neighbor { squared: leader.squared }, partials, point)

  claim nearest.squared == squared_gap(items, picks, leader.index)
  claim (nearest.index is none) == has_true_distance(leader, items, picks)
  claim if nearest.index is some(index) {
    index < items.size
      and is_picked(picks, index)
      and squared_apart(point, items[index].position) == nearest.squared
  }

  gap_is_least(items, picks, leader.index)
}

proof fn correcting_keeps_track(
  picker: Picker,
  after: [Entry],
  items: [Item],
  picks: [Pick],
  leader: Candidate,
  missed: Size,
) {
  spec before = picker.waiting.entries()

  require are_acceptable(items), picker.tracks(before, items, picks)
  require tree.has_candidate(before, leader), not has_true_distance(leader, items, picks)
  require leader.index < items.size, missed < items.size, is_picked(picks, missed)

  spec point = items[missed].position

  require squared_apart(items[leader.index].position, point)
    == squared_gap(items, picks, leader.index)
  require tree.is_lowered(after, before, point),
    tree.is_corrected(after, before, leader.rank, point)

  claim picker.tracks(after, items, picks)
  claim count_stale_entries(after, items, picks) < count_stale_entries(before, items, picks)
  claim every entry in after {
    if entry.candidate.rank == leader.rank { has_true_distance(entry.candidate, items, picks) }
  }

  lowering_keeps_track(picker, after, items, picks, missed)
}

proof fn lowering_keeps_track(
  picker: Picker,
  after: [Entry],
  items: [Item],
  picks: [Pick],
  index: Size,
) {
  spec before = picker.waiting.entries()

  require are_acceptable(items), picker.tracks(before, items, picks)
  require index < items.size, is_picked(picks, index)
  require tree.is_lowered(after, before, items[index].position)

  claim picker.tracks(after, items, picks)
  claim every at in 0..after.size {
    if has_true_distance(before[at].candidate, items, picks) {
      has_true_distance(after[at].candidate, items, picks)
    }
  }

  claim count_stale_entries(after, items, picks) <= count_stale_entries(before, items, picks)

  prove every at in 0..after.size {
    is_estimate(after[at].candidate, items, picks, picker.waiting.partials())
      and if has_true_distance(before[at].candidate, items, picks) {
        has_true_distance(after[at].candidate, items, picks)
      }
  } by {
    gap_is_least(items, picks, before[at].candidate.index)
  }
}

proof fn farthest_is_worst(picker: Picker, items: [Item], picks: [Pick]) {
  spec (entries, farthest) = (picker.waiting.entries(), picker.farthest)

  require picker.keeps_track(items, picks)
  require tree.is_leader(farthest, :farthest, entries, picker.waiting.landmarks)
  require if farthest is some(worst) { has_true_distance(worst, items, picks) }

  claim is_worst_covered(farthest, items, picks)

  if farthest is some(worst) {
    prove every entry in entries {
      squared_gap(items, picks, entry.candidate.index) <= worst.squared
    } by {
      gap_is_least(items, picks, entry.candidate.index)
    }
  }
}

// No rule depends on the distance that a pick reported.
proof fn distance_is_ignored(picker: Picker, items: [Item], picks: [Pick], pick: Pick) {
  require items.size <= Size.max_items(), picker.follows(items, with_pick(picks, pick.index))
  claim picker.follows(items, picks + [pick])

  prove every index in 0..items.size {
    identical(
      squared_gap(items, with_pick(picks, pick.index), index),
      squared_gap(items, picks + [pick], index),
    )
  }
}

proof fn worst_distance_is_true(farthest: Candidate?, items: [Item], picks: [Pick]) {
  require is_worst_covered(farthest, items, picks)
  claim is_worst_distance(items, picks, (farthest?.squared else 0.0).sqrt())

  if farthest is some(worst) {
    roots_keep_order(squared_gap(items, picks, worst.index), worst.squared)
  }
}

proof fn roots_keep_order(a: F64, b: F64) {
  require 0.0 <= a <= b
  claim 0.0 <= a.sqrt() <= b.sqrt()
  claim if a == b { a.sqrt() == b.sqrt() }
}

proof fn positions_compare(a: [F64], b: [F64]) {
  require is_point(a), is_point(b), a.size == b.size
  claim a < b or a == b or b < a
  claim not (a < b and b < a) and not (a < b and a == b) and not (b < a and a == b)
}
