// Why a balanced pick follows the rules: every item that ties with the leader is marked, so the one
// that beats all the marked items beats all the tied ones.
part of coarse

spec fn Balance.follows(self, items: [Item], ranked: [Size], picks: [Pick]) -> Bool {
  @has_addresses()
    and shows_done(@tally.states(), items, ranked, picks)
    and if @marked_for is some(best) { are_marked(@tally.states(), best, items, ranked, picks) }
}

spec fn Balance.has_addresses(self) -> Bool {
  @addresses.size == @tally.states().size
    and every rank, address in @addresses { address.rank == rank }
}

spec fn Picker.has_marked_a_true_leader(self, items: [Item], picks: [Pick]) -> Bool {
  @waiting.leader(:best) is some(leader)
    and has_true_distance(leader, items, picks)
    and @balance?.marked_for is some(marked)
    and marked.ties_with(leader)
}

spec fn shows_done(states: [State], items: [Item], ranked: [Size], picks: [Pick]) -> Bool {
  states.size == ranked.size and every rank, index in ranked {
    (states[rank] is :done) == (not is_left(items, picks, index))
  }
}

// Every item that's left, as important as `best` and at least as far away, is marked.
spec fn are_marked(
  states: [State],
  best: Candidate,
  items: [Item],
  ranked: [Size],
  picks: [Pick],
) -> Bool {
  states.size == ranked.size and every rank, index in ranked {
    if is_left(items, picks, index)
        and items[index].importance == best.importance
        and squared_gap(items, picks, index) >= best.squared {
      states[rank] is :tied
    }
  }
}

spec fn is_marking(after: [State], before: [State], ranks: [Size]) -> Bool {
  after.size == before.size and every rank, state in after {
    state == if is_among(rank, ranks) { State.tied } else { before[rank] }
  }
}

proof fn marking_finds_the_tied(
  picker: Picker,
  marked: [State],
  items: [Item],
  picks: [Pick],
  best: Candidate,
) {
  spec (entries, ranked) = (picker.waiting.entries(), picker.ranked)
  spec ranks = tree.tied_ranks(entries, best)

  require items.size <= Size.max_items(), picker.keeps_track(items, picks)
  require picker.can_settle(items, picks), tree.is_best(best, entries)
  require picker.balance is some(balance) and is_marking(marked, balance.tally.states(), ranks)

  claim shows_done(marked, items, ranked, picks)
  claim are_marked(marked, best, items, ranked, picks)

  prove every rank in ranks { rank < ranked.size and is_left(items, picks, ranked[rank]) }
}

proof fn winner_is_next(
  picker: Picker,
  states: [State],
  items: [Item],
  picks: [Pick],
  best: Candidate,
  winner: Candidate,
) {
  spec (entries, ranked) = (picker.waiting.entries(), picker.ranked)

  require items.size <= Size.max_items(), picker.keeps_track(items, picks)
  require identical(ranked, whole_group(items))
  require tree.is_best(best, entries), tree.has_candidate(entries, winner)
  require winner.ties_with(best), has_true_distance(winner, items, picks)
  require shows_done(states, items, ranked, picks), are_marked(states, best, items, ranked, picks)
  require tally.is_winner(states, winner.rank)

  claim is_next(items, picks, :balanced, winner.index)

  equal_distances_weigh_the_same(
    winner.importance,
    winner.squared,
    squared_gap(items, picks, winner.index),
  )
  prove every entry in entries {
    if entry.candidate.index != winner.index {
      outranks(items, picks, :balanced, winner.index, entry.candidate.index)
    }
  } by {
    spec exact = Candidate {
      ..entry.candidate,
      squared: squared_gap(items, picks, entry.candidate.index),
    }

    if exact.ties_with(best) {
      beating_is_being_favored(states, items, ranked, picks, winner.rank, exact.rank)
    } else {
      candidate.order_is_consistent(exact, entry.candidate, best)
      prove winner.goes_before(exact) by {
        if not winner.goes_before(exact) { candidate.ties_stay_together(best, exact, winner) }
      }

      equal_distances_weigh_the_same(exact.importance, exact.squared, exact.squared)
    }
  }
}

proof fn beating_is_being_favored(
  states: [State],
  items: [Item],
  group: [Size],
  picks: [Pick],
  a: Int,
  b: Int,
) {
  require is_group(group, items), shows_done(states, items, group, picks)
  require 0 <= a < group.size, 0 <= b < group.size, tally.beats(states, a, b)
  claim is_favored(items, picks, group, group[a], group[b])
  decreases group.size

  spec middle = (group.size + 1) / 2
  spec (lower, upper) = (group[..middle], group[middle..])
  if a < middle and b < middle {
    beating_is_being_favored(states[..middle], items, lower, picks, a, b)
  } else if a >= middle and b >= middle {
    beating_is_being_favored(states[middle..], items, upper, picks, a - middle, b - middle)
  } else {
    // The two part here, and the tally counts the lower half as the rules do.
    counts_agree(states[..middle], items, lower, picks)

    // It does the same for the upper half.
    counts_agree(states[middle..], items, upper, picks)
  }
}

proof fn counts_agree(states: [State], items: [Item], group: [Size], picks: [Pick]) {
  require shows_done(states, items, group, picks)
  claim tally.count_done(states) == done_in(items, picks, group)
  decreases group.size

  if group.size > 0 {
    counts_agree(states[..group.size - 1], items, group[..group.size - 1], picks)
  }
}
