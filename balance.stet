// Settles ties by the halves.
//
// The tree's nodes can't serve as the halves. Those are shaped by the finished items too, and may
// scatter the waiting ones so that every pick has to visit them all.
part of coarse

type Balance {
  tally: Tally,

  // The tally has every item that ties with this one marked as tied. It may have others that have
  // stopped tying, and each is dropped when it would win.
  marked_for: Candidate?,

  // Where each rank is in the tree. An address gets its route when that rank is marked.
  addresses: List<Address>,
}

fn Balance.new(items: [Item], ranked: [Size]) -> Balance {
  proved require is_ranking(ranked, items)
  claim result.follows(items, ranked, [])

  states = ranked.map(index => if items[index].is_finished { State.done } else { State.waiting })
  addresses = List.filled_by(items.size, rank => Address { rank })
  Balance { tally: Tally.new(states), marked_for: none, addresses }
}

// Returns the winner among the marked items, or none if none of them ties with the tree's leader.
// It drops the marks that it finds are out of date, but picks nothing.
fn Picker.find_marked_winner(edit self, items: [Item], picks: [Pick]) -> (Candidate, Address)? {
  proved require @keeps_track(items, picks) and @can_settle(items, picks)
  claim identical(self, Picker { ..old self, balance: @balance }) and @ties() == (old self).ties()
  claim @can_settle(items, picks)
  claim match result {
    some((winner, address)) =>
      @is_waiting(winner, address) and is_next(items, picks, @ties(), winner.index)
    none => not (old self).has_marked_a_true_leader(items, picks)
  }

  edit balance = @balance else return none
  leader = try @waiting.leader(:best)

  // Distances only shrink, so no item joins a tie once it's marked.
  if not (balance.marked_for is some(earlier) and earlier.ties_with(leader)) { return none }

  while balance.tally.has_tie() {
    invariant balance.follows(items, @ranked, picks)
    invariant balance.marked_for is some(earlier) and earlier.ties_with(leader)
    decreases balance.tally.states().count_of(:tied)

    spec states = balance.tally.states()
    prove are_marked(states, leader, items, @ranked, picks)
    rank = balance.tally.winner()
    address = balance.addresses[rank]
    prove has_index(@waiting.entries(), @ranked[rank])
    marked = @waiting.find(address) else never
    if marked.ties_with(leader) and has_missed_no_pick(marked, @waiting, items, picks) {
      proof winner_is_next(old self, states, items, picks, leader, marked)
      return (marked, address)
    }

    balance.tally.set(rank, :waiting)
  }

  none
}

// Marks the items that tie with the tree's best.
fn Balance.mark_tied(edit self, waiting: Tree) {
  proved require @has_addresses() and not waiting.entries().is_empty()
  proved require every entry in waiting.entries() { entry.candidate.rank < @addresses.size }
  claim @has_addresses() and identical(@marked_for, waiting.leader(:best))
  claim if @marked_for is some(best) {
    is_marking(@tally.states(), (old @tally).states(), tree.tied_ranks(waiting.entries(), best))
  }

  tied = waiting.tied_addresses()
  for address in tied {
    @tally.set(address.rank, :tied)
    @addresses[address.rank] = address
  }

  @marked_for = waiting.leader(:best)
}

// Whether the candidate's stored distance is true.
fn has_missed_no_pick(candidate: Candidate, waiting: Tree, items: [Item], picks: [Pick]) -> Bool {
  proved require are_acceptable(items) and candidate.index < items.size
  proved require waiting.is_in_space(items[candidate.index].position)
  proved require are_picks(waiting.partials(), items, picks)
    and is_estimate(candidate, items, picks, waiting.partials())
  claim result == has_true_distance(candidate, items, picks)

  nearest = waiting.nearest_missed(items[candidate.index].position, candidate.squared)

  // Only a partial pick can be nearer than the distance says, and the search would find it.
  proof search_gives_the_gap(waiting.partials(), items, picks, candidate, nearest)
  nearest.index is none
}
