// Makes the picks, one at a time. The distances in its tree may be stale, so it corrects a leader's
// before it relies on it. The top of tree.stet explains that.
part of coarse

// These two only affect the speed. A pick updates the items within this many times its distance.
const reach_factor = 2.0

// One correction takes about as long as updating this many.
const correction_cost = 256

type Picker {
  waiting: Tree,

  // The worst covered item, with its true distance.
  farthest: Candidate?,

  // This is none if ties go to the lowest rank, as they do in the tree.
  balance: Balance?,
  ranked: ProofOnly<List<Size>>,
}

fn Picker.new(items: [Item], ties: Ties) -> Picker {
  proved require are_acceptable(items)
  claim result.follows(items, []) and result.ties() == ties

  ranked = match ties {
    :lowest => indexes_by_position(items)
    :balanced => indexes_by_halves(items)
  }

  waiting = waiting_tree(items, ranked)
  farthest = waiting.leader(:farthest)
  balance = if ties is :balanced { Balance.new(items, ranked) } else { none }

  Picker { waiting, farthest, balance, ranked: proof_only(ranked) }
}

// Picks a waiting item. Every pick is made here, whether it's named or the best.
fn Picker.add_pick(
  edit self,
  chosen: Candidate,
  address: Address,
  items: [Item],
  edit picks: List<Pick>,
) {
  proved require @follows(items, picks) and @is_waiting(chosen, address)
  claim @ties() == (old self).ties() and @left() == (old self).left() - 1
  claim identical(@ranked, old @ranked)
  claim is_one_more(picks, old picks, items, chosen.index) and @follows(items, picks)

  if edit @balance is some(balance) { balance.tally.set(chosen.rank, :done) }

  position = items[chosen.index].position
  reach = chosen.squared * (reach_factor * reach_factor)

  // A pick that reaches as far as the worst distance misses no item, so no search has to find it.
  worst = @farthest else never
  spec partials = @waiting.partials()
  if reach < worst.squared {
    @waiting.add_partial(address, Partial { index: chosen.index, position, reach })
  }

  spec earlier = picks
  spec before = @waiting.entries()
  @waiting.take_entry(address)
  spec others = @waiting.entries()
  @waiting.cover(position, reach)

  // Its worst distance is filled in at the end, since finding that needs this pick in the list.
  pick = Pick { index: chosen.index, worst_distance: 0.0 }
  proof picking_keeps_track(
    before,
    others,
    @waiting.entries(),
    items,
    @ranked,
    picks,
    partials,
    @waiting.partials(),
    chosen,
    pick,
    reach,
  )
  picks.push(pick)

  // The worst distance can only change if this pick takes the farthest item, or comes nearer to it.
  if worst.index == chosen.index
      or squared_distance(items[worst.index].position, position) < worst.squared {
    @correct(:farthest, items, picks)
    @farthest = @waiting.leader(:farthest)
    proof farthest_is_worst(
      @waiting.entries(),
      items,
      @ranked,
      picks,
      @waiting.partials(),
      @waiting.landmarks,
      @farthest,
    )
  } else {
    proof farthest_stays(worst, items, earlier, pick)
  }

  worst_distance = (@farthest?.squared else 0.0).sqrt()
  picks[picks.size - 1].worst_distance = worst_distance
  proof distance_is_ignored(self, items, earlier, pick, Pick {
    index: chosen.index,
    worst_distance,
  })

  proof worst_is_true(@farthest, items, picks)
}

// Returns the item to pick next, or none if no item is left. It corrects distances and marks ties
// as it looks, but picks nothing.
fn Picker.find_next(edit self, items: [Item], picks: [Pick]) -> (Candidate, Address)? {
  proved require @keeps_track(items, picks) and @can_settle(items, picks)
  claim @keeps_track(items, picks) and @can_settle(items, picks)
  claim @left() == (old self).left() and @ties() == (old self).ties()
  claim identical(self, Picker { ..old self, waiting: @waiting, balance: @balance })
  claim match result {
    some((best, address)) =>
      @is_waiting(best, address) and is_next(items, picks, @ties(), best.index)
    none => is_complete(items, picks)
  }

  // With balanced ties, one item may lead for many picks, and measuring it at each could be slow.
  if @find_marked_winner(items, picks) is some(winner) { return winner }

  @correct(:best, items, picks)
  spec entries = @waiting.entries()
  leader = try @waiting.leader(:best)
  edit balance = @balance else {
    proof best_is_next(entries, items, @ranked, picks, @waiting.partials(), leader)
    return (leader, Address { rank: leader.rank })
  }

  spec unmarked = balance.tally.states()
  balance.mark_tied(@waiting)
  spec marked = balance.tally.states()
  proof marking_finds_the_ties(
    unmarked,
    marked,
    entries,
    items,
    @ranked,
    picks,
    @waiting.partials(),
    leader,
  )
  @find_marked_winner(items, picks) else never
}

// Corrects one leader after another, until the item that leads has its true distance.
fn Picker.correct(edit self, lead: Lead, items: [Item], picks: [Pick]) {
  proved require @keeps_track(items, picks)
  claim @keeps_track(items, picks) and @left() == (old self).left()
  claim if @waiting.leader(lead) is some(leader) { is_true(leader, items, picks) }
  claim identical(self, Picker { ..old self, waiting: @waiting })

  patience = items.size / correction_cost + 1
  for count in 0..items.size {
    // No item needs correcting twice.
    invariant count + untrue(@waiting.entries(), items, picks) <= items.size
    invariant @keeps_track(items, picks) and @left() == (old self).left()

    leader = @waiting.leader(lead) else return
    nearest = @waiting.nearest_missed(items[leader.index].position, leader.squared)
    proof search_gives_the_gap(@waiting.partials(), items, picks, leader, nearest)
    missed = nearest.index else return

    spec before = @waiting.entries()
    @waiting.correct(lead, items[missed].position)
    proof correcting_keeps_track(
      before,
      @waiting.entries(),
      items,
      @ranked,
      picks,
      @waiting.partials(),
      leader,
      missed,
    )

    // It has its true distance now, so there's no need to search again.
    if @waiting.leader(lead)?.rank == leader.rank { return }

    // Ceilings don't stop a crowd that missed one pick from leading as the best, and it's quicker
    // to let that pick reach them all.
    if (count + 1) % patience == 0 {
      spec corrected = @waiting.entries()
      @waiting.cover(items[missed].position, F64.infinity())
      proof lowering_keeps_track(
        corrected,
        @waiting.entries(),
        items,
        @ranked,
        picks,
        @waiting.partials(),
        missed,
      )
    }
  }
}
