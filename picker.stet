// Makes the picks, one at a time. The distances in its tree may be stale, so it corrects a leader's
// before it relies on it. The top of tree.stet explains that.
part of coarse

// These two only affect the speed. A pick updates the items within this many times its distance.
const reach_factor = 2.0

// One correction takes about as long as updating this many.
const correction_cost = 256

type Picker {
  waiting: Tree,

  // The worst covered item, with its true distance.
  farthest: Candidate?,

  // This is none if ties go to the lowest rank, as they do in the tree.
  balance: Balance?,
  ranked: ProofOnly<List<Size>>,
}

// Picks a waiting item. Every pick is made here, whether it's named or the best.
fn Picker.add_pick(
  edit self,
  chosen: Candidate,
  address: Address,
  items: [Item],
  edit picks: List<Pick>,
) {
  proved require @follows(items, picks) and @is_waiting(chosen, address)
  claim @ties() == (old self).ties() and @left() == (old self).left() - 1
  claim identical(@ranked, old @ranked)
  claim is_one_more(picks, old picks, items, chosen.index) and @follows(items, picks)

  if edit @balance is some(balance) { balance.tally.set(chosen.rank, :done) }
  @take_and_cover(chosen, address, items, picks)
  @update_farthest(chosen.index, items, picks)

  pick = Pick { index: chosen.index, worst_distance: (@farthest?.squared else 0.0).sqrt() }
  proof distance_is_ignored(self, items, picks, pick)
  picks.push(pick)
  proof worst_distance_is_true(@farthest, items, picks)
}

// Takes the chosen item out of the tree, and lowers the distances of the items within its reach.
fn Picker.take_and_cover(
  edit self,
  chosen: Candidate,
  address: Address,
  items: [Item],
  picks: [Pick],
) {
  proved require @keeps_track(items, picks) and is_worst_covered(@farthest, items, picks)
  proved require @is_waiting(chosen, address)
  claim @keeps_track(items, with_pick(picks, chosen.index)) and @left() == (old self).left() - 1
  claim identical(self, Picker { ..old self, waiting: @waiting })

  position = items[chosen.index].position
  reach = chosen.squared * (reach_factor * reach_factor)

  // A pick that reaches as far as the worst distance misses no item, so no search has to find it.
  worst = @farthest else never
  if reach < worst.squared {
    @waiting.add_partial(address, Partial { index: chosen.index, position, reach })
  }

  @waiting.take_entry(address)
  spec others = @waiting.entries()
  @waiting.cover(position, reach)
  proof picking_keeps_track(old self, others, self, items, picks, chosen, reach)
}

// Finds the worst covered item, now that item `picked` has followed these picks.
fn Picker.update_farthest(edit self, picked: Size, items: [Item], picks: [Pick]) {
  spec after = with_pick(picks, picked)
  proved require is_left(items, picks, picked) and is_worst_covered(@farthest, items, picks)
  proved require @keeps_track(items, after)
  claim @keeps_track(items, after) and is_worst_covered(@farthest, items, after)
  claim identical(self, Picker { ..old self, waiting: @waiting, farthest: @farthest })
  claim @left() == (old self).left()

  // It can only change if the pick takes the farthest item, or comes nearer to it.
  worst = @farthest else never
  if worst.index == picked
      or squared_distance(items[worst.index].position, items[picked].position) < worst.squared {
    @correct(:farthest, items, proof_only(after))
    @farthest = @waiting.leader(:farthest)
    proof farthest_is_worst(self, items, after)
  }
}

// Returns the item to pick next, or none if no item is left. It corrects distances and marks ties
// as it looks, but picks nothing.
fn Picker.find_next(edit self, items: [Item], picks: [Pick]) -> (Candidate, Address)? {
  proved require @keeps_track(items, picks) and @can_settle(items, picks)
  claim @keeps_track(items, picks) and @can_settle(items, picks)
  claim @left() == (old self).left() and @ties() == (old self).ties()
  claim identical(self, Picker { ..old self, waiting: @waiting, balance: @balance })
  claim match result {
    some((best, address)) =>
      @is_waiting(best, address) and is_next(items, picks, @ties(), best.index)
    none => is_complete(items, picks)
  }

  // With balanced ties, one item may lead for many picks, and measuring it at each could be slow.
  if @find_marked_winner(items, picks) is some(winner) { return winner }

  @correct(:best, items, proof_only(picks))
  leader = try @waiting.leader(:best)
  spec corrected = self
  edit balance = @balance else {
    proof best_is_next(corrected, items, picks, leader)
    return (leader, Address { rank: leader.rank })
  }

  balance.mark_tied(@waiting)
  proof marking_finds_the_tied(corrected, balance.tally.states(), items, picks, leader)
  @find_marked_winner(items, picks) else never
}

// Corrects one leader after another, until the item that leads has its true distance.
fn Picker.correct(edit self, lead: Lead, items: [Item], picks: ProofOnly<List<Pick>>) {
  proved require @keeps_track(items, picks)
  claim @keeps_track(items, picks) and @left() == (old self).left()
  claim if @waiting.leader(lead) is some(leader) { has_true_distance(leader, items, picks) }
  claim identical(self, Picker { ..old self, waiting: @waiting })

  patience = items.size / correction_cost + 1
  for count in 0..items.size {
    // No item needs correcting twice.
    invariant count + count_stale_entries(@waiting.entries(), items, picks) <= items.size
    invariant @keeps_track(items, picks) and @left() == (old self).left()

    leader = @waiting.leader(lead) else return
    nearest = @waiting.nearest_missed(items[leader.index].position, leader.squared)
    proof search_gives_the_gap(@waiting.partials(), items, picks, leader, nearest)
    missed = nearest.index else return

    spec before = self
    @waiting.correct(lead, items[missed].position)
    proof correcting_keeps_track(before, @waiting.entries(), items, picks, leader, missed)

    // It has its true distance now, so there's no need to search again.
    if @waiting.leader(lead)?.rank == leader.rank { return }

    // Ceilings don't stop a crowd that missed one pick from leading as the best, and it's quicker
    // to let that pick reach them all.
    if (count + 1) % patience == 0 {
      spec corrected = self
      @waiting.cover(items[missed].position, F64.infinity())
      proof lowering_keeps_track(corrected, @waiting.entries(), items, picks, missed)
    }
  }
}
