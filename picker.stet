// Makes the picks, one at a time.
//
// Importance can keep a wide area waiting, and updating all of it after each pick would take
// quadratic time. So a pick only updates the items around it. Another item's distance may then be
// too large, which doesn't matter until that item leads, and it's corrected then.
part of coarse

// These two only affect the speed. A pick updates the items within this many times its distance.
const reach_factor = 4.0

// Correcting one item takes about as long as updating this many.
const correction_cost = 256

type Picker {
  waiting: Tree,

  // A squared distance in the tree is true if it's at most this, which every pick has reached.
  trusted: F64,

  // The worst covered item, with its true distance.
  farthest: Candidate?,
  ranked: ProofOnly<List<Size>>,
}

fn Picker.new(items: [Item]) -> Picker {
  proved require are_acceptable(items)
  claim result.follows(items, []) and result.left() <= items.size

  ranked = indexes_by_position(items)
  waiting = waiting_tree(items, ranked)
  farthest = waiting.leader(:farthest)
  Picker { waiting, trusted: F64.infinity(), farthest, ranked: proof_only(ranked) }
}

// Adds the next pick, or returns false if no item is left.
fn Picker.add_pick(edit self, items: [Item], edit picks: List<Pick>) -> Bool {
  @correct(:best, items, picks)
  best = @waiting.take_best() else return false
  picks.push(Pick { index: best.index, worst_distance: 0.0 })

  position = items[best.index].position
  reach = best.squared * (reach_factor * reach_factor)
  @waiting.cover(position, reach)
  @trusted = min(@trusted, reach)

  worst = @farthest else never
  if worst.index == best.index
      or squared_distance(items[worst.index].position, position) < worst.squared {
    @correct(:farthest, items, picks)
    @farthest = @waiting.leader(:farthest)
  }

  picks[picks.size - 1].worst_distance = (@farthest?.squared else 0.0).sqrt()
  true
}

// Corrects one leader after another, until the item that leads has its true distance.
fn Picker.correct(edit self, lead: Lead, items: [Item], picks: [Pick]) {
  patience = items.size / correction_cost + 1

  // No item needs correcting twice.
  for count in 0..items.size {
    leader = @waiting.leader(lead) else return
    if leader.squared <= @trusted { return }

    point = items[leader.index].position
    squared = @waiting.nearest(:taken, point, leader.squared)
    if squared == leader.squared { return }
    @waiting.correct(lead, squared)

    // A crowd of items may have missed the same pick, and it's quicker to let that reach them all.
    if (count + 1) % patience == 0 {
      missed = picks.last_where(
        pick => squared_distance(point, items[pick.index].position) == squared
      ) else never
      @waiting.cover(items[missed.index].position, F64.infinity())
    }
  }
}
