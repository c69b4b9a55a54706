// Sets up a picker: ranks the items, and measures each waiting one against those that are finished.
part of coarse

fn Picker.new(items: [Item], ties: Ties) -> Picker {
  proved require are_acceptable(items)
  claim result.follows(items, []) and result.ties() == ties

  ranked = match ties {
    :lowest => indexes_by_position(items)
    :balanced => indexes_by_halves(items)
  }

  waiting = waiting_tree(items, ranked)
  farthest = waiting.leader(:farthest)
  balance = if ties is :balanced { Balance.new(items, ranked) } else { none }

  Picker { waiting, farthest, balance, ranked: proof_only(ranked) }
}

fn indexes_by_position(items: [Item]) -> List<Size> {
  proved require are_acceptable(items)
  claim is_ranking(result, items) and is_by_position(result, items)

  var ranked = List.filled_by(items.size, index => Size(index))
  ranked.sort_with((a, b) => items[a].position < items[b].position)

  prove every later in 0..ranked.size {
    every earlier in 0..later { is_lower(items, ranked[earlier], ranked[later]) }
  } by {
    positions_compare(items[ranked[earlier]].position, items[ranked[later]].position)
  }

  ranked
}

// Returns the unfinished items, each with its distance from the nearest finished one.
fn waiting_tree(items: [Item], ranked: [Size]) -> Tree {
  proved require are_acceptable(items) and is_ranking(ranked, items)
  claim tracks(result.entries(), items, ranked, [], [])
  claim result.entries().size <= items.size and result.partials().is_empty()
  claim result.landmarks.is_empty()
  claim every item in items { result.is_in_space(item.position) }

  done = entries_of(items, ranked, are_finished: true)
  finished = Tree.new(done)

  var entries = entries_of(items, ranked, are_finished: false)
  spec start = entries
  for at in 0..entries.size {
    invariant every i in 0..at {
      entries[i].candidate.squared == squared_gap(items, [], entries[i].candidate.index)
    }

    squared = finished.nearest(entries[at].position, F64.infinity())
    proof nearest_is_the_gap(finished.entries(), items, ranked, start[at].candidate.index, squared)
    entries[at].candidate.squared = squared
  }

  spec measured = entries
  waiting = Tree.new(entries)
  proof order_is_ignored(waiting.entries(), measured, items, ranked, false)
  waiting
}

fn entries_of(items: [Item], ranked: [Size], are_finished: Bool) -> List<Entry> {
  proved require are_acceptable(items) and is_ranking(ranked, items)
  claim are_entries_of(result, items, ranked, are_finished) and result.size <= items.size

  var entries = List<Entry>()
  for rank, index in ranked {
    invariant every entry in entries {
      stands_for_item(entry, items, ranked)
        and entry.candidate.rank < rank
        and items[entry.candidate.index].is_finished == are_finished
    }

    invariant every earlier in 0..rank {
      if items[ranked[earlier]].is_finished == are_finished { has_index(entries, ranked[earlier]) }
    }

    item = items[index]
    if item.is_finished != are_finished { continue }
    candidate = Candidate { index, rank, importance: item.importance, squared: F64.infinity() }
    entries.push(Entry { position: item.position, candidate })
  }

  entries
}
