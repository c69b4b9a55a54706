// Settles ties by the halves.
//
// The tree's nodes can't serve as the halves. Those are shaped by the finished items too, and may
// scatter the waiting ones so that every pick has to visit them all.
part of coarse

type Balance {
  tally: Tally,

  // The tally has every item that ties with this one marked as tied. It may have others that have
  // stopped tying, and each is dropped when it would win.
  marked_for: Candidate?,

  // Where each marked rank is in the tree.
  routes: List<Route>,
}

fn Balance.new(items: [Item], ranked: [Size]) -> Balance {
  states = ranked.map(index => if items[index].is_finished { State.done } else { State.waiting })
  Balance { tally: Tally.new(states), marked_for: none, routes: List.filled(items.size, Route(0)) }
}

// Returns the winner among the items that tie with the tree's best, and counts it as done.
fn Balance.settle(
  edit self,
  best: Candidate,
  waiting: Tree,
  trusted: F64,
  items: [Item],
) -> (Candidate, Address) {
  // Distances only shrink, so no item joins a tie once it's marked.
  if not (@marked_for is some(earlier) and earlier.ties_with(best)) {
    for (rank, route) in waiting.ties() {
      @tally.set(rank, :tied)
      @routes[rank] = route
    }

    @marked_for = best
  }

  loop {
    rank = @tally.winner()
    address = Address { rank, route: @routes[rank] }
    marked = waiting.find(address) else never
    if marked.ties_with(best) and has_true_distance(marked, waiting, trusted, items) {
      @tally.set(rank, :done)
      return (marked, address)
    }

    @tally.set(rank, :waiting)
  }
}

fn has_true_distance(candidate: Candidate, waiting: Tree, trusted: F64, items: [Item]) -> Bool {
  candidate.squared <= trusted
    or waiting.nearest(:taken, items[candidate.index].position, candidate.squared)
      == candidate.squared
}
