// Counts the items that are done in each half, and follows those counts down to a tied item. The
// items are ranked so that every group is a run of ranks, with its lower half first.

// A leaf has up to this many items. Counting them is quicker than fetching more nodes from memory.
const leaf_size = 64

pub type State = waiting | tied | done

type Contents = leaf(List<State>) | branch(Tally, Tally)

data Totals { done: Size, has_tie: Bool }

// Each level halves the items, so this is enough for any list, and limits how deep a call goes.
type Height = Int where 0 <= it <= 56

pub type Tally { contents: Contents, size: Size, totals: Totals, height: Height }
  where if contents is :branch(lower, upper) { lower.height < height and upper.height < height }
  claim @size == states_in(@contents).size and are_totals(@totals, states_in(@contents))
  claim is_halved(@contents)

// The middle item of an odd number goes in the lower half.
pub fn lower_size(size: Size) -> Size { (size + 1) / 2 }

// Takes a state for each rank.
pub fn Tally.new(states: [State]) -> Tally {
  claim result.states() == states
  claim result.height == 0 or (1 << result.height) < states.size
  decreases states.size

  (size, totals) = (states.size, totals_of(states))
  if size <= leaf_size {
    return Tally { contents: :leaf(states), size, totals, height: 0 }
  }

  middle = lower_size(size)
  (lower, upper) = (Tally.new(states[..middle]), Tally.new(states[middle..]))
  height = max(lower.height, upper.height) + 1
  Tally { contents: :branch(lower, upper), size, totals, height }
}

pub fn Tally.set(edit self, rank: Size, state: State) {
  proved require rank < @states().size
  claim @states() == (old self).states().with_item_at(rank, state)
  claim @height == old @height
  decreases @height

  match edit @contents {
    :leaf(states) => {
      states[rank] = state
      @totals = totals_of(states)
    }
    :branch(lower, upper) => {
      if rank < lower.size { lower.set(rank, state) } else { upper.set(rank - lower.size, state) }

      @totals = Totals {
        done: lower.totals.done + upper.totals.done,
        has_tie: lower.totals.has_tie or upper.totals.has_tie,
      }
    }
  }
}

pub fn Tally.has_tie(self) -> Bool {
  claim result == @states().has(:tied)

  @totals.has_tie
}

// Returns the rank of the tied item that wins.
pub fn Tally.winner(self) -> Size {
  proved require @states().has(:tied)
  claim is_winner(@states(), result)
  decreases @height

  match @contents {
    :leaf(states) => winner_among(states)
    :branch(lower, upper) => if is_lower_next(lower.totals, upper.totals) {
      lower.winner()
    } else {
      lower.size + upper.winner()
    }
  }
}

fn winner_among(states: [State]) -> Size {
  proved require states.size <= leaf_size and states.has(:tied)
  claim is_winner(states, result)
  decreases states.size

  if states.size < 2 { return 0 }

  middle = lower_size(states.size)
  (lower, upper) = (states[..middle], states[middle..])
  if is_lower_next(totals_of(lower), totals_of(upper)) {
    winner_among(lower)
  } else {
    middle + winner_among(upper)
  }
}

fn is_lower_next(lower: Totals, upper: Totals) -> Bool {
  lower.has_tie and (not upper.has_tie or lower.done <= upper.done)
}

fn totals_of(states: [State]) -> Totals {
  claim are_totals(result, states)

  Totals { done: states.count(state => state is :done), has_tie: states.has(:tied) }
}

// The claims are written in terms of these definitions, which are never compiled.

pub spec fn Tally.states(self) -> [State] { states_in(@contents) }

pub spec fn is_winner(states: [State], rank: Int) -> Bool {
  0 <= rank < states.size and states[rank] is :tied and every other, state in states {
    if other != rank and state is :tied { beats(states, rank, other) }
  }
}

// Whether rank a is in the half that goes first, in the group where it parts from rank b.
pub spec fn beats(states: [State], a: Int, b: Int) -> Bool {
  decreases states.size

  if states.size < 2 { return false }

  middle = (states.size + 1) / 2
  (lower, upper) = (states[..middle], states[middle..])
  if a < middle and b < middle { return beats(lower, a, b) }
  if a >= middle and b >= middle { return beats(upper, a - middle, b - middle) }
  (a < middle) == (count_done(lower) <= count_done(upper))
}

pub spec fn count_done(states: [State]) -> Int { states.count(state => state is :done) }

spec fn states_in(contents: Contents) -> [State] {
  match contents {
    :leaf(states) => states
    :branch(lower, upper) => states_in(lower.contents) + states_in(upper.contents)
  }
}

spec fn are_totals(totals: Totals, states: [State]) -> Bool {
  totals.done == count_done(states) and totals.has_tie == states.has(:tied)
}

spec fn is_halved(contents: Contents) -> Bool {
  match contents {
    :leaf(states) => states.size <= leaf_size
    :branch(lower, upper) => 0 < upper.size <= lower.size <= upper.size + 1
  }
}
