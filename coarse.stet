// Reorders a list so that stopping at any point leaves an evenly spread selection. Each pick is the
// item that's farthest from everything chosen before it.

pub module

import ./candidate { Candidate }
import ./geometry { is_coordinate }
import ./tree { Entry, Tree }

pub data Item {
  // One number for each dimension. Distances are straight lines, so scale the dimensions to match.
  position: List<F64>,

  // Multiplies the item's distance when picks are compared, so an area that's twice as important is
  // covered twice as closely. Items with 0 wait for the others.
  importance: F64 = 1.0,

  // A finished item isn't picked, but it covers its surroundings as a pick does.
  is_finished: Bool = false,
}

pub data Pick {
  // Where the item is in the caller's list.
  index: Size,

  // After this pick, how far the worst covered item is from its nearest chosen one. It's 0 when no
  // item remains.
  worst_distance: F64,
}

// Items to work on at the same time.
pub data Round {
  indexes: List<Size>,

  // The worst distance once this round and those before it are done.
  worst_distance: F64,
}

pub type RoundSize = Int where it >= 1

// Each number is the index that's at fault.
pub type Problem =
  | mixed_dimensions(Int)
  | bad_position(Int)
  | bad_importance(Int)
  | no_such_item(Int)
  | wrong_importance_count

Problem is Shown {
  fn text(self) -> Text {
    match self {
      :mixed_dimensions(index) => "item {index} doesn't have as many coordinates as item 0"
      :bad_position(index) =>
        "item {index} has a coordinate that isn't 0 or between 1e-130 and 1e130 in size"
      :bad_importance(index) => "item {index} has an importance that isn't between 0 and 1e130"
      :no_such_item(index) => "item {index} is listed as finished, but there's no such item"
      :wrong_importance_count => "there isn't exactly one importance for each item"
    }
  }
}

// Returns the unfinished items from coarse to fine, or only the first `limit` of them. A tie goes
// to the lowest position, comparing the first coordinate first, and then to the lowest index.
pub fn order(items: [Item], limit: Size? = none) -> List<Pick> fails Problem {
  check_items(items)

  var waiting = Tree.new(entries_of(items))
  var picks = List<Pick>()
  while picks.size != limit and waiting.take_best() is some(best) {
    waiting.cover(items[best.index].position)
    picks.push(Pick { index: best.index, worst_distance: waiting.worst().sqrt() })
  }

  picks
}

// Orders a list by a number for each of its items. `finished` has the indexes of those that are
// done, in any order, and `importance` has a number for every item.
pub fn order_by_key(
  keys: [F64],
  finished: [Int] = [],
  importance: [F64]? = none,
  limit: Size? = none,
) -> List<Pick> fails Problem {
  var items = keys.map(key => Item { position: [key] })
  for index in finished {
    edit item = items.get(index) else fail :no_such_item(index)
    item.is_finished = true
  }

  if importance is some(weights) {
    if weights.size != items.size { fail :wrong_importance_count }
    for index, weight in weights { items[index].importance = weight }
  }

  order(items, limit)
}

// Orders a list of `count` items by their places in it.
pub fn order_by_index(
  count: Size,
  finished: [Int] = [],
  importance: [F64]? = none,
  limit: Size? = none,
) -> List<Pick> fails Problem {
  order_by_key(List.filled_by(count, index => F64(index)), finished, importance, limit)
}

// Groups picks into rounds of `size`, in their order. The last round may be smaller.
pub fn rounds(picks: [Pick], size: RoundSize) -> List<Round> {
  picks.chunks(size).map(chunk => Round {
    indexes: chunk.map(pick => pick.index),
    worst_distance: chunk[chunk.size - 1].worst_distance,
  })
}

fn entries_of(items: [Item]) -> List<Entry> {
  var ranked = List.filled_by(items.size, index => Size(index))
  ranked.sort_by(index => items[index].position[..])

  var entries = List<Entry>(), finished = List<Entry>()
  for rank, index in ranked {
    item = items[index]
    candidate = Candidate { index, rank, importance: item.importance, squared: F64.infinity() }
    entry = Entry { position: item.position, candidate }
    if item.is_finished { finished.push(entry) } else { entries.push(entry) }
  }

  done = Tree.new(finished)
  for edit entry in entries {
    entry.candidate.squared = done.nearest(entry.position, F64.infinity())
  }

  entries
}

fn check_items(items: [Item]) fails Problem {
  for index, item in items {
    if item.position.size != items[0].position.size { fail :mixed_dimensions(index) }
    if not item.position.all(is_coordinate) { fail :bad_position(index) }

    // The upper limit keeps an importance times a distance from overflowing.
    if not (0.0 <= item.importance <= 1e130) { fail :bad_importance(index) }
  }
}
