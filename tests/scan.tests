// Compares the package with a plain scan of every item, on lists that are long enough for a tree of
// several levels, and on floats that round.
import coarse { Item, Pick, Ties }
import random
import ./tiebreak

type Shape = grid | few_positions | cloud | clusters | every_scale
type Dimensions = Int where 1 <= it <= 4
type Importance = equal | varied | steep
type Finished = nothing_yet | scattered | first_half

fn coordinate(edit rng: random.Rng, shape: Shape) -> F64 {
  match shape {
    :grid => F64(rng.below(20)) * 0.1
    :few_positions => F64(rng.below(2))
    :cloud => rng.float() - 0.5
    :clusters => F64(rng.below(3)) * 1e15 + rng.float()
    :every_scale => F64(rng.between(-3, 3)) * F64(10).powi(rng.between(-129, 129))
  }
}

fn distance_squared(a: Item, b: Item) -> F64 {
  var total = 0.0
  for axis, x in a.position { total += (x - b.position[axis]) * (x - b.position[axis]) }
  total
}

fn merit(item: Item, squared: F64) -> (F64, F64, F64) {
  urgency = if item.importance > 0.0 { item.importance * squared.sqrt() } else { 0.0 }
  (urgency, item.importance, squared)
}

fn scan_order(items: [Item], ties: Ties, first: [Int] = []) -> List<Pick> {
  positions = items.map(item => item.position)
  var nearest = List.filled(items.size, F64.infinity()), picks = List<Pick>()
  var left = List.filled_by(items.size, at => Size(at)).filter(at => not items[at].is_finished)
  for item in items.filter(item => item.is_finished) {
    for at in left {
      nearest[at] = min(nearest[at], distance_squared(items[at], item))
    }
  }

  loop {
    best = left.map(at => merit(items[at], nearest[at])).max() else return picks
    tied = left.filter(at => merit(items[at], nearest[at]) == best)
    named = first.first_where(index => left.has(index))
    index = Size(named else tiebreak.winner(ties, positions, tied, left))
    left.retain(at => at != index)
    for at in left {
      nearest[at] = min(nearest[at], distance_squared(items[at], items[index]))
    }

    worst = left.map(at => nearest[at]).max() else 0.0
    picks.push(Pick { index, worst_distance: worst.sqrt() })
  }
}

fn random_items(
  seed: u32,
  shape: Shape,
  dimensions: Dimensions,
  importance: Importance,
  finished: Finished,
) -> List<Item> {
  var rng = random.new(seed), items = List<Item>()
  count = rng.between(30, 300)
  for at in 0..count {
    var item = Item { position: [] }
    for _ in 0..dimensions { item.position.push(coordinate(edit rng, shape)) }
    if importance is :varied { item.importance = F64(rng.below(8)) * 0.3 }
    item.is_finished = match finished {
      :nothing_yet => false
      :scattered => rng.chance(0.3)
      :first_half => at < count / 2
    }

    items.push(item)
  }

  // The picks then start on one side, and most distances have to be corrected later.
  if importance is :steep {
    for at in 0..count {
      lower = items.count(other => other.position < items[at].position)
      items[at].importance = F64(0.5).powi(lower)
    }
  }

  items
}

test "the order matches a plain scan" (
  seed: u32,
  shape: Shape,
  dimensions: Dimensions,
  importance: Importance,
  finished: Finished,
) {
  ties = each(Ties.all)
  items = random_items(seed, shape, dimensions, importance, finished)
  expect coarse.order(items, ties: ties) == scan_order(items, ties)
}

// The longest of these lists name most of the items, and many of them twice.
fn random_first(seed: u32, count: Size) -> List<Int> {
  var rng = random.new(seed)
  List.filled_by(1 << rng.below(9), _ => rng.below(count))
}

test "with named items, the order matches a plain scan" (
  seed: u32,
  shape: Shape,
  dimensions: Dimensions,
  importance: Importance,
  finished: Finished,
) {
  ties = each(Ties.all)
  items = random_items(seed, shape, dimensions, importance, finished)
  first = random_first(seed, items.size)
  expect coarse.order(items, ties: ties, first: first) == scan_order(items, ties, first)
}

test "a run that's stopped and resumed many times gives the picks of one that isn't" (
  seed: u32,
  shape: Shape,
  dimensions: Dimensions,
  importance: Importance,
  finished: Finished,
) {
  ties = each(Ties.all)
  var items = random_items(seed, shape, dimensions, importance, finished)
  first: List<Int> = each([], random_first(seed, items.size))
  whole = coarse.order(items, ties: ties, first: first)

  // Each run is twice as long as the one before.
  var done = List<Pick>()
  while items.any(item => not item.is_finished) {
    picks = coarse.order(items, done.size + 1, ties, first)
    expect not picks.is_empty()
    for pick in picks { items[pick.index].is_finished = true }
    done.extend(picks)
  }

  expect done == whole
}

test "a sweep by key resumes from the indexes that it has done" (
  seed: u32,
  shape: Shape,
  importance: Importance,
  stop: u8,
) {
  ties = each(Ties.all)
  items = random_items(seed, shape, 1, importance, :nothing_yet)
  (keys, weights) = (items.map(item => item.position[0]), items.map(item => item.importance))
  done = coarse.order_by_key(keys, [], weights, Size(stop), ties)
  rest = coarse.order_by_key(keys, done.map(pick => Int(pick.index)), weights, ties: ties)
  expect done + rest == scan_order(items, ties)
}
