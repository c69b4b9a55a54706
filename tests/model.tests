// Compares the package with a slow model that's written from the spec. The model works on whole
// numbers, so its distances and ties are exact.
import coarse { Item, Pick, Ties }
import random
import ./tiebreak

// The range is small, so that ties and repeated positions are common.
type Coordinate = Int where -6 <= it <= 6
type Dimensions = Int where 1 <= it <= 3
type Limit = Size where it <= 12

// Multiplying a float by one of these doesn't round, so the package's ties are exact too.
table Importance | factor: Int {
  plain          | 1
  double         | 2
  quadruple      | 4
  zero           | 0
}

data Sample { coordinates: [Coordinate; 3], importance: Importance, is_finished: Bool }
data Point { position: List<Int>, importance: Int, is_finished: Bool }

// Stands for the distance of an item when nothing has been chosen.
const unreached = 1 << 40

fn points_of(samples: [Sample], dimensions: Dimensions) -> List<Point> {
  samples.map(sample => Point {
    position: sample.coordinates[..dimensions].map(x => Int(x)),
    importance: sample.importance.factor,
    is_finished: sample.is_finished,
  })
}

fn items_of(points: [Point]) -> List<Item> {
  points.map(point => Item {
    position: point.position.map(x => F64(x)),
    importance: F64(point.importance),
    is_finished: point.is_finished,
  })
}

fn squared_to_nearest(points: [Point], index: Int) -> Int {
  var nearest = unreached
  for other in points {
    if not other.is_finished { continue }
    var squared = 0
    for axis, x in other.position { squared += (x - points[index].position[axis]).pow(2) }
    nearest = min(nearest, squared)
  }

  nearest
}

fn unfinished(points: [Point]) -> List<Size> {
  List.filled_by(points.size, index => Size(index)).filter(index => not points[index].is_finished)
}

fn merit(points: [Point], index: Size) -> (Int, Int, Int) {
  squared = squared_to_nearest(points, index)
  importance = points[index].importance
  (squared * importance * importance, importance, squared)
}

fn model_order(take points: List<Point>, ties: Ties, first: [Int] = []) -> List<Pick> {
  positions = items_of(points).map(item => item.position)
  var picks = List<Pick>()
  loop {
    left = unfinished(points)
    best = left.map(index => merit(points, index)).max() else return picks
    tied = left.filter(index => merit(points, index) == best)
    named = first.first_where(index => not points[index].is_finished)
    index = Size(named else tiebreak.winner(ties, positions, tied, left))
    points[index].is_finished = true
    worst = unfinished(points).map(other => squared_to_nearest(points, other)).max() else 0
    picks.push(Pick { index, worst_distance: F64(worst).sqrt() })
  }
}

test "the order matches the model" (samples: List<Sample>, dimensions: Dimensions) {
  ties = each(Ties.all)
  points = points_of(samples, dimensions)
  expect coarse.order(items_of(points), ties: ties) == model_order(points, ties)
}

test "without importance, the order matches the model" (
  samples: List<Sample>,
  dimensions: Dimensions,
) {
  ties = each(Ties.all)
  points = points_of(samples.map(sample => Sample { ..sample, importance: :plain }), dimensions)
  expect coarse.order(items_of(points), ties: ties) == model_order(points, ties)
}

// These may be finished, or repeated.
fn named_among(points: [Point], draws: [u8]) -> List<Int> {
  if points.is_empty() { [] } else { draws.map(draw => draw % points.size) }
}

test "with named items, the order matches the model" (
  samples: List<Sample>,
  dimensions: Dimensions,
  draws: List<u8>,
  limit: Limit?,
) {
  ties = each(Ties.all)
  points = points_of(samples, dimensions)
  first = named_among(points, draws.first_items(each(2, 100)))
  expect coarse.order(items_of(points), limit, ties, first)
    == model_order(points, ties, first).first_items(limit else points.size)
}

// These powers of two take the samples to both ends of what's accepted, and never round them.
type DistanceExponent = Int where -431 <= it <= 429
type ImportanceExponent = Int where -1074 <= it <= 429

fn times_two_to(x: F64, exponent: Int) -> F64 {
  x * F64(2).powi(exponent / 2) * F64(2).powi(exponent - exponent / 2)
}

test "the order doesn't depend on the units of distance or importance" (
  samples: List<Sample>,
  dimensions: Dimensions,
  for_distance: DistanceExponent,
  for_importance: ImportanceExponent,
) {
  ties = each(Ties.all)
  points = points_of(samples, dimensions)
  distance_exponent = each(for_distance, -431, 429)
  importance_exponent = each(for_importance, -1074, 429)
  items = items_of(points).map(item => Item {
    position: item.position.map(x => times_two_to(x, distance_exponent)),
    importance: times_two_to(item.importance, importance_exponent),
    is_finished: item.is_finished,
  })

  expect coarse.order(items, ties: ties) == model_order(points, ties).map(pick => Pick {
    index: pick.index,
    worst_distance: times_two_to(pick.worst_distance, distance_exponent),
  })
}

// The indexes are listed backward, and one of them twice, since neither should matter.
fn finished_indexes(points: [Point]) -> List<Int> {
  indexes = List.filled_by(points.size, index => index).filter(index => points[index].is_finished)
  indexes.reversed() + indexes.first_items(1)
}

test "the order by key matches the model" (samples: List<Sample>, limit: Limit?, draws: List<u8>) {
  ties = each(Ties.all)
  points = points_of(samples, 1)
  keys = points.map(point => F64(point.position[0]))
  importance = points.map(point => F64(point.importance))
  first = named_among(points, draws.first_items(each(0, 3)))
  picks = coarse.order_by_key(keys, finished_indexes(points), importance, limit, ties, first)
  expect picks == model_order(points, ties, first).first_items(limit else points.size)
}

test "the order by index matches the model" (
  samples: List<Sample>,
  limit: Limit?,
  draws: List<u8>,
) {
  ties = each(Ties.all)
  var points = points_of(samples, 1)
  for index in 0..points.size { points[index].position = [index] }
  importance = points.map(point => F64(point.importance))
  first = named_among(points, draws.first_items(each(0, 3)))
  picks =
    coarse.order_by_index(points.size, finished_indexes(points), importance, limit, ties, first)
  expect picks == model_order(points, ties, first).first_items(limit else points.size)
}

test "every unfinished item appears exactly once" (samples: List<Sample>, dimensions: Dimensions) {
  ties = each(Ties.all)
  points = points_of(samples, dimensions)
  expect coarse.order(items_of(points), ties: ties).map(pick => pick.index).sorted()
    == unfinished(points)
}

test "the worst distance never grows" (samples: List<Sample>, dimensions: Dimensions) {
  ties = each(Ties.all)
  picks = coarse.order(items_of(points_of(samples, dimensions)), ties: ties)
  for at in 1..picks.size {
    expect picks[at].worst_distance <= picks[at - 1].worst_distance
  }
}

test "fewer picks are a prefix" (samples: List<Sample>, dimensions: Dimensions, limit: u8) {
  ties = each(Ties.all)
  items = items_of(points_of(samples, dimensions))
  expect coarse.order(items, Size(limit), ties)
    == coarse.order(items, ties: ties).first_items(limit)
}

test "a run that's stopped and resumed does the rest in the same order" (
  samples: List<Sample>,
  dimensions: Dimensions,
  stop: u8,
) {
  ties = each(Ties.all)
  var items = items_of(points_of(samples, dimensions))
  whole = coarse.order(items, ties: ties)
  done = whole.first_items(stop)
  for pick in done { items[pick.index].is_finished = true }
  expect coarse.order(items, ties: ties) == whole[done.size..]
}

test "where all positions differ, shuffling the list doesn't alter the positions that are picked" (
  samples: List<Sample>,
  dimensions: Dimensions,
  seed: u32,
) {
  ties = each(Ties.all)
  var items = items_of(points_of(samples, dimensions)).sorted_by(item => item.position[..])
  items.dedup_by(item => item.position)
  named = items.last_items(each(0, 2)).map(item => item.position)
  before = picked_positions(items, ties, named)

  var rng = random.new(seed)
  rng.shuffle(edit items)
  expect picked_positions(items, ties, named) == before
}

fn picked_positions(items: [Item], ties: Ties, named: [List<F64>]) -> List<List<F64>> {
  positions = items.map(item => item.position)
  first = named.map(position => Int(positions.find(position) else panic("it isn't an item's")))
  coarse.order(items, ties: ties, first: first).map(pick => positions[pick.index])
}
