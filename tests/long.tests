// Long lists that importance or named items could make slow, with orders that were worked out
// elsewhere. The limits on CPU time count steps, which take a fraction of that time in a build.
import coarse { Item, Pick }
import random
import tasks

// Also expects every item to be picked once.
fn order_within(time: Duration, items: [Item], first: [Int] = []) -> List<Pick> {
  limits = tasks.Limits { cpu: :total(time) }
  picks = tasks.isolated(limits: limits, () => coarse.order(items, first: first))
  expect indexes(picks).sorted() == List.filled_by(items.size, at => at)
  picks
}

fn indexes(picks: [Pick]) -> List<Int> { picks.map(pick => Int(pick.index)) }

fn expect_near(picks: [Pick], distances: [F64], tolerance: F64) {
  for at, distance in distances {
    expect (picks[at].worst_distance - distance).abs() <= tolerance
  }
}

test "a sweep of four parameters, whose importance halves on the way to one far value" {
  set_time_limit(120s)
  s = 18
  items = List.filled_by(s * s * s * s, i => {
    k = i % s
    position = [i / (s * s * s), i / (s * s) % s, i / s % s, if k == s - 1 { 1000 } else { k }]
    Item { position: position.map(x => F64(x)), importance: F64(0.5).powi(k) }
  })

  picks = order_within(15s, items)
  expect indexes(picks[..4]) == [0, 104958, 2898, 52164]
  expect_near(picks, [1000.433, 1000.176, 1000.176, 1000.176], 0.0005)
}

// With none named, this counts as 12 s.
test "naming a baseline and a near copy, among 20,000 points in 12 dimensions" {
  set_time_limit(120s)
  var rng = random.new(1)
  var items = List.filled_by(20_000, _ => Item { position: List.filled_by(12, _ => rng.float()) })
  items[1] = items[0]
  items[1].position[0] *= 1.01
  expect indexes(order_within(20s, items, [0, 1])[..2]) == [0, 1]
}
