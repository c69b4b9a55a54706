// Long lists that importance or named items could make slow, with orders that were worked out
// elsewhere. The limits on CPU time count steps, which take a fraction of that time in a build.
import coarse { Item, Pick }
import math { tau }
import random
import tasks

// Also expects every item to be picked once.
fn order_within(time: Duration, items: [Item], first: [Int] = []) -> List<Pick> {
  limits = tasks.Limits { cpu: :total(time) }
  picks = tasks.isolated(limits: limits, () => coarse.order(items, first: first))
  expect indexes(picks).sorted() == List.filled_by(items.size, at => at)
  picks
}

fn indexes(picks: [Pick]) -> List<Int> { picks.map(pick => Int(pick.index)) }

fn expect_near(picks: [Pick], distances: [F64], tolerance: F64) {
  for at, distance in distances {
    expect (picks[at].worst_distance - distance).abs() <= tolerance
  }
}

test "a sweep of four parameters, whose importance halves on the way to one far value" {
  set_time_limit(120s)
  s = 18
  items = List.filled_by(s * s * s * s, i => {
    k = i % s
    position = [i / (s * s * s), i / (s * s) % s, i / s % s, if k == s - 1 { 1000 } else { k }]
    Item { position: position.map(x => F64(x)), importance: F64(0.5).powi(k) }
  })

  picks = order_within(15s, items)
  expect indexes(picks[..4]) == [0, 104958, 2898, 52164]
  expect_near(picks, [1000.433, 1000.176, 1000.176, 1000.176], 0.0005)
}

test "a grid of magnitudes and angles, whose importance grows outward" {
  set_time_limit(120s)
  s = 300
  items = List.filled_by(s * s, i => {
    (radius, angle) = (F64(10).pow(4.0 * F64(i / s) / F64(s)), tau * F64(i % s) / F64(s))
    importance = (-700.0 * (1.0 - F64(i) / F64(s * s))).exp()
    Item { position: [radius * angle.cos(), radius * angle.sin()], importance }
  })

  picks = order_within(15s, items)
  expect indexes(picks[..4]) == [89999, 89910, 89955, 89821]
  expect_near(picks, [19395.31, 17281.35, 17281.35, 11563.96], 0.005)
}

test "naming the coarse end of a log-spaced sweep" {
  set_time_limit(120s)
  (n, first) = (250_000, List.filled_by(2500, i => i))
  items = List.filled_by(n, i => Item { position: [F64(10).pow(-6.0 * F64(i) / F64(n))] })
  picks = order_within(5s, items, first)
  expect indexes(picks[..2502]) == first + [249999, 15042]
  expect_near(picks[2499..], [0.871011, 0.435503], 0.0000005)
}

test "naming the opening of a shot that moves and then stands still" {
  set_time_limit(120s)
  (n, first) = (250_000, List.filled_by(2500, i => i))
  picks = order_within(5s, List.filled_by(n, i => Item { position: [F64(min(i, n / 2))] }), first)
  expect indexes(picks[..2503]) == first + [125000, 63749, 33124]
  expect picks[0].worst_distance == 125000.0
  expect_near(picks[2499..], [122501.0, 61250.0, 30625.0, 30625.0], 0.0)
  expect picks[125001..]
    == List.filled_by(124999, at => Pick { index: 125001 + at, worst_distance: 0.0 })
}

// With none named, this counts as 12 s.
test "naming a baseline and a near copy, among 20,000 points in 12 dimensions" {
  set_time_limit(120s)
  var rng = random.new(1)
  var items = List.filled_by(20_000, _ => Item { position: List.filled_by(12, _ => rng.float()) })
  items[1] = items[0]
  items[1].position[0] *= 1.01
  expect indexes(order_within(20s, items, [0, 1])[..2]) == [0, 1]
}
