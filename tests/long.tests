// Long lists that importance or named items could make slow, with orders that were worked out
// elsewhere.
import coarse { Item, Pick }
import /bench/inputs
import ./helpers { indexes, order_within }

fn expect_near(picks: [Pick], distances: [F64], tolerance: F64) {
  for at, distance in distances {
    expect (picks[at].worst_distance - distance).abs() <= tolerance
  }
}

test "a sweep of four parameters, whose importance halves on the way to one far value" {
  set_time_limit(120s)
  picks = order_within(15s, inputs.sweep(18, 1000))
  expect indexes(picks[..4]) == [0, 104958, 2898, 52164]
  expect_near(picks, [1000.433, 1000.176, 1000.176, 1000.176], 0.0005)
}

test "a grid of magnitudes and angles, whose importance grows outward" {
  set_time_limit(120s)
  picks = order_within(15s, inputs.rings(300 * 300, angles: 300))
  expect indexes(picks[..4]) == [89999, 89910, 89955, 89821]
  expect_near(picks, [19395.31, 17281.35, 17281.35, 11563.96], 0.005)
}

test "naming the coarse end of a log-spaced sweep" {
  set_time_limit(120s)
  first = inputs.indexes_below(2500)
  picks = order_within(5s, inputs.log_spaced(250_000), first: first)
  expect indexes(picks[..2502]) == first + [249999, 15042]
  expect_near(picks[2499..], [0.871011, 0.435503], 0.0000005)
}

test "naming the opening of a shot that moves and then stands still" {
  set_time_limit(120s)
  first = inputs.indexes_below(2500)
  picks = order_within(5s, inputs.shot(250_000), first: first)
  expect indexes(picks[..2503]) == first + [125000, 63749, 33124]
  expect picks[0].worst_distance == 125000.0
  expect_near(picks[2499..], [122501.0, 61250.0, 30625.0, 30625.0], 0.0)
  expect picks[125001..]
    == List.filled_by(124999, at => Pick { index: 125001 + at, worst_distance: 0.0 })
}

// With none named, this counts as 12 s.
test "naming a baseline and a near copy, among 20,000 points in 12 dimensions" {
  set_time_limit(120s)
  expect indexes(order_within(20s, inputs.near_copy(20_000), first: [0, 1])[..2]) == [0, 1]
}
