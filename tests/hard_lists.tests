// Five particular lists that importance or named items could make slow. Each test limits the steps,
// and checks the opening picks, which follow from the rules as its comment explains.
import coarse { Item, Pick }
import /bench/inputs
import ./helpers { indexes, order_within }

fn expect_near(picks: [Pick], distances: [F64], tolerance: F64) {
  for at, distance in distances {
    expect (picks[at].worst_distance - distance).abs() <= tolerance
  }
}

// The picks have the fourth parameter at 0, where importance is greatest. In the other three
// they're at (0, 0, 0), the opposite corner (17, 17, 17), and then (0, 8, 17) and (8, 17, 0), which
// are the lowest of those that are √353 from the nearer corner. The worst item has the far value,
// so it's √(1000² + 3 × 17²) away, and then √(1000² + 353).
test "a sweep of four parameters, whose importance halves on the way to one far value" {
  set_time_limit(120s)
  picks = order_within(15s, inputs.sweep(18, 1000))
  expect indexes(picks[..4]) == [0, 104958, 2898, 52164]
  expect_near(picks, [1000.433, 1000.176, 1000.176, 1000.176], 0.0005)
}

// The picks are on the outer ring, whose radius r is about 9697.65 and whose importance grows with
// the angle. The last of its 300 angles starts, and the greatest importance times distance is then
// at angles 210, 255 and 121. The worst item is on that ring too, 150, 105, 105 and then 61 steps
// from the nearest pick, and k steps are 2r sin(πk / 300) apart.
test "a grid of magnitudes and angles, whose importance grows outward" {
  set_time_limit(120s)
  picks = order_within(15s, inputs.rings(300 * 300, angles: 300))
  expect indexes(picks[..4]) == [89999, 89910, 89955, 89821]
  expect_near(picks, [19395.31, 17281.35, 17281.35, 11563.96], 0.005)
}

// The last named key is about 0.871. The smallest key is farthest from it, and item 15042 is the
// nearest to halfway between those two.
test "naming the coarse end of a log-spaced sweep" {
  set_time_limit(120s)
  first = inputs.indexes_below(2500)
  picks = order_within(5s, inputs.log_spaced(250_000), first: first)
  expect indexes(picks[..2502]) == first + [249999, 15042]
  expect_near(picks[2499..], [0.871011, 0.435503], 0.0000005)
}

// The last named key is 2499. Item 125000 is the earliest with the farthest key, and the next picks
// halve the gap between those two. The items that repeat its key come last, in the list's order.
test "naming the opening of a shot that moves and then stands still" {
  set_time_limit(120s)
  first = inputs.indexes_below(2500)
  picks = order_within(5s, inputs.shot(250_000), first: first)
  expect indexes(picks[..2503]) == first + [125000, 63749, 33124]
  expect picks[0].worst_distance == 125000.0
  expect_near(picks[2499..], [122501.0, 61250.0, 30625.0, 30625.0], 0.0)
  expect picks[125001..]
    == List.filled_by(124999, at => Pick { index: 125001 + at, worst_distance: 0.0 })
}

// With none named, this counts as 12 s.
test "naming a baseline and a near copy, among 20,000 points in 12 dimensions" {
  set_time_limit(120s)
  expect indexes(order_within(20s, inputs.near_copy(20_000), first: [0, 1])[..2]) == [0, 1]
}
