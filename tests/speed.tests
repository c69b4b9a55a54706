// Limits the steps for whole families of layouts, importances and named items, with both kinds of
// ties. Long lists have to be ordered in about n log n time.
import coarse { Item, Ties }
import math { tau }
import random
import /bench/inputs
import ./helpers { order_within }

const side = 250
const count = side * side

// An item takes about 5us with equal importances, and over 80us with steep ones in four dimensions.
const time_per_item = 120us

fn expect_quick(items: [Item], first: [Int] = [], time: Duration = time_per_item) {
  order_within(time * items.count(item => not item.is_finished), items, each(Ties.all), first)
}

test "a picture that matters most at its center" {
  expect_quick(inputs.picture(side, side).map(pixel => {
    (x, y) = (pixel.position[0] - F64(side / 2), pixel.position[1] - F64(side / 2))
    Item { position: [x, y], importance: (-(x * x + y * y) / 100.0).exp() }
  }))
}

test "a fine sweep that matters, beside a coarse one that doesn't" {
  fine = List.filled_by(count / 2, at => Item { position: [-F64(at) / F64(count)] })
  expect_quick(
    fine + List.filled_by(count / 2, at => Item { position: [F64(at)], importance: 0.0 })
  )
}

type Layout = picture | even_line | decades | zoomed | half_repeated
type Falloff = level | cliff | power | bell | well
type Percent = Int where 0 <= it <= 100
type Doublings = Int where 0 <= it <= 8

fn position_in(layout: Layout, at: Int) -> List<F64> {
  beyond_half = F64(at - count / 2)
  match layout {
    :picture => inputs.pixel_position(at, side)
    :even_line => [F64(at)]
    :decades => [F64(10).pow(9.0 * F64(at) / F64(count))]
    :zoomed => [max(beyond_half, beyond_half / F64(count))]
    :half_repeated => [max(beyond_half, 0.0)]
  }
}

// `away` is the distance from the focus, in widths.
fn importance_at(falloff: Falloff, away: F64) -> F64 {
  match falloff {
    :level => 1.0
    :cliff => if away < 1.0 { 1.0 } else { 0.0 }
    :power => (1.0 + away).powi(-4)
    :bell => (-away * away).exp()
    :well => min(away, 290.0).exp()
  }
}

fn landscape(layout: Layout, falloff: Falloff, focus: Percent, width: F64) -> List<Item> {
  center = position_in(layout, (count - 1) * focus / 100)
  List.filled_by(count, at => {
    position = position_in(layout, at)
    var away = 0.0
    for axis, x in position { away = away.hypot((x - center[axis]) / width) }
    Item { position, importance: importance_at(falloff, away) }
  })
}

test "no layout and no shape of importance makes the order slow" (
  layout: Layout,
  falloff: Falloff,
  focus: Percent,
  doublings: Doublings,
) {
  set_time_limit(240s)
  expect_quick(landscape(layout, falloff, focus, F64(2).powi(doublings)))
}

table Sweep | parameters: Size | values: Int {
  of_two    | 2                | 200
  of_three  | 3                | 36
  of_four   | 4                | 15
  of_five   | 5                | 9
}

// The items with the far value wait, and are about equally far from a whole layer of picks.
test "a sweep whose importance falls on the way to a far value, in its first or last parameter" {
  set_time_limit(240s)
  sweep = each(Sweep.all)
  (axis, far) = each((0, 300.0), (sweep.parameters - 1, 1e5))
  expect_quick(List.filled_by(sweep.values.pow(sweep.parameters), at => {
    var position =
      List.filled_by(sweep.parameters, n => F64(at / sweep.values.pow(n) % sweep.values))
    importance = F64(0.25).pow(position[axis])
    if position[axis] == F64(sweep.values - 1) { position[axis] = far }
    Item { position, importance }
  }))
}

// Correcting the crowd's distances one at a time, after each step toward it, would be slow.
test "picks that keep coming nearer to a crowd that doesn't matter" {
  expect_quick(landscape(each(:zoomed, :half_repeated), :bell, each(75, 100), 128.0))
}

// The corners make the line's noise decide its halves, so each half is scattered all along it.
test "a noisy line, among finished corners that are far away in many dimensions" {
  var rng = random.new(1), items = List<Item>()
  for at in 0..count / 2 {
    noise = List.filled_by(12, _ => rng.float() / 100.0)
    corner = List.filled_by(12, _ => if rng.chance(0.5) { 1e9 } else { -1e9 })
    items.push(Item { position: [F64(at)] + noise, is_finished: at % 1000 == 0 })
    items.push(Item { position: [F64(at)] + corner, is_finished: true })
  }

  expect_quick(items)
}

// The center is slow to measure, since the whole ring is about equally far from it. It's the lowest
// of the ties, but its half has the most done, so balanced ties leave it waiting.
test "the center of an important ring, which ties with a long row" {
  ring = List.filled_by(count / 2, at => {
    angle = tau * F64(at) / F64(count / 2)
    Item { position: [1.000001 * angle.cos(), 1.000001 * angle.sin()], importance: 1e9 }
  })

  center = Item { position: [0.0, 0.0] }
  touching = Item { position: [0.0, 1.0], is_finished: true }
  row = List.filled_by(count, at => Item { position: [F64(at + 9), 0.0], is_finished: at % 2 == 0 })
  expect_quick(ring + [center, touching] + row)
}

// About what an item takes with equal importances, and none named.
table usual_time(layout: Layout, ties: Ties) -> Duration {
  :picture | :lowest   => 6us
  :picture | :balanced => 18us
  _        | :lowest   => 4us
  _        | :balanced => 13us
}

// Neighbors leave distances that are far too large, and each step of a sweep nears all the rest.
test "naming a few dozen items, close together or in a sweep, at most doubles the work" {
  (layout, ties) = (each(Layout.picture, Layout.even_line, Layout.half_repeated), each(Ties.all))
  step = each(1, count / 48)
  (items, first) = (landscape(layout, :level, 0, 1.0), List.filled_by(48, at => at * step))
  order_within(usual_time(layout, ties) * count * 2, items, ties, first)
}

test "naming every item twice over, from one side to the other" {
  set_time_limit(120s)
  items = landscape(each(:picture, :even_line, :half_repeated), :level, 0, 1.0)
  expect_quick(items, List.filled_by(2 * count, at => at % count))
}

// Each pick comes nearer to about half of the middle, where the worst distance is. Measuring an
// item there means visiting a whole ring, so an item takes up to 145us.
test "rings that importance fills in from the outside" {
  set_time_limit(240s)
  (angles, steepness) = (each(100, 250, 1000), each(200.0, 700.0))
  expect_quick(inputs.rings(count, angles, steepness), time: 180us)
}

// Each of these ends in a crowd.
type Approach = log_line | log_picture | inward_rings | still_shot | shaky_shot | helix

fn position_along(approach: Approach, at: Int, edit rng: random.Rng) -> List<F64> {
  moved = F64(min(at, count / 2))
  match approach {
    :log_line => position_in(:decades, count - at)
    :log_picture => position_in(:picture, at).map(x => F64(0.95).pow(x))
    :inward_rings => inputs.ring_position(count - 1 - at, count, side)
    :still_shot => [moved]
    :shaky_shot => [moved + rng.float(), 0.7 * moved + rng.float(), -0.4 * moved + rng.float()]
    :helix => [100.0 * (moved / 50.0).cos(), 100.0 * (moved / 50.0).sin(), moved]
  }
}

test "naming many items on the way to a crowd" {
  set_time_limit(240s)
  (approach, step) = (each(Approach.all), each(1, 10))
  var rng = random.new(1)
  items = List.filled_by(count, at => Item { position: position_along(approach, at, edit rng) })
  expect_quick(items, List.filled_by(count / 10, at => at * step))
}

// About what each of 2,000 random points takes, with none named.
table Space | dimensions: Size | usual_time: Duration {
  roomy     | 8                | 70us
  wide      | 12               | 150us
  vast      | 30               | 340us
}

// Searching the picks is slow here, and one pick with a short reach is no reason to search them
// all.
test "in many dimensions, naming items and near copies of them at most doubles the work" {
  (space, pairs, spread, ties) = (each(Space.all), each(1, 24), each(0.0, 9.0), each(Ties.all))
  var rng = random.new(1), items = List<Item>()
  for _ in 0..2000 {
    position = List.filled_by(space.dimensions, _ => rng.float())
    items.push(Item { position, importance: 1.0 + spread * rng.float() })
  }

  for pair in 0..pairs {
    items[2 * pair + 1].position = items[2 * pair].position
    items[2 * pair + 1].position[0] *= 1.01
  }

  first = List.filled_by(2 * pairs, at => at)
  order_within(space.usual_time * items.size * 2, items, ties, first)
}
