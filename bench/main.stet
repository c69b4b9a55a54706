// Times the package on large inputs, including shapes that would be slow for a simpler design.
import coarse { Item, Ties }
import ./inputs { cloud, line, picture }

fn time(name: Str, items: [Item], first: [Int] = []) {
  for ties in Ties.all {
    start = Clock.monotonic()
    picks = coarse.order(items, ties: ties, first: first)
    elapsed = Clock.monotonic() - start
    Console.print("{name}, {ties.name}: {picks.size.with_commas()} picks in {elapsed.ms()} ms")
  }
}

fn half_finished(take items: List<Item>) -> List<Item> {
  for at in 0..items.size / 2 { items[at].is_finished = true }
  items
}

fn with_fading_importance(take items: List<Item>) -> List<Item> {
  for at in 0..items.size {
    items[at].importance = (-700.0 * F64(at) / F64(items.size)).exp()
  }

  items
}

fn with_bright_spot(take items: List<Item>) -> List<Item> {
  for edit item in items {
    radius = (item.position[0] - 960.0).hypot(item.position[1] - 540.0)
    item.importance = (-(radius / 50.0).powi(2)).exp()
  }

  items
}

fn main() {
  time("a line", line(1_000_000))
  time("a line, half finished", half_finished(line(1_000_000)))
  time("a line, with fading importance", with_fading_importance(line(1_000_000)))
  time("a line, with 50 named", line(1_000_000), List.filled_by(50, at => at * 20_000))
  time("a line, all named", line(1_000_000), List.filled_by(1_000_000, at => at))
  time("one position", cloud(1_000_000, 0))
  time("1920 by 1080 pixels", picture(1920, 1080))
  time("1920 by 1080 pixels, half finished", half_finished(picture(1920, 1080)))
  time("1920 by 1080 pixels, with a bright spot", with_bright_spot(picture(1920, 1080)))
  time("random points in 3 dimensions", cloud(1_000_000, 3))
  time("random points in 8 dimensions", cloud(100_000, 8))
  time("random points in 30 dimensions", cloud(20_000, 30))

  level = inputs.sweep(25, 24).map(item => Item { position: item.position })
  time("a sweep of 4 parameters", level)
  time("a sweep of 4 parameters, with halving importance", inputs.sweep(25, 24))
  time("a sweep of 4 parameters, with halving importance and a far value", inputs.sweep(25, 1000))
  time("rings, with importance that grows outward", inputs.rings(600 * 600, angles: 600))
  time("log-spaced keys, with 1% named", inputs.log_spaced(1_000_000), inputs.indexes_below(10_000))
  time(
    "a shot that comes to rest, with 1% named",
    inputs.shot(1_000_000),
    inputs.indexes_below(10_000),
  )
  time("1000 by 1000 pixels, all named", picture(1000, 1000), inputs.indexes_below(1_000_000))
  time("random points in 12 dimensions", inputs.near_copy(50_000))
  time("random points in 12 dimensions, with a near copy named", inputs.near_copy(50_000), [0, 1])
}
