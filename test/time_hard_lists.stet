// Times four of the lists of tests/hard_lists.tests at full size. The longest takes about 10 s, and
// each would take several minutes in quadratic time.
import coarse { Item }
import /bench/inputs

data Broken { list: Text, rule: Text }

fn check(list: Str, items: [Item], first: [Int] = []) {
  start = Clock.monotonic()
  picks = coarse.order(items, first: first)
  if Clock.monotonic() - start > 120s { fail Broken { list, rule: "the time isn't quadratic" } }
  if picks.map(pick => Int(pick.index)).sorted() != inputs.indexes_below(items.size) {
    fail Broken { list, rule: "every item appears once" }
  }
}

fn main() {
  check("a sweep with a far value", inputs.sweep(25, 1000))
  check("rings", inputs.rings(600 * 600, angles: 600))
  check("log-spaced keys", inputs.log_spaced(1_000_000), inputs.indexes_below(10_000))
  check("a shot", inputs.shot(1_000_000), inputs.indexes_below(10_000))
}
