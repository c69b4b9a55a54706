// Orders the lists of tests/long.tests at full size. The longest takes about 10 s, and each would
// take several minutes in quadratic time.
import coarse { Item }
import /bench/lists

data Broken { list: Text, rule: Text }

fn check(list: Str, items: [Item], first: [Int] = []) {
  start = Clock.monotonic()
  picks = coarse.order(items, first: first)
  if Clock.monotonic() - start > 120s { fail Broken { list, rule: "the time isn't quadratic" } }
  if picks.map(pick => Int(pick.index)).sorted() != lists.opening(items.size) {
    fail Broken { list, rule: "every item appears once" }
  }
}

fn main() {
  check("a sweep with a far value", lists.sweep(25, 1000))
  check("rings", lists.rings(600))
  check("log-spaced keys", lists.log_spaced(1_000_000), lists.opening(10_000))
  check("a shot", lists.shot(1_000_000), lists.opening(10_000))
}
