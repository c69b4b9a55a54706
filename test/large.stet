// Orders lists that are too long for a plain scan, and checks what can be checked at that size.
import coarse { Item, Ties }

data Broken { rule: Text }

fn check(items: [Item], ties: Ties, last_gap: F64) {
  picks = coarse.order(items, ties: ties)
  unfinished = List.filled_by(items.size, at => Size(at)).filter(at => not items[at].is_finished)
  if picks.map(pick => pick.index).sorted() != unfinished {
    fail Broken { rule: "every unfinished item appears once" }
  }

  if not picks.map(pick => -pick.worst_distance).is_sorted() {
    fail Broken { rule: "the worst distance never grows" }
  }

  if picks[picks.size - 2].worst_distance != last_gap {
    fail Broken { rule: "the last pick is next to an earlier one" }
  }

  if coarse.order(items, 1000, ties) != picks[..1000] {
    fail Broken { rule: "fewer picks are a prefix" }
  }

  var resumed = copy items
  stop = picks.size / 3
  for pick in picks[..stop] { resumed[pick.index].is_finished = true }
  if coarse.order(resumed, ties: ties) != picks[stop..] {
    fail Broken { rule: "a resumed run does the rest" }
  }
}

fn main() {
  count = 200_000
  line = List.filled_by(count, at => Item { position: [F64(at)], is_finished: at < count / 2 })
  picture = List.filled_by(count, at => Item { position: [F64(at % 500), F64(at / 500)] })
  for ties in Ties.all {
    check(line, ties, 1.0)
    check(picture, ties, 1.0)
    check(List.filled(count, Item { position: [1.0, 2.0] }), ties, 0.0)
  }
}
