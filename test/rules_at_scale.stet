// Orders lists that are too long for a plain scan, and checks what can be checked at that size.
import coarse { Item, Ties }
import /bench/inputs

data Broken { rule: Text }

fn check(items: [Item], ties: Ties, first: [Int], last_gap: F64) {
  picks = coarse.order(items, none, ties, first)
  named = first.filter(index => not items[index].is_finished)
  if picks[..named.size].map(pick => Int(pick.index)) != named {
    fail Broken { rule: "the named items go first" }
  }

  unfinished = List.filled_by(items.size, at => Size(at)).filter(at => not items[at].is_finished)
  if picks.map(pick => pick.index).sorted() != unfinished {
    fail Broken { rule: "every unfinished item appears once" }
  }

  if not picks.map(pick => -pick.worst_distance).is_sorted() {
    fail Broken { rule: "the worst distance never grows" }
  }

  if picks[picks.size - 2].worst_distance != last_gap {
    fail Broken { rule: "the last pick is next to an earlier one" }
  }

  if coarse.order(items, 1000, ties, first) != picks[..1000] {
    fail Broken { rule: "fewer picks are a prefix" }
  }

  var resumed = copy items
  stop = picks.size / 3
  for pick in picks[..stop] { resumed[pick.index].is_finished = true }
  if coarse.order(resumed, none, ties, first) != picks[stop..] {
    fail Broken { rule: "a resumed run does the rest" }
  }
}

fn main() {
  count = 200_000
  line = List.filled_by(count, at => Item { position: [F64(at)], is_finished: at < count / 2 })
  picture = inputs.picture(500, count / 500)
  for ties in Ties.all {
    for named_count in [0, 48] {
      first = List.filled_by(named_count, at => at * count / 48)
      check(line, ties, first, 1.0)
      check(picture, ties, first, 1.0)
      check(List.filled(count, Item { position: [1.0, 2.0] }), ties, first, 0.0)
    }
  }
}
