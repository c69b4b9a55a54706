// The basic facts about an item's gap, which the other proofs rest on: no item that's done is
// nearer than the gap, and one is just that far away, unless the gap is infinite.
part of coarse

spec fn is_apart_by(a: Item, b: Item, squared: F64) -> Bool {
  squared == squared_apart(a.position, b.position)
}

proof fn finished_gap_is_least(items: [Item], point: [F64]) {
  require is_point(point), every item in items { is_point(item.position) }

  spec least = squared_to_finished(items, point)
  claim least >= 0.0
  claim every item in items {
    if item.is_finished { least <= squared_apart(point, item.position) }
  }

  claim least == F64.infinity() or any item in items {
    item.is_finished and least == squared_apart(point, item.position)
  }

  if items.size > 0 { finished_gap_is_least(items[..items.size - 1], point) }
}

proof fn gap_is_least(items: [Item], picks: [Pick], index: Size) {
  require are_acceptable(items), index < items.size
  claim every done, item in items {
    if not is_left(items, picks, done) {
      squared_gap(items, picks, index) <= squared_apart(items[index].position, item.position)
    }
  }

  prove every item in items { is_point(item.position) }

  if picks.last() is some(last) { gap_is_least(items, picks[..picks.size - 1], index) }
}

proof fn gap_is_to_the_nearest(items: [Item], picks: [Pick], index: Size) {
  require are_acceptable(items), index < items.size

  spec gap = squared_gap(items, picks, index)
  claim gap >= 0.0
  claim gap == F64.infinity() or any done, item in items {
    not is_left(items, picks, done) and is_apart_by(items[index], item, gap)
  }

  prove every item in items { is_point(item.position) }
  if picks.last() is some(last) {
    gap_is_to_the_nearest(items, picks[..picks.size - 1], index)
  } else {
    finished_gap_is_least(items, items[index].position)
  }
}
