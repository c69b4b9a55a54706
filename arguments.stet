// Checks a call's arguments, and turns keys into items. Every Problem comes from here.
part of coarse

fn check_items(items: [Item]) fails Problem {
  claim succeeds == are_acceptable(items)
  claim if fails problem { is_earliest_item_problem(problem, items) }

  for index, item in items {
    if item.position.size != items[0].position.size { fail :mixed_dimensions(index) }
    if not item.position.all(is_coordinate) { fail :bad_position(index) }

    // The upper limit keeps an importance times a distance from overflowing.
    if not (0.0 <= item.importance <= 1e130) { fail :bad_importance(index) }
  }
}

fn check_first(first: [Int], count: Size) fails Problem {
  claim succeeds == are_indexes(first, count)
  claim if fails problem { is_earliest_stray(problem, first, count) }

  for index in first {
    if not (0 <= index < count) { fail :no_such_first_item(index) }
  }
}

fn items_of_keys(keys: [F64], finished: [Int], importance: [F64]?) -> List<Item> fails Problem {
  claim succeeds == lists_fit(keys.size, finished, importance)
  claim if fails problem { is_earliest_misfit(problem, keys.size, finished) }
  claim if succeeds { identical(result, keyed_items(keys, finished, importance)) }

  var items = keys.map(key => Item { position: [key] })
  for at, index in finished {
    // `stet add` proves this again with only a short search, which needs both loops' invariants.
    invariant identical(items, keyed_items(keys, finished[..at], none))

    edit item = items.get(index) else fail :no_such_item(index)
    item.is_finished = true
  }

  if importance is some(weights) {
    if weights.size != items.size { fail :wrong_importance_count }
    for index, weight in weights {
      // The items before `index` have their importance.
      invariant identical(items, keyed_items(keys, finished, weights[..index]))

      items[index].importance = weight
    }
  }

  items
}
