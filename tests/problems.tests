// Which problem is reported, wherever the bad items are and however many there are.
import coarse { Item, Problem }

// An item with several faults is reported for the first of them in this list.
type Fault = extra_coordinate | coordinate | importance

fn good_items() -> List<Item> { List.filled_by(5, at => Item { position: [F64(at), 1.0] }) }

fn spoil(edit item: Item, fault: Fault) {
  match fault {
    :extra_coordinate => item.position.push(0.0)
    :coordinate => item.position[1] = F64.nan()
    :importance => item.importance = -1.0
  }
}

fn problem_for(fault: Fault, index: Int) -> Problem {
  match fault {
    :extra_coordinate => :mixed_dimensions(index)
    :coordinate => :bad_position(index)
    :importance => :bad_importance(index)
  }
}

fn problem_of(items: [Item], limit: Size? = none) -> Problem? {
  _ = coarse.order(items, limit) catch problem { return problem }
  none
}

test "the first of two bad items is reported, whatever is wrong with each" {
  earlier = each(1..4)
  (fault, later_fault) = (each(Fault.all), each(Fault.all))
  var items = good_items()
  spoil(edit items[earlier], fault)
  spoil(edit items[each(earlier + 1..5)], later_fault)
  expect problem_of(items) == problem_for(fault, earlier)
}

test "a bad item is reported even if it's finished, or no pick is asked for" {
  (at, fault) = (each(1..5), each(Fault.all))
  var items = good_items()
  spoil(edit items[at], fault)
  items[at].is_finished = each(false, true)
  expect problem_of(items) == problem_for(fault, at)
  expect problem_of(items, limit: 0) == problem_for(fault, at)
}

test "item 0 is checked too, and sets the number of coordinates" {
  fault = each(Fault.all)
  var items = good_items()
  spoil(edit items[0], fault)
  expect problem_of(items) == problem_for(fault, if fault is :extra_coordinate { 1 } else { 0 })
}

test "an item with too few coordinates is refused" {
  var items = good_items()
  items[3].position.truncate(each(0, 1))
  expect coarse.order(items) fails :mixed_dimensions(3)
}

test "an item with two faults is reported for the earlier kind" {
  earlier = each(0..2)
  var items = good_items()
  spoil(edit items[2], Fault.all[earlier])
  spoil(edit items[2], Fault.all[each(earlier + 1..3)])
  expect problem_of(items) == problem_for(Fault.all[earlier], 2)
}

test "with keys, the finished list is checked first, then the importances' count, then the items" {
  keys: List<F64> = [0.0, 1.0, 2.0, F64.nan(), F64.nan()]
  expect coarse.order_by_key(keys, [1, 9, -1, 5], [1.0]) fails :no_such_item(9)
  expect coarse.order_by_key(keys, [3], [1.0]) fails :wrong_importance_count
  expect coarse.order_by_key(keys, [3], [1.0, 1.0, 1.0, 1.0, -1.0]) fails :bad_position(3)
  expect coarse.order_by_key(keys, [3], [1.0, 1.0, -1.0, 1.0, 1.0]) fails :bad_importance(2)
  expect coarse.order_by_index(4, [2], [1.0, 1.0, -1.0, -1.0], limit: 0) fails :bad_importance(2)
}
