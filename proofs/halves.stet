// Why the code's halves are those of the rules: a group has only one order that lines it up.
part of coarse

// `places` has a number for each item, and they're in order of position and index.
spec fn are_places(places: [Size], items: [Item]) -> Bool {
  places.size == items.size and every a in 0..items.size {
    every b in 0..items.size {
      (places[a] < places[b]) == is_lower(items, a, b) and (places[a] == places[b]) == (a == b)
    }
  }
}

spec fn is_group(group: [Size], items: [Item]) -> Bool {
  (every index in group { index < items.size }) and every later in 0..group.size {
    every earlier in 0..later { group[earlier] != group[later] }
  }
}

spec fn is_member(member: Member, items: [Item], places: [Size], axis: Int) -> Bool {
  member.index < places.size
    and member.place == places[member.index]
    and identical(member.coordinate, coordinate_of(positions_of(items), member.index, axis))
    and -1e130 <= member.coordinate <= 1e130
}

spec fn is_box_of(bounds: Bounds, points: [List<F64>], group: [Size]) -> Bool {
  bounds.is_ordered() and every axis in 0..bounds.low.size {
    identical(bounds.low[axis], lowest(points, group, axis))
      and identical(bounds.high[axis], highest(points, group, axis))
  }
}

spec fn is_in_line(line: [Size], points: [List<F64>], axis: Int) -> Bool {
  every later in 0..line.size {
    every earlier in 0..=later {
      precedes(points, axis, line[earlier], line[later]) == (earlier < later)
        and not precedes(points, axis, line[later], line[earlier])
    }
  }
}

proof fn inverse_has_the_order(by_position: [Size], places: [Size], items: [Item]) {
  require are_acceptable(items), is_ranking(by_position, items), is_by_position(by_position, items)
  require places.size == items.size, every place, index in by_position { places[index] == place }
  claim are_places(places, items)

  prove every a in 0..items.size { places[a] < items.size and by_position[places[a]] == a }
  prove every a in 0..items.size {
    every b in 0..items.size { (places[a] < places[b]) == is_lower(items, a, b) }
  }
}

proof fn box_has_the_widths(bounds: Bounds, points: [List<F64>], group: [Size], widest: Size?) {
  require is_box_of(bounds, points, group), bounds.is_widest(widest, bounds.low.size)
  require points.size > 0, points[0].size == bounds.low.size
  claim widest_axis_of(points, group) == (widest else 0)

  spec widths = range_list(0, bounds.low.size)
    .map(axis => highest(points, group, axis) - lowest(points, group, axis))
  prove every axis, width in widths { identical(width, bounds.width(axis)) }
  spec chosen = widest else 0
  if bounds.low.size > 0 {
    prove every other in widths { other <= widths[chosen] }
  }
}

proof fn sorting_lines_up(
  members: [Member],
  unsorted: [Member],
  line: [Size],
  group: [Size],
  items: [Item],
  places: [Size],
  axis: Int,
) {
  require are_places(places, items), is_group(group, items)
  require every member in unsorted { is_member(member, items, places, axis) }
  require is_permutation(members, unsorted)
  require every later in 0..members.size {
    every earlier in 0..later { not is_ahead(members[later], members[earlier]) }
  }

  require identical(group, unsorted.map(member => member.index))
  require identical(line, members.map(member => member.index))
  claim is_permutation(line, group) and is_group(line, items)
  claim identical(line, lined_up(positions_of(items), axis, group))

  // Comparing members is the same as comparing their items by the rules.
  prove is_in_line(line, positions_of(items), axis)

  only_one_line(line, group, positions_of(items), axis)
}

proof fn only_one_line(line: [Size], group: [Size], points: [List<F64>], axis: Int) {
  require is_permutation(line, group), is_in_line(line, points, axis)
  claim identical(line, lined_up(points, axis, group))
  decreases line.size

  if line.size > 0 {
    prove group.has(line[0])
    if group.find_where(a => every b in group { not precedes(points, axis, b, a) }) is some(at) {
      only_one_line(line[1..], group.without(at), points, axis)
    }
  }
}
