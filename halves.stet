// Divides the items into the halves that balanced ties go by.
//
// An item's *place* is where it comes by position and then by index, and `places` has that for each
// index. Its *rank* is where it comes by halves, and `ranked` has the index for each rank.
part of coarse

// An item in a group that's being lined up. Sorting these is much quicker than looking up
// positions.
data Member { coordinate: F64, place: Size, index: Size }

// Lists every index, so that each group is a run, with its lower half first.
fn indexes_by_halves(items: [Item]) -> List<Size> {
  proved require are_acceptable(items)
  claim is_ranking(result, items) and identical(result, whole_group(items))

  by_position = indexes_by_position(items)
  var places = List.filled(items.size, Size(0))
  for place, index in by_position { places[index] = place }

  proof inverse_has_the_order(by_position, places, items)
  all = List.filled_by(items.size, index => Size(index))
  prove identical(all, every_index(items.size))
  var ranked = List<Size>()
  add_halves(items, places, all, edit ranked)
  prove is_permutation(ranked, all)
  ranked
}

fn add_halves(items: [Item], places: [Size], group: [Size], edit ranked: List<Size>) {
  proved require are_acceptable(items) and are_places(places, items) and is_group(group, items)
  claim identical(ranked, old ranked + by_halves(positions_of(items), group))
  claim is_permutation(by_halves(positions_of(items), group), group)
  decreases group.size

  if group.size < 2 { return ranked.extend(group) }

  line = line_up(items, places, group)

  // Slicing by the group's own size lets the compiler see how deep the recursion goes.
  middle = lower_size(group.size)
  add_halves(items, places, line[..middle], edit ranked)
  add_halves(items, places, line[middle..group.size], edit ranked)
}

fn line_up(items: [Item], places: [Size], group: [Size]) -> List<Size> {
  proved require are_acceptable(items) and are_places(places, items) and is_group(group, items)
  proved require not group.is_empty()
  spec points = positions_of(items)
  claim is_permutation(result, group) and is_group(result, items)
  claim identical(result, lined_up(points, widest_axis_of(points, group), group))

  axis = widest_axis(items, group)
  var members = group.map(index => Member {
    // Items with no coordinates have only their places to go by.
    coordinate: items[index].position.get(axis) else 0.0,
    place: places[index],
    index,
  })

  spec unsorted = members
  prove every member in unsorted { is_member(member, items, places, axis) }
  members.sort_with(is_ahead)
  line = members.map(member => member.index)
  proof sorting_lines_up(members, unsorted, line, group, items, places, axis)
  line
}

// If the items are all at one position, every axis is as wide as the first.
fn widest_axis(items: [Item], group: [Size]) -> Size {
  proved require are_acceptable(items) and is_group(group, items) and not group.is_empty()
  claim result == widest_axis_of(positions_of(items), group)

  var bounds = Bounds.of_point(items[group[0]].position)
  for at in 1..group.size {
    invariant bounds.fits(items[0].position.size)
      and is_box_of(bounds, positions_of(items), group[..at])

    bounds.include(items[group[at]].position)
  }

  widest = bounds.widest_axis()
  proof box_has_the_widths(bounds, positions_of(items), group, widest)
  widest else 0
}

fn is_ahead(a: Member, b: Member) -> Bool {
  a.coordinate < b.coordinate or (a.coordinate == b.coordinate and a.place < b.place)
}
