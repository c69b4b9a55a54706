// Divides the items into the halves that balanced ties go by.
part of coarse

// An item in a group that's being lined up. Sorting these is much quicker than looking up
// positions.
data Member { coordinate: F64, rank: Size, index: Size }

// Lists every index, so that each group is a run, with its lower half first.
fn indexes_by_halves(items: [Item]) -> List<Size> {
  var ranks = List.filled(items.size, Size(0))
  for rank, index in indexes_by_position(items) { ranks[index] = rank }

  var ranked = List<Size>()
  add_halves(items, ranks, List.filled_by(items.size, index => Size(index)), edit ranked)
  ranked
}

// `ranks` has each item's place by position, and then by index.
fn add_halves(items: [Item], ranks: [Size], group: [Size], edit ranked: List<Size>) {
  decreases group.size

  if group.size < 2 { return ranked.extend(group) }

  line = line_up(items, ranks, group)
  middle = lower_size(line.size)
  add_halves(items, ranks, line[..middle], edit ranked)
  add_halves(items, ranks, line[middle..], edit ranked)
}

fn line_up(items: [Item], ranks: [Size], group: [Size]) -> List<Size> {
  var bounds = Bounds.of_point(items[group[0]].position)
  for index in group { bounds.include(items[index].position) }

  // There's no widest axis if the items are all in one place, and then their ranks decide.
  widest = bounds.widest_axis()
  var members = group.map(index => Member {
    coordinate: if widest is some(axis) { items[index].position[axis] } else { 0.0 },
    rank: ranks[index],
    index,
  })

  members.sort_with(is_ahead)
  members.map(member => member.index)
}

fn is_ahead(a: Member, b: Member) -> Bool {
  a.coordinate < b.coordinate or (a.coordinate == b.coordinate and a.rank < b.rank)
}
