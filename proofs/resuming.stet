// Why a resumed run does the rest: it starts level with the whole run, and stays so.
part of coarse

proof fn the_rest_is_right(
  items: [Item],
  resumed: [Item],
  ties: Ties,
  first: [Int],
  whole: [Pick],
  stop: Int,
) {
  require are_acceptable(items), are_acceptable(resumed)
  require is_coarse_to_fine(items, whole, ties, first), is_complete(items, whole)
  require 0 <= stop <= whole.size, is_resumed(resumed, items, whole[..stop])

  spec rest = whole[stop..]
  claim is_coarse_to_fine(resumed, rest, ties, first) and is_complete(resumed, rest)

  prove every at, pick in rest {
    is_due(resumed, rest[..at], ties, first, pick.index)
      and is_worst_distance(resumed, rest[..at + 1], pick.worst_distance)
  } by {
    // The resumed run starts level with the whole one at `stop`, and each pick keeps it so.
    prove are_level(items, whole[..stop + at], resumed, rest[..at])
    level_due_picks_agree(items, whole[..stop + at], resumed, rest[..at], ties, first, pick.index)
    level_distances_agree(
      items,
      whole[..stop + at + 1],
      resumed,
      rest[..at + 1],
      pick.worst_distance,
    )
  }
}

proof fn is_prefix_of_whole(
  items: [Item],
  ties: Ties,
  first: [Int],
  whole: [Pick],
  some_picks: [Pick],
) {
  require are_acceptable(items),
    is_coarse_to_fine(items, whole, ties, first),
    is_complete(items, whole)
  require is_coarse_to_fine(items, some_picks, ties, first)
  claim some_picks.size <= whole.size and some_picks == whole[..some_picks.size]
  claim if is_complete(items, some_picks) { some_picks.size == whole.size }

  orders_agree(items, ties, first, some_picks, whole, min(some_picks.size, whole.size))
}

proof fn parts_make_the_whole(
  items: [Item],
  resumed: [Item],
  ties: Ties,
  first: [Int],
  whole: [Pick],
  done: [Pick],
  rest: [Pick],
) {
  require are_acceptable(items),
    is_coarse_to_fine(items, whole, ties, first),
    is_complete(items, whole)
  require is_coarse_to_fine(items, done, ties, first), is_resumed(resumed, items, done)
  require are_acceptable(resumed),
    is_coarse_to_fine(resumed, rest, ties, first),
    is_complete(resumed, rest)
  claim done.size <= whole.size and done == whole[..done.size] and rest == whole[done.size..]

  is_prefix_of_whole(items, ties, first, whole, done)
  the_rest_is_right(items, resumed, ties, first, whole, done.size)
  is_prefix_of_whole(resumed, ties, first, whole[done.size..], rest)
}
