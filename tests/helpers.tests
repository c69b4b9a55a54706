// Helpers that the tests in this folder share.
import coarse { Item, Pick, Ties }
import tasks

pub fn indexes(picks: [Pick]) -> List<Int> { picks.map(pick => Int(pick.index)) }

pub fn distances(picks: [Pick]) -> List<F64> { picks.map(pick => pick.worst_distance) }

// Orders the items within this much CPU time, and expects each unfinished one to be picked once. A
// test counts CPU time in steps, so the limit doesn't depend on the machine. A build runs those
// steps in a fraction of that time.
pub fn order_within(
  time: Duration,
  items: [Item],
  ties: Ties = :lowest,
  first: [Int] = [],
) -> ignorable List<Pick> {
  limits = tasks.Limits { cpu: :total(time) }
  picks = tasks.isolated(limits: limits, () => coarse.order(items, none, ties, first))

  var times_done = items.map(item => if item.is_finished { 1 } else { 0 })
  for pick in picks { times_done[pick.index] += 1 }
  expect times_done.all(times => times == 1)
  picks
}
