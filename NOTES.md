# Notes

## Rules that must always hold
These hold for every call, with either kind of `ties` and any `first`. An item is *named* if it's listed in `first`, and *done* if it's finished or picked.
1. **Each item once.** Every unfinished item appears exactly once, and a finished item never does.
2. **Named items.** They're picked before any other, in the order listed, whatever their distance or importance. Each has its worst distance, covers its surroundings, counts toward the limit and counts as done in its halves. One that's finished is skipped, and a repeated one goes where it's first listed. Neither is refused, and what's skipped uses none of the limit.
3. **The other picks.** Without importance, each is as far as possible from the items that are done. With it, each is the best by distance and importance, and their product doesn't vanish, however small they are.
4. **Ties.** `ties` only chooses among the best. By default, a tie goes to the lowest position, and then to the lowest index. A balanced tie never goes to a half that has more items done than its other half, while that other half has a tied item, and the lower half wins if they have equally many done. The halves are made from all the items, by position and index alone.
5. **The worst distance.** The one that's reported after a pick is the true worst remaining distance, and it never grows.
6. **Stopping and resuming.** Asking for fewer picks gives a prefix. A run that's resumed with its picks marked as finished does the rest in the same order, with the same distances.
7. **Shuffling.** Where all positions differ, shuffling the list doesn't alter which positions are picked, or their order, so long as the same items are named.
8. **Keys and indexes.** Ordering by key or by index follows the same rules, as if each item had that number as its position.
9. **Rounds.** Grouping picks into rounds loses none, repeats none and keeps their order.
10. **Refusals.** Every item and every index in `first` is checked, even if the item is finished or the limit is 0. The earliest bad item is reported. The earliest index in `first` that doesn't fit the list is reported only if the call has no other fault.
11. **No panics.** No input that fits the parameters' types makes a call panic or hang, unless memory runs out.
12. **Time.** Neither importance nor naming many items makes a long list take quadratic time, except in the two layouts that README.md lists under "Time and memory". In a sweep with a far value, a grid of magnitudes and angles, log-spaced keys or a shot that comes to rest, four times the items take at most about eight times as long. Naming a few dozen items, however near each other, makes a long list take at most about twice as long. Balanced ties take about n log n time wherever lowest ties do.

## Other rules
- If an item has several faults, its number of coordinates is reported first, then its position, and then its importance.
- Listing an index as finished twice is the same as listing it once.
