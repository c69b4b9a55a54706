# Notes

## Open questions about the spec
None.

## Rules that must always hold
These hold with either choice of `ties`, unless they name one, and with any `first`. A named item is one that's listed in `first`.
1. Every unfinished item appears exactly once, and a finished item never does, even if it's named.
2. Without importance, each pick that isn't named is as far as possible from the earlier picks and the finished items. With it, each such pick is the best by distance and importance. `ties` only chooses among the best.
3. The distance reported after a pick is the true worst remaining distance.
4. The worst remaining distance never grows.
5. Asking for fewer picks gives a prefix.
6. Grouping picks into rounds loses none, repeats none and keeps their order.
7. Every item is checked, even if it's finished or the limit is 0, and the first bad one is reported.
8. Ordering by key or by index follows the same rules, as if each item had that number as its position.
9. A run that's stopped, and resumed with its picks marked as finished, does the rest in the same order and with the same distances.
10. No input that fits the parameters' types makes a call panic or hang, unless memory runs out.
11. However small an item's importance and distance are, their product doesn't vanish.
12. Neither importance nor naming many items makes a long list take quadratic time, except in the two layouts that README.md lists under Time. In a sweep with a far value, a grid of magnitudes and angles, log-spaced keys or a shot that comes to rest, four times the items take at most about eight times as long.
13. Unless a call asks for balanced ties, a tie goes to the lowest position, and then to the lowest index.
14. With balanced ties, a pick that isn't named never comes from a half that has more items done than its other half, while that other half has an item tied with it. If they have equally many done, the lower half wins.
15. The halves are made from all the items, by position and index alone. Importance, what's finished, what's named and the limit don't alter them.
16. Where all positions differ, shuffling the list doesn't alter which positions are picked, or their order, so long as the same items are named.
17. Balanced ties take about n log n time wherever lowest ties do.
18. No other item is picked before a named one, and the named picks come in the order listed, whatever their distance or importance.
19. A named pick has its worst distance, covers its surroundings, counts toward the limit and counts as done in its halves. A named item that's finished is skipped, and a repeated one goes where it's first listed. Neither is refused, and what's skipped uses none of the limit.
20. An index in `first` that doesn't fit the list is refused, even if the limit is 0. The earliest listed is reported, and only if the call has no other fault.
21. Naming a few dozen items, however near each other, makes a long list take at most about twice as long.

## Other rules
- If an item has several faults, its number of coordinates is reported first, then its position, and then its importance.
- With keys or indexes, the first bad index in `finished` is reported first, then a wrong number of importances, and only then a bad item.
- Listing an index as finished twice is the same as listing it once.
- The worst remaining distance is a plain distance, without importance.
- With nothing finished or named, every item is infinitely far away, so the most important items tie for the first pick.
- Gaps tie only when they're equal as F64s compute them. With 0.3 finished, 0.4 goes before 0.2. The same goes for the widths of a group's axes.
