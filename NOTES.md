# Notes

## Open questions about the spec
- **What does "by position or by key" mean?** It's read as an item's place in the list, or a number that the caller works out for it. A position may also have several coordinates, since a picture has two and a sweep has one for each parameter.
- **How does importance count?** An item's distance is multiplied by it. The worst remaining distance stays a plain distance, without importance.
- **Where does the order start when nothing is finished?** Every item is then infinitely far away, so the tie goes to the lowest position. The order starts at one end, and not in the middle.
- **What is a round?** It's read as the next picks, one for each worker.
- **Should gaps that are only equal in decimal tie?** They don't, since distances are rounded as F64s are. With 0.3 finished, 0.4 goes before 0.2. A tolerance would tie them, but a pick would then not always be the farthest.
- **Should a coordinate that's nearer to 0 than 1e-130 be refused?** It is, so one key of 1e-200 fails the whole call. It could be taken as 0, but such items would then silently tie.
- **Should `order_by_index` handle a huge `count` with a small `limit`?** It makes every item first, so three picks from ten million take 6 s and 2.6 GB. Without importances it could work from the gaps alone, by a second algorithm.

## Rules that must always hold
1. Every unfinished item appears exactly once, and a finished item never does.
2. Without importance, each pick is as far as possible from the earlier picks and the finished items, and a tie goes to the lowest position.
3. The distance reported after a pick is the true worst remaining distance.
4. The worst remaining distance never grows.
5. Asking for fewer picks gives a prefix.
6. Grouping picks into rounds loses none, repeats none and keeps their order.
7. Every item is checked, even if it's finished or the limit is 0, and the first bad one is reported.
8. Ordering by key or by index follows the same rules, as if each item had that number as its position.
9. A run that's stopped, and resumed with its picks marked as finished, does the rest in the same order and with the same distances.
10. No input that fits the parameters' types makes a call panic or hang, unless memory runs out.
11. However small an item's importance and distance are, their product doesn't vanish.
12. Steep importance alone doesn't make a long list take quadratic time.

## Other rules
- If an item has several faults, its number of coordinates is reported first, then its position, and then its importance.
- With keys or indexes, the first bad index in `finished` is reported first, then a wrong number of importances, and only then a bad item.
- Listing an index as finished twice is the same as listing it once.
