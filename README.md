# coarse
This package reorders a list so that stopping at any point leaves an evenly spread selection. It suits a preview renderer or a slow parameter sweep, which may be stopped at any moment and whose partial results should cover the whole range. It works by picking, again and again, the item that's farthest from the earlier picks and from any items that are already finished.

## Ordering a list
Add the package to your program with `stet add DIR local/coarse`, where DIR is this folder. Then tell it how many items you have, and work through them in the order that it returns.

```stet
import local/coarse

fn main() {
  frames = ["a", "b", "c", "d", "e", "f", "g", "h", "i"]
  picks = coarse.order_by_index(frames.size)

  // This prints "a, i, e, c, g, b, d, f, h".
  Console.print(picks.map(pick => frames[pick.index]).join(", "))

  // This prints "After three picks, the worst distance is 2."
  Console.print("After three picks, the worst distance is {picks[2].worst_distance}.")
}
```

Each Pick has the item's `index` in your list, and the `worst_distance` that's left after it. That's the farthest that any remaining item is from its nearest picked or finished one, so you can stop once it's small enough.

If your items aren't evenly spaced, give each one a key, or a position in any number of dimensions. You can also say which items are finished or more important, and group the picks into rounds for parallel work.

```stet
import local/coarse { Item }

fn main() {
  // Item 0 is finished, and there are two workers. This prints
  // "[4, 3] leaves 2" and then "[2, 1] leaves 0".
  picks = coarse.order_by_key([1.0, 2.0, 3.0, 50.0, 100.0], finished: [0])
  for round in coarse.rounds(picks, 2) {
    Console.print("{round.indexes} leaves {round.worst_distance}")
  }

  // These items are in a plane, and the last is three times as important as the others.
  tiles = [
    Item { position: [0.0, 0.0], is_finished: true },
    Item { position: [3.0, 4.0] },
    Item { position: [0.0, -2.0], importance: 3.0 },
  ]

  // This prints "2 leaves 5".
  for pick in coarse.order(tiles, limit: 1) {
    Console.print("{pick.index} leaves {pick.worst_distance}")
  }
}
```

There are four calls, and the three that order a list need only their first argument. demo/main.stet is a longer example.

| Call | What it does |
|-|-|
| `order_by_index(count, finished, importance, limit, ties, first)` | It orders `count` items by their places in the list, as if each item's index were its key. |
| `order_by_key(keys, finished, importance, limit, ties, first)` | It orders a list by one number for each item. |
| `order(items, limit, ties, first)` | It orders Items. Each has a `position`, and may have an `importance` and `is_finished`. |
| `rounds(picks, size)` | It groups the picks into rounds of `size`, which has to be at least 1. The last round may be smaller. |

`finished` lists the indexes of the items that are already done, and `importance` has a number for every item. `limit` is the most picks that you want. `ties` is explained under **Balanced ties**, and `first` under **Items to do first**.

## What you can rely on
It's proved that every unfinished item appears exactly once, and that without importance or `first`, each pick is as far as possible from the items that are done. It's also proved that the worst distance is true and never grows, and that asking for fewer picks gives the start of the same order. The proofs take distances as F64 rounds them. The size of that rounding, the speed and the wording of the messages are only tested. **What's proved** and **What's only tested**, below, have the full lists.

## The rules in detail
- **Distances** are straight lines, and are computed in F64. Scale the dimensions to match, and pass logarithms for a parameter that spans several decades.
- **Ties** go to the lowest position, comparing the first coordinate first, and then to the lowest index, unless you pass `ties: :balanced`. Gaps tie only if they're equal as F64s compute them, so with 0.3 finished, 0.4 goes before 0.2.
- **Importance** multiplies an item's distance when picks are compared, but `worst_distance` is a plain distance. Importance is 1 unless you say otherwise, and items with 0 come last. If two products are equal, the more important item goes first, then the farther one, and only then does `ties` decide. With nothing finished or listed in `first`, every item is infinitely far away, so the most important items tie for the first pick.
- **To resume** a stopped run, call again with the same items, `ties` and `first`, and mark those that were done as finished.
- **A call fails** with a `Problem` if the positions differ in length, or if a finished index, an index in `first` or the list of importances doesn't fit the list. It also fails if a number is out of range. A coordinate must be 0 or between 1e-130 and 1e130 in size, so that squared distances fit an F64, and an importance must be from 0 to 1e130. One bad item fails the whole call, so keys that decay toward 0, such as exp(-i²), are refused once one of them falls under 1e-130.

## Balanced ties
On evenly spaced items most picks are ties, so the default, `:lowest`, sweeps in each level of detail from one side. Choose `:balanced` if such a run may be stopped partway and shouldn't be lopsided, as with a preview that should be equally sharp all over, or an average over a sweep.

```stet
import local/coarse { Ties }

fn main() {
  // This stops 1,025 frames after 48, and counts the picks in each quarter. It prints
  // "lowest: [17, 15, 8, 8]" and then "balanced: [12, 12, 12, 12]".
  for ties in [Ties.lowest, Ties.balanced] {
    picks = coarse.order_by_index(1025, limit: 48, ties: ties)
    quarters = [(0, 256), (257, 512), (513, 768), (769, 1024)]
    counts = quarters.map(((low, high)) => picks.count(pick => low <= pick.index <= high))
    Console.print("{ties.name}: {counts}")
  }
}
```

**Evenly spaced fractional keys, such as steps of 0.1 or 1/24, can leave a run lopsided** even with `:balanced`, because rounding makes their gaps differ slightly, and then they don't tie. If you stop 1,025 keys that are 0.1 apart after 768 picks, the quarters get 256, 218, 166 and 128 of them. Whole numbers as keys, or `order_by_index`, avoid this, and give each quarter 192.

Distance and importance still decide first. But other ties lead to other later picks, so the worst distance at a given stop may be better or worse than with `:lowest`.

- **The halves are made from the positions.** All the items, finished or not, form one group. A group is lined up along its widest axis, or the first of several that are equally wide as F64s compute them, then by position, and then by index. The first half of that line, with the middle item if there is one, is its lower half, and the rest is its upper half. Each half is a group in turn.
- **The half with fewer items done wins.** From the whole group down to one item, the pick comes from the half that has a tied item. If both have one, it comes from the half with fewer items finished or picked, or from the lower half if they have equally many.
- **The balance isn't always exact,** even on whole numbers. After the first 40 picks of a line, one quarter has been measured with about 1.1 times as many picks as another. After the first 200 of a picture, it was about 1.4 times.
- **Time** grows about as it does with `:lowest`, but is up to several times as long. The table under **Time and memory** has both.

## Items to do first
List indexes in `first` to have those items done before the others, such as a sweep's baseline or a preview's key frames.

```stet
import local/coarse

fn main() {
  // This prints "[5, 4, 0, 8, 2, 1, 3, 6, 7]".
  picks = coarse.order_by_index(9, first: [5, 4])
  Console.print("{picks.map(pick => pick.index)}")
}
```

The named items go in the order listed, whatever their distance or importance. In other ways they're ordinary picks. Each has its worst distance, covers its surroundings, counts toward the limit, and counts as done in its halves. After them, the order goes on by the rules above.

- **A named item that's finished is skipped,** so a resumed run can pass the same list. One that's listed twice goes where it's first listed. What's skipped uses none of the limit.
- **An index that's negative or past the end** fails with `:no_such_first_item`, even with a limit of 0. The earliest listed is reported, and only if the call has no other fault.
- **Time** changes little with a few dozen named, however near each other they are. Naming much of the list can make it take several times as long.

## Time and memory
A call usually takes about n log n time for n items in a few dimensions, and nears n² in dozens. Importance and named items can add to that.

**A small `limit` doesn't bound the time or the memory,** since every item is sorted and measured before the first pick. A call needs about 250 to 300 bytes for each item in one or two dimensions. So a huge `count` can run out of memory, however few picks you ask for.

These times are from one run of bench/main.stet, on a modest machine.

| List | Items | `:lowest` | `:balanced` |
|-|-:|-:|-:|
| A line | 1,000,000 | 2 s | 9 s |
| The same, all named from end to end | 1,000,000 | 3 s | 4 s |
| Log-spaced keys, with the coarsest 1% named | 1,000,000 | 3 s | 5 s |
| A shot that moves and then stands still, with the first 1% named | 1,000,000 | 2 s | 7 s |
| A 1920 by 1080 picture | 2,073,600 | 9 s | 30 s |
| The same, with importance that spans hundreds of decades | 2,073,600 | 18 s | 26 s |
| A grid of magnitudes and angles, with such importance growing outward | 360,000 | 13 s | 15 s |
| An even sweep of 4 parameters | 390,625 | 2 s | 7 s |
| The same, with importance that halves at each step of one | 390,625 | 9 s | 13 s |
| The same, where that parameter ends with a far value | 390,625 | 10 s | 11 s |
| Random points in 12 dimensions, with or without two near ones named | 50,000 | 14 s | 15 s |
| Random points in 30 dimensions | 20,000 | 14 s | 15 s |

**Even mild importance costs time in four or more dimensions.** In the sweep it spans only 7 decades, and takes about five times as long as equal importance. There, and on the grid of magnitudes and angles, the time grows about as n^1.3.

**Two layouts can still take n² time,** even in a plane. In each, a large part of the list is almost equally far from the same picks.
- **A tight cluster inside a ring or a shell** of very many items that are done, whether they're finished, named or more important. Just one pick from 100,000 items inside a finished ring of 100,000 can take a minute.
- **A row or a layer that's slanted to the axes,** and waits while importance or `first` sends many picks to items that face it squarely from far away. Examples are two diagonal rows that are far apart, with one of them named, and a sweep with a far value whose coordinates have been rotated. Two such rows of 20,000 items took 5 s. Choose axes that follow the layer, if you can.

## What's proved
These rules hold for every call of `order`, with either kind of ties and any `first`. An item is *named* if it's listed in `first`, and *done* if it's finished or already picked. rules.stet defines a right order, and promises.stet has the promises that follow from it.
- With no limit, every unfinished item appears exactly once, and no finished one does.
- No other item is picked while a named one is left, and the named picks come in the order listed. With a limit of n, each of the first n in `first` is picked, unless it's finished.
- Without importance, each pick that isn't named is as far as possible from all the earlier picks and the finished items. With importance, it has the greatest importance times distance, and equal products are settled as described under **Importance**.
- For picks that aren't named, ties go by position, unless the call asks for `:balanced`. Then they go by the halves as described above, so if both halves have a tied item, the half with more items done never wins.
- Unless it's named, an item whose importance or distance is 0 waits for every item that has some of both, however little.
- Each `worst_distance` is the true one, and it never grows. Wherever you stop, every item that's left is within that distance of one that's done.
- A limit gives that many picks from the start of the whole order, or all of them if there are fewer.
- A run that's stopped, and resumed with all of its picks so far marked as finished, does the rest in the same order and with the same distances. If you skip a pick and mark a later one, as parallel workers may, the other rules still hold, but the order can change.
- A call is refused only for the faults listed under **A call fails**, and always for those. The `Problem` names the earliest bad item and a fault that it has. If no item is bad, it gives the earliest index in `first` that doesn't fit.

`order_by_key` and `order_by_index` give what `order` gives for items with those positions, importances and finished indexes, so all of that holds for them too. With no other arguments they order every item, with ties by position. Before they look at the items, they report the earliest finished index that doesn't fit, and then a wrong number of importances. `rounds` keeps every pick in its order, and gives each round the worst distance after its last pick.

Every call ends, and nothing in the package panics. But your own code panics at the call if it passes a `size` under 1, or a `count` or `limit` that's negative or over 2^56.

The proofs have these limits.
- They take distances, widths and products as F64 rounds them, so gaps that look equal may not tie. That's why fractional keys can leave a `:balanced` run lopsided. `order_by_index` has exact gaps.
- They don't say how soon a call ends. The speed is only tested.
- They don't cover running out of memory, as `order_by_index` will with a huge `count`, or a stack that the caller has nearly used up. The package's own recursion is at most 57 calls deep.
- They take the claims of Stet's libraries as given, such as that its sort sorts.

## What's only tested
These are checked by tests, and aren't proved.
- Each `Problem` has the right message.
- Rounding moves a distance by at most 1e-15 of itself, in three dimensions. Scaling the coordinates or the importances by a power of two doesn't change the order.
- Where all positions differ, shuffling the list doesn't alter which positions are picked, or their order, so long as the same items are named.
- Long lists are ordered quickly. tests/speed.tests limits the steps for several layouts and shapes of importance, and for named items, with both kinds of ties. tests/hard_lists.tests does so for five long lists, and test/time_hard_lists.stet times four of them at full size. tree.tests checks that the tree which finds the picks is split evenly. The times and the memory above were measured by hand.

The tests also compare the order with a whole-number model of the spec, whose distances are exact, and with a plain scan on floats. test/install.sh adds the package to a new program, and runs the examples above.

## Working on the package
coarse.stet has the public calls and types, and is the place to start.

| Where | What belongs there |
|-|-|
| arguments.stet, setup.stet, picker.stet and named.stet | The steps of a call. They check its arguments, rank and measure the items, and make the picks. |
| halves.stet, balance.stet and tally.stet | Balanced ties. |
| tree.stet and tree/ | The tree of waiting items. The top of tree.stet says when a stored distance can be trusted. |
| candidate.stet and geometry.stet | How items are compared, and how distances are measured. |
| rules.stet, promises.stet and proofs/ | What a right order is, what follows from that, and the lemmas that prove it. |
| A .tests file at the top | Tests of what a caller can't reach, in the module with that name. |
| tests/ | Tests that use only the public calls, and their helpers. `stet test` runs these and those at the top. |
| test/ | Scripts, for what needs an optimized build, a real clock or a second project. `stet test --scripts` runs them too. |
| bench/ | The benchmark, and inputs.stet, which builds the lists that it shares with the tests and the scripts. |

The definitions in rules.stet, the other spec functions and the slow models in tests/model.tests and tests/scan.tests may look like copies of the code. Keep them separate from it and from each other, or one slip would change both sides of a check.
