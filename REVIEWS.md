# Reviews

## 2027-01-09, at 533f8a7
I found no wrong order, distance or message. I found two inputs that take quadratic time. All times are from `stet build`, with other runs on the same four cores.

### Bugs
**1. Naming many items of a log-spaced sweep, from the coarse end, takes minutes.**
```stet
keys = List.filled_by(n, i => F64(10).pow(-6.0 * F64(i) / F64(n)))  // From 1 down to 1e-6.
picks = coarse.order_by_key(keys, first: List.filled_by(named, i => i))
```
It should take seconds. README.md says that time is usually about n log n, and that naming a million items from end to end took 8 s. The ticket only promises speed for a few dozen, but nothing limits `first` or warns of this, and nothing here is finished or weighted.

| n | `first` | Time | With none named |
|-|-|-|-|
| 1,000,000 | the first 10,000 | 163 s | 1.1 s |
| 1,000,000 | every 100th | 62 s | 1.1 s |
| 1,000,000 | every 10th | stopped after 580 s | 1.1 s |
| 50,000, 100,000 and 200,000 | all | 8 s, 32 s and 143 s | 0.2 s for the last |

Balanced ties are as slow. With the million keys, naming 48 takes 1.5 s, and so does naming them all from the other end.

**2. Steep importance alone takes quadratic time on a grid of magnitudes and angles.**
```stet
items = List.filled_by(s * s, i => {
  (r, a) = (F64(10).pow(4.0 * F64(i / s) / F64(s)), tau * F64(i % s) / F64(s))
  importance = (-700.0 * (1.0 - F64(i) / F64(s * s))).exp()
  Item { position: [r * a.cos(), r * a.sin()], importance }
})
picks = coarse.order(items)
```
Rule 12 of NOTES.md rules this out, and README.md gives about n^1.5 for such importance. This is the fade of bench/main.stet, reversed. For s = 150, 300 and 600 it took 0.75 s, 11 s and 168 s, which is 15 times as long for 4 times the items. With equal importance, the last takes 0.9 s. With `importance = r.powi(30)`, it grows more slowly, but s = 1000 still took 159 s against 2 s.

README.md's warning about a cluster inside a finished ring could be stretched to cover this. But no item here is finished, only the importance differs from the quick run, and rule 12 makes no exception.

### For the owner to decide
README.md names each of these gaps, and each could hurt a user.
- **Rounding can undo balanced ties.** With 1,025 keys `F64(i) * 0.1`, `:balanced` and a limit of 768, the quarters get 256, 218, 166 and 128 picks. That's about as lopsided as `:lowest`, while whole-number keys get 192 each. Frame times in steps of 1/24 or 1/30 do the same, with no warning. Should nearly equal gaps tie, or should README.md tell such callers to use `order_by_index`?
- **A small limit doesn't bound memory or time.** Ten picks of a million indexes take 270 MB, and `order_by_index` with a count of 10^15 and a limit of 10 ends the program, out of memory. One pick from 100,000 items within about 1e-6 of the center of a finished unit ring of 100,000 took 22 s.
- **One tiny key refuses the whole call.** The keys exp(-i²) for i from 0 to 20 fail at item 18, which is under 1e-130. The message is clear.

### What I tried
- 6,000 random calls against a separate model, written from README.md, with the same picks and the same bits in every distance. They had up to 400 items in 0 to 5 dimensions, both kinds of ties, limits, finished items, repeated and finished names, duplicates, -0.0, and the largest and smallest coordinates and importances.
- 200 shuffled lists with named items, each message, empty lists, and the largest limit and round size. All were right.
- 19 layouts of 90,000 items, with 7 patterns of importance or finished items, both kinds of ties, and 48 items named in 4 ways. Naming 48 never took more than about twice as long, nor balanced ties more than about 4 times.
- bench/main.stet, whose times are near README.md's. A million items took 270 to 295 bytes each.
- Resuming when a later pick finished before an earlier one. Of nine by index (0, 8, 4, 2, 6, …), with 0, 8 and 2 finished, the next pick is 5 and not 4. That's right by the rules, but it isn't the same order.

## 2027-01-09, at 156b1e1
A second review of the same code, looking where the first didn't. I found no wrong order or distance. I found two more inputs that take quadratic time. Each resembles a bug above, but has a different layout, so try all four against a fix. All times are from `stet build`, most with other runs on the same four cores.

### Bugs
**1. A sweep of four parameters takes minutes, if one has a far value and importance falls along it.**
```stet
// Each parameter goes 0, 1, 2, …, but the fourth ends with 1000. Importance halves at each step of it.
items = List.filled_by(s * s * s * s, i => {
  (a, b, c, k) = (i / (s * s * s), i / (s * s) % s, i / s % s, i % s)
  d = if k == s - 1 { 1000 } else { k }
  Item { position: [F64(a), F64(b), F64(c), F64(d)], importance: F64(0.5).powi(k) }
})
picks = coarse.order(items)
```
It should take seconds. Rule 12 of NOTES.md says that steep importance alone doesn't make the time quadratic, and README.md gives about n^1.5 even for hundreds of decades. Here importance spans about 7 decades at most, and nothing is finished or named. Yet 3.7 times the items take 17 to 20 times as long.

| s | Items | Time | With equal importance | With s - 1 in place of 1000 |
|-|-|-|-|-|
| 13 | 28,561 | 0.7 s | 0.07 s | 0.6 s |
| 18 | 104,976 | 15 s | 0.2 s | 3.3 s |
| 25 | 390,625 | 260 s | 1.4 s | 25 s |

The value needn't be so far, since 190 with s = 19 took 21 s. Similar sweeps of five parameters are as slow, and those of three are somewhat quicker. Balanced ties took 8 s for s = 18. README.md's warning about items that are equally far from many that are done could be stretched to cover this, but rule 12 makes no exception.

**2. Naming the opening 1% of a shot that moves and then stands still takes minutes.**
```stet
keys = List.filled_by(n, i => F64(min(i, n / 2)))  // 0, 1, 2, …, and then half the list has one key.
picks = coarse.order_by_key(keys, first: List.filled_by(n / 100, i => i))
```
It should take seconds, as it does on an even line, where naming the first tenth of a million took 2 s. As with the first review's bug 1, the ticket only promises speed for a few dozen, but nothing limits `first` or warns of this. These keys are whole numbers, with no log spacing.

| n | Named | Time | With none named |
|-|-|-|-|
| 250,000 | 2,500 | 8 s | 0.2 s |
| 500,000 | 5,000 | 37 s | 0.4 s |
| 1,000,000 | 10,000 | 122 s | 0.8 s |

It's as slow if the second half's keys all differ, and lie within 1 of each other.

### For the owner to decide
- **Is 3 or 4 times as long "much slower"?** The ticket and rule 21 say that naming a few dozen items shouldn't make a list much slower, and README.md says that the time "changes little". The first review saw twice as long at most.
  - Naming just two near items, such as a baseline and a copy with one parameter 1% larger, took 100,000 random points in 12 dimensions from 20 s to 59 s. It was about 3 to 4 times as long in 8, 12 and 30 dimensions. Naming two unrelated items cost nothing.
  - Naming the first 48 of the million keys 1/(i + 1), with a limit of 100, took 1.4 s against 0.3 s.
- **Mild importance costs more than README.md suggests.** It only warns of hundreds of decades. The table's last column is an evenly spaced grid, and 7 decades made it take 25 s.
- **Naming much of a picture is slower than naming a line.** All the pixels of a 1000 by 1000 picture, row by row, took 24 s, against README.md's 8 s for a line. That grew as about n^1.4.

### What I tried
All of this went through a new program that added the package with `stet add`.
- 100 calls of about 2,500 items against a separate model, with the same picks and the same bits in every distance. The first review stopped at 400 items. They mixed steep importance, finished and named items, and both kinds of ties.
- 800 random layouts of about 60,000 items in 1 to 4 dimensions, with even, log-spaced, bunched and rotated axes. Each was timed with lowest ties, balanced ties and 48 named, and ten of the slowest were scaled up toward a million items. Balanced ties took at most about 4 times as long, so I found nothing against rule 17.
- Naming a picture's rows, tiles, border or a crop, from the center out and from the outside in. Also round masks, half-finished circles and spheres, organ-pipe and sawtooth keys, and grids of up to 14 parameters. None was quadratic.
- Balanced ties at sizes other than 2^k + 1, at every stop after the first 40 picks of a line or 200 of a picture. On 11 lines of 100 to 100,000 items, no quarter had over 1.12 times another's picks. On 6 pictures of up to 1920 by 1080, it was 1.36. Lowest ties reached about 3.
- Resuming 20 times over, resuming a million items halfway, four tasks calling at once, and rounds of a million picks with sizes from 1 to the largest Int. All were right and quick.
