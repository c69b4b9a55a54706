# Reviews

## 2027-01-09, at 533f8a7
I found no wrong order, distance or message. I found two inputs that take quadratic time. All times are from `stet build`, with other runs on the same four cores.

### Bugs
**1. Naming many items of a log-spaced sweep, from the coarse end, takes minutes.**
```stet
keys = List.filled_by(n, i => F64(10).pow(-6.0 * F64(i) / F64(n)))  // From 1 down to 1e-6.
picks = coarse.order_by_key(keys, first: List.filled_by(named, i => i))
```
It should take seconds. README.md says that time is usually about n log n, and that naming a million items from end to end took 8 s. The ticket only promises speed for a few dozen, but nothing limits `first` or warns of this, and nothing here is finished or weighted.

| n | `first` | Time | With none named |
|-|-|-|-|
| 1,000,000 | the first 10,000 | 163 s | 1.1 s |
| 1,000,000 | every 100th | 62 s | 1.1 s |
| 1,000,000 | every 10th | stopped after 580 s | 1.1 s |
| 50,000, 100,000 and 200,000 | all | 8 s, 32 s and 143 s | 0.2 s for the last |

Balanced ties are as slow. With the million keys, naming 48 takes 1.5 s, and so does naming them all from the other end.

**2. Steep importance alone takes quadratic time on a grid of magnitudes and angles.**
```stet
items = List.filled_by(s * s, i => {
  (r, a) = (F64(10).pow(4.0 * F64(i / s) / F64(s)), tau * F64(i % s) / F64(s))
  importance = (-700.0 * (1.0 - F64(i) / F64(s * s))).exp()
  Item { position: [r * a.cos(), r * a.sin()], importance }
})
picks = coarse.order(items)
```
Rule 12 of NOTES.md rules this out, and README.md gives about n^1.5 for such importance. This is the fade of bench/main.stet, reversed. For s = 150, 300 and 600 it took 0.75 s, 11 s and 168 s, which is 15 times as long for 4 times the items. With equal importance, the last takes 0.9 s. With `importance = r.powi(30)`, it grows more slowly, but s = 1000 still took 159 s against 2 s.

README.md's warning about a cluster inside a finished ring could be stretched to cover this. But no item here is finished, only the importance differs from the quick run, and rule 12 makes no exception.

### For the owner to decide
README.md names each of these gaps, and each could hurt a user.
- **Rounding can undo balanced ties.** With 1,025 keys `F64(i) * 0.1`, `:balanced` and a limit of 768, the quarters get 256, 218, 166 and 128 picks. That's about as lopsided as `:lowest`, while whole-number keys get 192 each. Frame times in steps of 1/24 or 1/30 do the same, with no warning. Should nearly equal gaps tie, or should README.md tell such callers to use `order_by_index`?
- **A small limit doesn't bound memory or time.** Ten picks of a million indexes take 270 MB, and `order_by_index` with a count of 10^15 and a limit of 10 ends the program, out of memory. One pick from 100,000 items within about 1e-6 of the center of a finished unit ring of 100,000 took 22 s.
- **One tiny key refuses the whole call.** The keys exp(-i²) for i from 0 to 20 fail at item 18, which is under 1e-130. The message is clear.

### What I tried
- 6,000 random calls against a separate model, written from README.md, with the same picks and the same bits in every distance. They had up to 400 items in 0 to 5 dimensions, both kinds of ties, limits, finished items, repeated and finished names, duplicates, -0.0, and the largest and smallest coordinates and importances.
- 200 shuffled lists with named items, each message, empty lists, and the largest limit and round size. All were right.
- 19 layouts of 90,000 items, with 7 patterns of importance or finished items, both kinds of ties, and 48 items named in 4 ways. Naming 48 never took more than about twice as long, nor balanced ties more than about 4 times.
- bench/main.stet, whose times are near README.md's. A million items took 270 to 295 bytes each.
- Resuming when a later pick finished before an earlier one. Of nine by index (0, 8, 4, 2, 6, …), with 0, 8 and 2 finished, the next pick is 5 and not 4. That's right by the rules, but it isn't the same order.
