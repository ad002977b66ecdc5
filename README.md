# nearsort

A Stet package for lists that are already almost in order, such as yesterday's table with a few rows
edited. It has a stable merge sort that exploits the order that's there, measures of how disordered
a list is, and a cheap repair for when you know which items changed.

Add it with `stet add PATH/TO/THIS/FOLDER local/nearsort`, and then:

```stet
import local/nearsort

fn main() {
  scores = [10, 20, 35, 30, 40, 50]

  disorder = nearsort.measure(scores, (a, b) => a < b)
  Console.print("{disorder.runs.total()} runs, {disorder.inversions} pair out of order")  // 2 and 1

  result = nearsort.sorted(scores, (a, b) => a < b)
  Console.print("{result.items} took {result.comparisons} comparisons")

  var table = result.items
  table[0] = 45
  nearsort.repair(edit table, [0], (a, b) => a < b)
  Console.print("{table}")  // [20, 30, 35, 40, 45, 50]
}
```

demo/main.stet is a longer example. Build it with `stet build demo/main.stet -o tmp/demo`.

## Calls

`before(a, b)` says whether `a` belongs strictly before `b`. Write it with `<` or `>`, and not with
`<=` or `>=`. It may fail, except in `sort_plain`, and the failure is passed on to you.

| Call | What it does |
|-|-|
| `sorted(items, before)` | Returns the sorted `items` and the `comparisons` spent. |
| `sort(edit items, before)` | Sorts in place, and returns the comparisons spent. It copies no item. |
| `sort_plain(edit items, before)` | The same, but faster, for numbers and small records that own no memory. |
| `repair(edit items, changed, before)` | Sorts a list in which only the positions in `changed` may be out of order, and returns the comparisons spent. It copies just those items. It fails with `NoSuchPosition` if one isn't in the list. |
| `count_runs(items, before)` | Counts the `rising` runs, which may have ties, and the strictly `falling` ones. |
| `measure(items, before)` | Returns the `runs`, the pairs that are out of order (`inversions`), and the most places that sorting would move an item (`farthest_move`). |

For `repair`, list the positions as they are now, after any inserts and removals. A removal needs no
repair. **It doesn't check the other items,** so if you leave out a change, the list may stay
unsorted. If you aren't sure, use `sort`.

## Speed

The sort finds the runs, lengthens short ones by insertion, merges them in Powersort's balanced
order, and leaps ahead when one side keeps winning. These times are from bench/main.stet, for a
million items on one machine. `sort_with` is the standard library's sort.

| List | Comparisons per item | Rows by name: `sort_with` | `sort` | Numbers: `sort_with` | `sort` | `sort_plain` |
|-|-:|-:|-:|-:|-:|-:|
| Sorted | 1.00 | 8 ms | 7 ms | 1 ms | 1 ms | 1 ms |
| Ten edits | 1.00 | 69 ms | 21 ms | 17 ms | 13 ms | 2 ms |
| 1% edited | 1.65 | 175 ms | 67 ms | 16 ms | 26 ms | 15 ms |
| All within ten places | 2.72 | 173 ms | 55 ms | 17 ms | 34 ms | 17 ms |
| Shuffled | 19.48 | 429 ms | 917 ms | 21 ms | 268 ms | 147 ms |

So for a list with no order in it, use `sort_with`. Repairing the ten edited rows takes about 200
comparisons and 7 ms. `sort` and `measure` need room for about two Ints for each item, and
`sort_plain` for about half of the items. What `repair` needs depends only on the number of changes.

## What's proved

With a consistent comparison that has no side effects and can't fail:
- `sort` and `sorted` give exactly the list that a plain stable sort does. So does `repair`, if the
  unchanged items are in order.
- `sort_plain` leaves the items in order. That it keeps ties as they were is only tested.
- The three sorts report one comparison for each neighboring pair of a sorted or strictly descending
  list. That the reported number is the number of calls is only tested.

With any comparison, even one that answers at random:
- The three sorts and `repair` lose no item and repeat none.
- Every call ends, as long as the comparison does.
- If `sort` or `repair` fails, the list is as it was. `repair` fails with `NoSuchPosition` exactly
  when a position is outside the list.

The proofs are checked for lists of Int or of a sample record, with comparisons that stand for any
other (proved.stet). They're about the calls that don't panic.

## What's only tested

- The values of the measures, against plain counting.
- That merges are balanced, that leaps and repairs save comparisons, and that a shuffled list takes
  fewer than n log2 n.
- That nothing panics, with consistent and inconsistent comparisons, on up to two million items.
  Indexes and sums that aren't proved safe are checked as the program runs.
