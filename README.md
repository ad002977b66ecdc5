# nearsort

This is a Stet package for sorting lists that are already almost in order, such as yesterday's table
with a few rows edited. It uses the order that's there to save comparisons and time. Its sorts are
stable, which means that tied items stay in the order that they had.

It's proved that a consistent comparison gives the stable sort, and that no comparison can make it
lose an item or run forever. That it's fast, and that it never panics, is only tested.
[What's proved](#whats-proved) and [What's only tested](#whats-only-tested) have the details.

## Which call to use

| Your job | The call |
|-|-|
| You want a list sorted, and don't know what's out of place. | `sort` works in place, and `sorted` returns the list. |
| The same, and your items are numbers or small records. | `sort_plain` is faster. |
| You know which positions of a sorted list have changed. | `repair` places just those. |
| You keep editing a sorted list, or other data has to follow its rows. | A `Table` remembers the edits, and `settle` puts them in order. |
| You want a table the other way up, such as highest first. | `turn` takes about one comparison for each row. |
| You want to know how disordered a list is. | `measure` says in three ways, and `count_runs` is cheaper. |

For plain numbers with little order in them, the standard library's `sort_with` is faster.

## Sorting a list

In your program's folder, run `stet add PATH/TO/THIS/FOLDER local/nearsort`. If you have no program
yet, `stet new NAME tool empty` makes one. Put this in src/main.stet, and run it with
`stet run src/main.stet`. The comments in each example show what it prints.

```stet
import local/nearsort

fn main() {
  scores = [10, 20, 35, 30, 40, 50]

  result = nearsort.sorted(scores, (a, b) => a < b)
  Console.print("{result.items}")  // [10, 20, 30, 35, 40, 50]
  Console.print("{result.comparisons} comparisons")  // 7 comparisons

  disorder = nearsort.measure(scores, (a, b) => a < b)
  Console.print("{disorder.runs.total()} runs")  // 2 runs
  Console.print("{disorder.inversions} pair out of order")  // 1 pair out of order

  var edited = result.items
  edited[0] = 45
  nearsort.repair(edit edited, [0], (a, b) => a < b)
  Console.print("{edited}")  // [20, 30, 35, 40, 45, 50]
}
```

For a longer example, run `stet run demo/main.stet` in this folder.

Each call takes your comparison, `before(a, b)`, which says whether `a` belongs strictly before `b`.
Write it with `<` or `>`, and not with `<=` or `>=`. It may fail, except in `sort_plain`, and the
failure is passed on to you.

| Call | What it does |
|-|-|
| `sorted(items, before)` | Returns the sorted `items` and the `comparisons` spent. It takes the list, so if `before` may fail and you need the items back, use `sort`. |
| `sort(edit items, before)` | Sorts in place, and returns the comparisons spent. It copies no item. |
| `sort_plain(edit items, before)` | Does the same, but faster, for numbers and small records that own no memory. |
| `repair(edit items, changed, before)` | Sorts a list in which only the positions in `changed` may be out of order, and returns the comparisons spent. It copies just those items. It fails with `NoSuchPosition` if one isn't in the list. |
| `count_runs(items, before)` | Counts the *runs*, which are the stretches that already go one way. The `rising` ones may have ties, and the `falling` ones may not. |
| `measure(items, before)` | Returns the `runs`, the pairs that are out of order (`inversions`), and the most places that sorting would move an item (`farthest_move`). |

For `repair`, list the positions as they are now, after any inserts and removals. A removal needs no
repair. **It doesn't check the other items,** so if you leave out a change, the list may stay
unsorted. If you aren't sure, use a table or `sort`. A sort can also be the cheaper call if you list
a quarter of the positions or more.

## A table that remembers its edits

A row that you replace or insert is *pending* until you settle the table. Settling puts the rows in
order and says where they went, so that a second column or a selected row can follow them.

Settling trusts that the rows which aren't pending are still in order, so two things can leave a
table out of order without warning:
- **A NaN.** It makes `<` inconsistent, and the rows can stay out of order even after it's removed.
  Keep NaNs out of the table, or make a new table once they're gone.
- **Scores that change outside the table.** If your comparison reads other data, as
  `scores[a] > scores[b]` does, the table can't see that change. Replace the row, even with itself,
  whenever its score changes.

```stet
import local/nearsort

fn main() {
  var table = nearsort.Table.new([30, 10, 20].list())
  var names: List<Text> = ["Cy", "Al", "Bo"]
  table.settle((a, b) => a < b).moves.rearrange(edit names)
  Console.print("{table.rows} {names}")  // [10, 20, 30] ["Al", "Bo", "Cy"]

  table.replace(0, 25)
  table.push(5)
  names.push("Di")
  Console.print("{table.rows}, {table.pending_count()} pending")  // [25, 20, 30, 5], 2 pending

  moves = table.settle((a, b) => a < b).moves
  moves.rearrange(edit names)
  Console.print("{table.rows} {names}")  // [5, 20, 25, 30] ["Di", "Bo", "Al", "Cy"]
  Console.print("The row at 2 went to {moves.destination(2)}")  // The row at 2 went to 3
}
```

| Call | What it does |
|-|-|
| `Table.new(rows)` | Takes a list in any order. All its rows start pending. |
| `table.rows`, `.size()`, `.pending_count()` | Read the table as it stands. You can't change a row through `rows`. |
| `table.into_list()` | Gives back the rows as they stand. |
| `table.replace(position, row)` | Replaces a row. |
| `table.insert(position, row)`, `.push(row)` | Insert a row before a position, or at the end. The table's size counts as a position for `insert`. |
| `table.remove(position)` | Removes a row and returns it. |
| `table.settle(before)` | Sorts the rows, with ties as they stood, and returns the `comparisons` spent and the `moves`. If `before` fails, the table is as it was. |
| `table.turn(before)` | Settles the table by a new comparison, which reverses its leading keys. It returns and fails as `settle` does. |
| `moves.list` | Has a `from` and a `to` for each pending row, or for every row after a turn, even if they're equal, in order of `from`. The other rows kept their order. |
| `moves.rearrange(edit items)` | Moves another list's items in the same way. It fails with `WrongSize` unless there's one for each row. |
| `moves.destination(position)` | Says where the row at any position went. |

A position that's outside fails with `NoSuchPosition`, and a call that fails changes nothing. Only
`settle` and `turn` make comparisons. **Give `settle` the same comparison until you turn the
table,** since it trusts that the rows which aren't pending are still in that order. To sort by
something else, make a new table from `into_list()`. `settle`, `turn` and `rearrange` copy the items
whose moves are listed, so those can't be of a `unique` type.

| The rows | Comparisons to settle them |
|-|-|
| None is pending | None |
| Still in order | At most two for each pending row |
| Sorted or strictly descending | At most one for each neighboring pair |
| Any others | What `repair` would take, and at most one more for each stretch of pending rows, and two besides |

Reading, replacing and appending don't slow down as the table or its pending rows grow. Inserting
and removing shift the later rows, as in a list, and a byte for each.

### Turning a table

To go from lowest first to highest first, or back, give `turn` the new comparison. It's the one to
settle by from then on. Pending rows go to their places in the new order. As in any stable sort,
**tied rows stay as they stood,** so Bo is still ahead of Cy here.

```stet
import local/nearsort

fn main() {
  var table = nearsort.Table.new([10, 20, 20, 30].list())
  var names: List<Text> = ["Al", "Bo", "Cy", "Di"]
  table.settle((a, b) => a < b).moves.rearrange(edit names)

  turned = table.turn((a, b) => a > b)
  turned.moves.rearrange(edit names)
  Console.print("{table.rows} {names}")  // [30, 20, 20, 10] ["Di", "Bo", "Cy", "Al"]
  Console.print("{turned.comparisons} comparisons")  // 3 comparisons

  table.push(25)
  table.settle((a, b) => a > b)
  Console.print("{table.rows}")  // [30, 25, 20, 20, 10]
}
```

The new comparison may reverse any number of the table's leading keys, from none to all, and must
leave the later keys as they were. So a table that's by score and then name can be turned to highest
score first, with names still from A to Z: `(a, b) => (b.score, a.name) < (a.score, b.name)`. **With
any other comparison the order is unspecified,** and you aren't warned. To reverse just the names,
or to sort by another key, make a new table.

| The rows | Comparisons to turn them |
|-|-|
| None is pending | At most one for each neighboring pair |
| Sorted or strictly descending in the new order | At most one for each neighboring pair |
| Still in the old order | What `settle` would take, and at most one more for each neighboring pair |
| Any others | About what `settle` would take, and one more for each row |

That last figure is close for scattered edits, but it isn't a limit. A turn hasn't the old
comparison, so it can take a few more for each pending row, mostly where those are nearly in order
among themselves.

## Speed

The sort finds the runs, lengthens short ones, merges them in Powersort's balanced order, and leaps
ahead when one side keeps winning. Runs that take short turns are merged without branches, and long
ones a cacheful at a time. These times are from bench/main.stet, for a million items on one machine.
`sort_with` is the standard library's sort.

| List | Comparisons per item | Rows by name: `sort_with` | `sort` | Numbers: `sort_with` | `sort` | `sort_plain` |
|-|-:|-:|-:|-:|-:|-:|
| Sorted | 1.00 | 2 ms | 2 ms | <1 ms | <1 ms | <1 ms |
| Ten edits | 1.00 | 26 ms | 7 ms | 4 ms | 2 ms | <1 ms |
| 1% edited | 1.67 | 86 ms | 30 ms | 8 ms | 7 ms | 5 ms |
| All within ten places | 2.36 | 79 ms | 25 ms | 6 ms | 16 ms | 9 ms |
| Shuffled | 19.17 | 250 ms | 199 ms | 8 ms | 50 ms | 22 ms |

Repairing the ten edited rows takes about 200 comparisons and 2 ms. bench/daily.stet times all the
calls on lists, `measure` too, for three kinds of item in nine shapes.

`sort` needs room for 8 bytes an item, and `measure` for about 6, or twice that in a list of over
2^32 items. `sort_plain` usually needs room for about half of the items, but for some lists it
needs nearly as much as all of them. What `repair` needs depends only on the number of changes.

The count of out-of-order pairs is an Int, so `measure` can panic on a list of over 2^32 items.

## What's proved

An edit of a table changes just the row that it names. A replaced or inserted row becomes pending,
and every other row stays pending or not, as it was. An edit fails exactly when its position is
outside, and then changes nothing.

These hold with any comparison, even one that answers at random:
- `sort`, `sort_plain`, `repair`, `settle` and `turn` lose no item and repeat none. Nor does
  `sorted`, if it succeeds.
- Every call ends, as long as the comparison does.
- If `sort` or `repair` fails, the list is as it was. `repair` fails with `NoSuchPosition` exactly
  when a position is outside the list.
- If `settle` or `turn` fails, the table is as it was. Otherwise no row is left pending.
- With no row pending, `settle` reports no comparison, and `turn` at most one for each neighboring
  pair.
- The moves are true: rearranging a copy of the old rows gives the new ones, and each row is at its
  `destination`.
- A turn's moves list every row. A settling's list just the pending rows, and the others keep their
  order.
- `rearrange` fails exactly when the list is of another size, and then leaves it as it was.
  `destination` fails exactly when the position is outside.

These hold with a comparison that has no side effects and can't fail:
- `count_runs` and `measure` count each kind of run exactly.
- `sort`, `sorted` and `sort_plain` report one comparison for each neighboring pair of a sorted or
  strictly descending list.
- For rows that are in order, `settle` reports at most two comparisons for each pending row, and at
  most one for each neighboring pair.
- For rows that are sorted or strictly descending in the new order, `turn` reports at most one
  comparison for each neighboring pair.

These hold if it's also consistent. That means a strict weak order, which `<=` isn't, and nor is `<`
among floats with a NaN.
- `sort`, `sorted` and `sort_plain` give the stable sort: in order, with ties as they were.
- So does `repair`, if the unchanged items are in order.
- So does `settle`, if the rows that aren't pending are in order. If the table strictly descends, it
  then reports at most one comparison for each neighboring pair.
- So does `turn`, if the rows that aren't pending are in the old order, and the new comparison
  reverses any number of its leading keys and leaves the rest.
- No edit, settling or turn puts the rows that aren't pending out of order, so you can go on making
  them. But that needs the comparison to have been consistent every time, and to keep its answers
  between turns. If it reads other data, as `scores[a] > scores[b]` does, replace a row when its
  score changes.
- `measure` gives the exact number of out-of-order pairs, and the exact farthest move.

### Where the proofs stop
- They're about the calls that don't panic. That nothing panics is only tested.
- They're done for lists of Int or of a sample record, with comparisons that take their answers from
  an arbitrary set or list, and so stand for any other (proved.stet).
- The bounds on comparisons are about the number that's reported. That it's the number of calls made
  is only tested.

## What's only tested

- The reported number of comparisons is the number of calls, and it's the same for `sort` and
  `sort_plain`.
- A comparison's failure is passed on to you.
- Merges are balanced, in long lists too, and leaps and repairs save comparisons.
- Settling rows that are out of order costs about what a repair would. Turning them costs about
  what settling would, and one more for each row.
- A table's edits, settlings and turns are quick.
- A table's rows can only be changed by its own calls.
- A shuffled list of a few hundred items or more takes fewer than n log2 n comparisons. A shorter
  one can take more.
- Nothing panics. The sorts, `repair` and `measure` are tried on up to two million items, and a
  table on over a million, with consistent and inconsistent comparisons. The code for lists of over
  2^32 items is only tried on short ones.
- Your release proves none of the package's claims if you keep your own apart from its calls, as the
  next section shows.
- You can release a claim that no item is lost, though your comparison might panic. That's tried for
  a few comparisons, and the prover could still fail on another.

About 190 indexes, sums and preconditions aren't proved safe by a build. They're checked on every
call, and one that failed would panic. `stet add` tells you of them.

## In your own proofs
If a function of yours has something to prove, your release goes through the claims of every call of
this package that it makes, directly or through helpers. **It does so even if your claim doesn't rely
on them.** For a call that takes a comparison, that can last from half a minute to several minutes,
and it's done again whenever the comparison changes. A function has something to prove if it has a
claim, or if it makes or changes a record that has one.

To be released in seconds, call the package from a function that has nothing to prove, and pass the
rows or the result to the one with the claim. Likewise, keep a table beside a record that has a
claim, and not inside it. Run this example with the arguments `20 30 20 10`.

```stet
import local/nearsort

fn top_ten(rows: [Int]) -> List<Int> {
  claim result.size <= 10

  copy rows.first_items(10)
}

fn main() {
  scores = Env.args().map(arg => arg.to_int() else 0)
  games = scores.map(_ => 1)
  var table = nearsort.Table.new(List.filled_by(scores.size, player => player))
  table.turn((a, b) => scores[a] * games[b] > scores[b] * games[a])
  Console.print("{top_ten(table.rows)}")  // [1, 0, 2, 3]
}
```

You can rely on no item being lost even if your comparison might panic, as that one might. **A proof
that relies on the order can fail,** though, where the comparison might panic or is long. Then
simplify the comparison, or test your rule instead.

## Working on the package

The rest of this page is only for the package's programmer. NOTES.md has the rules that a change
must keep.

### A map of the source
A file whose name ends in `_lemmas` has only definitions and lemmas for proofs, and so does all of
src/spec/. The other files have the code, with its claims.

| Where | What's there |
|-|-|
| nearsort.stet | The public calls on lists are here, with their claims. |
| proved.stet | It has those claims proved for any comparison, and adds some about several calls. |
| src/spec/ | It says what a stable sort, a run and the measures are. |
| src/sort/ | This is the merge sort. Start at powersort.stet, which chooses the order of the merges. positions.stet sorts any type of item by way of it. |
| src/measure/ | It takes the measures during a sort. |
| src/plan/ | A `Plan` says where each item goes, and moves it there. Repairing, settling and turning each make one. |
| src/repair/ | repair.stet sorts the changed items, and searches for their places among the others. |
| src/table/ | tables.stet has the public `Table` and `Moves`, and marks.stet remembers the pending rows. settle.stet and turn.stet make their plans, and stairs.stet finds the order that a turn can reuse. |
| tests/ | These test the public calls against plain models. A private module's tests are beside it. |
| test/ | These scripts try the largest inputs, this page's examples, misuses and a user's release. |
| slow/ | own_claims.sh releases programs whose claims rely on the package's. |
| bench/ | main.stet and daily.stet are the benchmarks. Build one with `stet build bench/main.stet -o tmp/bench`. |

### Checking a change
Run `stet test` as you work. A change must pass `stet prove --thorough`, and then
`stet test --thorough --scripts`. If it touches a claim or a proof, run slow/own_claims.sh too,
which takes about twenty minutes.

The proofs are done again for each program here, the benchmarks too, so `stet prove` is slow the
first time. While you work on one, use `stet prove proved.stet`. To read them, start at
src/spec/scale.stet, which gives each item a weight, and defines the plain stable sort that the fast
one is compared to. A helper's `is_proper` is what it expects of its caller, and its `is_ready` adds
what it needs to put the items in order. Keep steps that call the comparison under `is_ready`, and
after the others, since a user's release may have to do without them.
