# Reviews

## 2027-01-07, at eef0072

**No bug found.**

### For the owner to decide
README.md or NOTES.md names each of these gaps, so they aren't counted as bugs. Each was seen, and
all but the last happen without warning.

1. **A turn that flips just the first key misplaces pending rows.** Settle Al 10, Bo 20, Cy 20,
   Ed 20, Fi 30 by score and then name. Turning it to highest score first, with names still from A to
   Z, gives the right order, so it seems to work. But append Di 20 first, and it gives Fi, Bo, Cy,
   **Ed, Di,** Al. That comparison isn't the exact opposite, though it's a usual one for a
   leaderboard. Nor is the old comparison noticed: settle [10, 20, 30, 40] by `<`, append 25 and turn
   it by `<`, and it reads [25, 10, 20, 30, 40], with none pending.
2. **One NaN can leave a table out of order after it's gone.** Settle [3, NaN, 1, 2] by `<`, remove
   the NaN, and settle again. It reads [3, 1, 2], with none pending. While the NaN is there,
   `measure` calls the list sorted: one run, and no pair out of order.
3. **Settling doesn't notice that the comparison's answers have changed.** Settle players [0, 1, 2]
   by `scores[a] > scores[b]`, with scores [30, 20, 10]. Set `scores[2] = 99` and settle again, and
   player 2 is still last. The README asks for "the same comparison", which this seems to be.
   Likewise [10, 20, 30, 40], settled by `<` and then by `>`, stays as it is.
4. **A repair trusts its list of changes.** Repairing [10, 50, 30, 5] at just position 3 gives
   [5, 10, 50, 30].
5. **A turn doesn't bring the last row first if it's tied.** [10a, 20b, 20c] turns to
   [20b, 20c, 10a], though the ticket has the last row come first. NOTES.md already asks about this.
6. **A user's true claim can stop their release.** A function turns a `Table<Int>` by
   `scores[a] * games[b] > scores[b] * games[a]`, and claims only that a valid table loses no row.
   Its release fails after two minutes, at src/stable.stet:107, which the user can't mend. A like
   claim about `sort` by `scores[a] > scores[b]` is released in 50 seconds.

### What was tried
All of it was from programs that added the package as a user would.
- About 320,000 lists, pieced together from twelve shapes, with and without ties. Most had up to 100
  items, 20,000 up to 4,000, 500 up to 200,000, and 30 up to three million. The sorts and measures
  matched plain models, and the reported comparisons matched the calls.
- Each of those as a table, through five rounds of edits and then a settling or a turn. The rows,
  the pending count, the moves, a second column and `repair` were right, and the costs were within
  the README's bounds for rows in order and for "any others".
- The same lists with twelve kinds of inconsistent comparison, such as `<=`, a cycle, a tolerance and
  one that changes its mind partway. Nothing was lost or panicked, and the moves were true. A sort,
  settling or turn whose comparison failed at a random call changed nothing.
- Thirteen shapes at one and ten million items, for slow cases. No call took over 1.5 seconds.
- Positions at Int's limits, a column of the wrong size, a slice, and items that are unique,
  borrowed, empty, optional, 32 KB long or tables themselves.
- Eight more ways to change a table's rows or its moves from outside. None compiles.
- A release under `must only panic explicitly`, with comparisons that toss a coin and read a file.

Not tried: lists of over 2^32 items, and the README's figures for memory.

## 2027-01-07, second review, at c8bdad4

**One bug found,** in what a user's release has to prove. No answer was wrong and no item was lost.

### 1. A claim that doesn't rely on the package makes a release prove the package's claims
**The input.** Make a new program, add the package as `local/nearsort`, and run `stet release` with
this as src/main.stet. The claim is true whatever the turn does.

```stet
import local/nearsort

fn top_ten(edit table: nearsort.Table<Int>, scores: [Int], games: [Int]) -> List<Int> {
  claim result.size <= 10

  table.turn((a, b) => scores[a] * games[b] > scores[b] * games[a])
  copy table.rows.first_items(10)
}

fn main() {
  scores = Env.args().map(arg => arg.to_int() else 0)
  games = scores.map(_ => 1)
  var table = nearsort.Table.new(List.filled_by(scores.size, player => player))
  Console.print("{top_ten(edit table, scores, games)}")
}
```

**The right answer** is a release in seconds, which proves just that claim. Rule 8 of NOTES.md says
that I "need only prove the package's claims if my own rely on them", and README.md says that "your
release proves none of the package's claims unless your own rely on them".

**What it did.** The release took 154 seconds (95 and 107 in other runs). It takes 5 without the
claim, and 5 with the claim kept and the turn moved into `main`. Its progress shows it proving the
package's `find_ranks` and `reversed_but_for_ties`, and it saves proofs of the package's functions
in the user's proofs/found/. It still ends with "Proved 1 claim", the line that test/release.sh
accepts. Changing the comparison's `>` to `<` cost another 138 seconds, though changing the printed
text cost just one.

Other claims that don't rely on the package do the same:
- A record `Board { table: nearsort.Table<Int>, edits: Int }` with `claim @edits >= 0`, and a method
  that only makes that turn, took 154 seconds, and 6 without the claim.
- A function that returns `max(nearsort.sort(edit players, (a, b) => scores[a] > scores[b]), 0)`,
  with `claim result >= 0`, took 53 seconds.

All of these releases passed in the end, as did one with a much longer comparison.

### For the owner to decide
Nothing new. The six gaps above weren't tried again.

### What was tried
This review looked where the last one didn't, again from programs that added the package.
- 4,642 lists of up to two million items, built natively, with `--dev`, for JavaScript and for Wasm.
  The sorts, measures, settlings and turns were right in each, with the same counts of comparisons.
- A list of 4.39 billion bytes, which is over 2^32 items. `sort_plain`, `repair` and `count_runs`
  were right, as were `sort` and `measure` of the sorted list. Each took under 8 seconds.
- The README's figures for memory, on 13 shapes of up to 20 million Ints. `sort` took 8 to 9 bytes
  an item, `measure` under 7, and `sort_plain` under 5. The README gives none for a table, whose
  first settling peaked at about 57 bytes a row.
- 20,000 shuffles at each of 21 sizes from 100 to 5,000. From 256 items up, none took over
  n log2 n comparisons.
- A table inside a record inside a map, with 10,000 and a million rows of text, before and after a
  turn. Edits didn't slow down with its size.
- Comparisons that wait or that themselves sort, eight tasks sorting at once, a sort in a `const`,
  and copies of a table. A sort or a settling that a deadline cut short changed nothing.
- Releases whose claims do rely on the package, with four simple comparisons. Each passed within
  33 seconds.

Not tried: a table, or `sort` or `measure` of an unsorted list, with over 2^32 items, for lack of
memory; a comparison that throws in a JavaScript or Python host; and the README's table of times.
