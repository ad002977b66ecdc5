# Reviews

## 2027-01-07, at eef0072

**No bug found.**

### For the owner to decide
README.md or NOTES.md names each of these gaps, so they aren't counted as bugs. Each was seen, and
all but the last happen without warning.

1. **A turn that flips just the first key misplaces pending rows.** Settle Al 10, Bo 20, Cy 20,
   Ed 20, Fi 30 by score and then name. Turning it to highest score first, with names still from A to
   Z, gives the right order, so it seems to work. But append Di 20 first, and it gives Fi, Bo, Cy,
   **Ed, Di,** Al. That comparison isn't the exact opposite, though it's a usual one for a
   leaderboard. Nor is the old comparison noticed: settle [10, 20, 30, 40] by `<`, append 25 and turn
   it by `<`, and it reads [25, 10, 20, 30, 40], with none pending.
2. **One NaN can leave a table out of order after it's gone.** Settle [3, NaN, 1, 2] by `<`, remove
   the NaN, and settle again. It reads [3, 1, 2], with none pending. While the NaN is there,
   `measure` calls the list sorted: one run, and no pair out of order.
3. **Settling doesn't notice that the comparison's answers have changed.** Settle players [0, 1, 2]
   by `scores[a] > scores[b]`, with scores [30, 20, 10]. Set `scores[2] = 99` and settle again, and
   player 2 is still last. The README asks for "the same comparison", which this seems to be.
   Likewise [10, 20, 30, 40], settled by `<` and then by `>`, stays as it is.
4. **A repair trusts its list of changes.** Repairing [10, 50, 30, 5] at just position 3 gives
   [5, 10, 50, 30].
5. **A turn doesn't bring the last row first if it's tied.** [10a, 20b, 20c] turns to
   [20b, 20c, 10a], though the ticket has the last row come first. NOTES.md already asks about this.
6. **A user's true claim can stop their release.** A function turns a `Table<Int>` by
   `scores[a] * games[b] > scores[b] * games[a]`, and claims only that a valid table loses no row.
   Its release fails after two minutes, at src/stable.stet:107, which the user can't mend. A like
   claim about `sort` by `scores[a] > scores[b]` is released in 50 seconds.

### What was tried
All of it was from programs that added the package as a user would.
- About 320,000 lists, pieced together from twelve shapes, with and without ties. Most had up to 100
  items, 20,000 up to 4,000, 500 up to 200,000, and 30 up to three million. The sorts and measures
  matched plain models, and the reported comparisons matched the calls.
- Each of those as a table, through five rounds of edits and then a settling or a turn. The rows,
  the pending count, the moves, a second column and `repair` were right, and the costs were within
  the README's bounds for rows in order and for "any others".
- The same lists with twelve kinds of inconsistent comparison, such as `<=`, a cycle, a tolerance and
  one that changes its mind partway. Nothing was lost or panicked, and the moves were true. A sort,
  settling or turn whose comparison failed at a random call changed nothing.
- Thirteen shapes at one and ten million items, for slow cases. No call took over 1.5 seconds.
- Positions at Int's limits, a column of the wrong size, a slice, and items that are unique,
  borrowed, empty, optional, 32 KB long or tables themselves.
- Eight more ways to change a table's rows or its moves from outside. None compiles.
- A release under `must only panic explicitly`, with comparisons that toss a coin and read a file.

Not tried: lists of over 2^32 items, and the README's figures for memory.
