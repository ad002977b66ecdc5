# Notes

## Rules that must always hold
1. **Order.** Sorting, repairing, settling and turning leave my items just as a plain stable sort
   would: in order, with ties as they stood. That's so whatever edits I made to a table, and
   whichever rows are pending. They trust just these things:
   - A repair trusts that the items it isn't told about are in order.
   - A settling trusts that it's given the table's comparison.
   - A turn trusts that its comparison reverses any number of the table's leading keys, from none to
     all, and leaves the later keys as they were. That's then the table's comparison until the next
     turn.
2. **Any comparison.** Even if my comparison contradicts itself, those calls finish, don't crash,
   and lose or repeat no item. The moves are still true: a copy of the rows, rearranged by them,
   equals the settled or turned table. A turn's moves list every row.
3. **Pending rows.** A replaced or inserted row is pending until the table is next settled or
   turned, and no row can be changed in any other way.
4. **Failures.** An edit, a settling, a turn or a rearranging that fails changes nothing.
5. **Counts.** The number of comparisons that I'm told is the number of times that my comparison
   was called.
6. **Costs.** Sorting, settling or turning makes at most one comparison for each neighboring pair,
   if the items are sorted or strictly descending by the comparison that it's given. Besides that:
   - A repair has no such bound, but is cheap when few items changed.
   - A settling makes no comparison if nothing is pending, and at most two for each pending row if
     the rows are still in order. Otherwise it costs about what repairing the pending rows would.
   - A turn makes at most one for each neighboring pair if nothing is pending. Pending rows add
     about what settling them would cost.
7. **Speed.** Reading, replacing and appending don't slow down as a table or its pending rows grow.
   Inserting and removing take about as long as in a plain list. This and rule 6 hold for a turned
   table too.
8. **Measures.** The measures of disorder are exact, and taking them doesn't change my list.
   Measuring a list of over 2^32 items may panic.
9. **Releases.** I can release my program with any comparison, so the package has no
   `proved require`, and its claims about order don't ask for a comparison that can't panic. My
   release proves none of the package's claims if I keep its calls apart from my own claims, as
   README.md shows. I can also release a claim that sorting, repairing, settling or turning loses no
   item, though my comparison looks scores up in a list. So that proof mustn't rest on one about
   order.

## Other rules
- Runs are split from the left, into the longest stretches that never fall or that strictly fall. So
  a reversed list is one falling run, and `[3, 2, 2, 1]` is two. A single item left at the end is a
  rising run, and an empty list has no runs.
- Tied items aren't an out-of-order pair, and the farthest move is to an item's place in the stable
  order.
- A repair's positions may come in any order, and may repeat.
- The number of comparisons isn't always the fewest possible, since a few more are made where that
  saves time. It may differ between versions.
- With an inconsistent comparison, the order of the result and the measures are unspecified.
- A row that's replaced with an equal one is pending all the same.
