# Notes

## Open questions about the spec
None.

## Rules that must always hold
1. My list comes back just as a plain stable sort would leave it: in order, with ties as they were.
2. No item is lost or repeated, even if my comparison contradicts itself.
3. The sort always finishes, and doesn't crash, even if my comparison contradicts itself.
4. A sorted or strictly descending list costs a sort at most one comparison for each neighboring
   pair. That bound doesn't cover a repair.
5. The number of comparisons that I'm told is the number of times that my comparison was called.
6. A repair gives the list that a full sort would, and is cheap when few items changed. It trusts
   that the items it isn't told about are in order.
7. The measures of disorder are exact, and taking them doesn't change my list. Measuring a list of
   over 2^32 items may panic.
8. I can release my program with any comparison. My release proves the package's claims only for the
   calls that a function with something to prove makes, directly or through helpers, but it does so
   whether or not my claim relies on them. I avoid that by making the call in a function that has no
   claim, and makes or changes no record that has one. So the package has no `proved require`. Write
   `claim if` instead.
9. The claims about order don't ask for a comparison that can't panic.
10. Whatever edits I make to a table, settling leaves the rows just as a plain stable sort of them
    would. Rules 2, 3, 5 and 8 hold for settling too. To *turn* a table is to settle it in a new
    order, so these and rules 11 and 12 hold for a turn, whichever rows are pending. It keeps tied
    rows as they stood, and if it fails, it leaves the table in its old order.
11. The moves are true, even if my comparison contradicts itself: a copy of the rows, rearranged by
    them, equals the settled table.
12. A replaced or inserted row is pending until the table is next settled, and no row can be changed
    in any other way. An edit, a settling or a rearranging that fails changes nothing.
13. An ordinary settling makes no comparison if nothing is pending, and at most two for each pending
    row if the rows are still in order. Sorted or strictly descending rows cost at most one for each
    neighboring pair. Otherwise it costs about what repairing the pending rows would.
14. Reading, replacing and appending don't slow down as a table or its pending rows grow. Inserting
    and removing take about as long as in a plain list.
15. Each settling is given the table's comparison, and trusts it. A turn is given one that reverses
    any number of the table's leading keys, from none to all, and leaves the later keys as they
    were. It trusts that, and with any other the order is unspecified. That's then the table's
    comparison until the next turn.
16. Settling, turning and rearranging need rows that can be copied.
17. A turn makes at most one comparison for each neighboring pair if nothing is pending, or if the
    rows are sorted or strictly descending in the new order. Otherwise pending rows add about what
    an ordinary settling of them would cost. Its moves list every row.
18. Once a table is turned, I can edit and settle it in its new order as cheaply as before.
19. I can release a claim that sorting, repairing, settling or turning loses no item, though my
    comparison looks scores up in a list. So that proof mustn't rest on one about order.

## Other rules
- Runs are split from the left, into the longest stretches that never fall or that strictly fall. So
  a reversed list is one falling run, and `[3, 2, 2, 1]` is two. A single item left at the end is a
  rising run, and an empty list has no runs.
- Tied items aren't an out-of-order pair, and the farthest move is to an item's place in the stable
  order.
- A repair breaks ties by the items' positions in the list that it's given, as a sort would. Its
  positions may come in any order, and may repeat.
- The number of comparisons isn't always the fewest possible, since a few more are made where that
  saves time. It's the same for `sort` and `sort_plain`, but may differ between versions.
- With an inconsistent comparison, the order of the result and the measures are unspecified.
- A row that's replaced with an equal one is pending all the same.
- A table that was once settled by an inconsistent comparison may stay out of order, since later
  settlings trust the rows that aren't pending.
