# Notes

## Open questions about the spec
- **Which "run counts"?** The spec doesn't define them. We split the list from the left into the
  longest stretches that never fall or that strictly fall, and count each kind. So a reversed list
  is one falling run, where the textbook measure would count a run for each item.
- **What has "changed" for a repair?** We take it to be the positions whose items were edited,
  replaced, inserted or appended. The other items must still be in order. Checking that would cost
  the comparisons that a repair is meant to save, so it's left to the caller.
- **Does the bound for a sorted list cover a repair?** We take it to be about the sorts. A repair
  searches for the place of each position that it's given, so naming every other item of a sorted
  list costs 1.75 comparisons an item. It could first check whether each is still between its
  neighbors, at a small cost to every repair.
- **Should the claims about order ask for a comparison that can't panic?** They don't, so proving
  them for one that might can fail, and stop the release of a user whose claims rely on them.
  Asking for it should mend much of that, but each user who relies on them would have to show it.

## Rules that must always hold
1. My list comes back just as a plain stable sort would leave it: in order, with ties as they were.
2. No item is lost or repeated, even if my comparison contradicts itself.
3. The sort always finishes, and doesn't crash, even if my comparison contradicts itself.
4. A sorted or strictly descending list costs a sort at most one comparison for each neighboring
   pair.
5. The number of comparisons that I'm told is the number of times that my comparison was called.
6. A repair gives the list that a full sort would, and is cheap when few items changed.
7. The measures of disorder are exact, and taking them doesn't change my list.
8. I can release my program with any comparison, and need only prove the package's claims if my own
   rely on them. So the package has no `proved require`. Write `claim if` instead.

## Other rules
- Runs are split from the left, so `[3, 2, 2, 1]` is two falling runs. A single item left at the end
  is a rising run, and an empty list has no runs.
- Tied items aren't an out-of-order pair, and the farthest move is to an item's place in the stable
  order.
- A repair breaks ties by the items' positions in the list that it's given, as a sort would. Its
  positions may come in any order, and may repeat.
- The number of comparisons isn't always the fewest possible, since a few more are made where that
  saves time. It's the same for `sort` and `sort_plain`, but may differ between versions.
- With an inconsistent comparison, the order of the result and the measures are unspecified.
