# Notes

## Open questions about the spec
- **Which "run counts"?** The spec doesn't define them. We split the list from the left into the
  longest stretches that never fall or that strictly fall, and count each kind. So a reversed list
  is one falling run, where the textbook measure would count a run for each item.
- **What has "changed" for a repair?** We take it to be the positions whose items were edited,
  replaced, inserted or appended. The other items must still be in order. Checking that would cost
  the comparisons that a repair is meant to save, so it's left to the caller.

## Rules that must always hold
1. My list comes back just as a plain stable sort would leave it: in order, with ties as they were.
2. No item is lost or repeated, even if my comparison contradicts itself.
3. The sort always finishes, and doesn't crash, even if my comparison contradicts itself.
4. A sorted or strictly descending list costs at most one comparison for each neighboring pair.
5. The number of comparisons that I'm told is the number of times that my comparison was called.
6. A repair gives the list that a full sort would, and is cheap when few items changed.
7. The measures of disorder are exact, and taking them doesn't change my list.
