// A stable merge sort for lists that are already almost in order.
//
// Each function takes a comparison, `before(a, b)`, which says whether a belongs strictly before b.
// Write it with `<` or `>`, and not with `<=` or `>=`. If it contradicts itself, the order of the
// result is unspecified, but the call still ends and keeps each item exactly once.

pub module

import ./src/positions
import ./src/runs
import ./src/powersort

pub data Sorted<T> { items: List<T>, comparisons: Int }

// Returns the items in order, with ties as they were, and the number of calls of `before`.
pub fn sorted<T, E>(take items: List<T>, before: fn(T, T) -> Bool fails E) -> Sorted<T> fails E {
  comparisons = sort(edit items, before)
  Sorted { items, comparisons }
}

// Sorts the items in place, with ties as they were, and returns the number of calls of `before`.
// No item is copied, and if `before` fails, none has moved.
pub fn sort<T, E>(edit items: [T], before: fn(T, T) -> Bool fails E) -> ignorable Int fails E {
  var comparisons = 0
  first = runs.first_run(items, edit comparisons, before)
  if first.size < items.size {
    order = positions.sorted_order(items, first, edit comparisons, before)
    positions.rearrange(edit items, order)
  } else if first.is_falling {
    items.reverse()
  }

  comparisons
}

// Like `sort`, with the same result for the same comparisons, but faster for numbers and small
// records that own no memory. It merges the items themselves, so `before` isn't allowed to fail.
pub fn sort_plain<T: Plain>(edit items: [T], before: fn(T, T) -> Bool) -> ignorable Int {
  var comparisons = 0
  first = runs.first_run(items, edit comparisons, before)
  powersort.sort(edit items, first, edit comparisons, before)
  comparisons
}
