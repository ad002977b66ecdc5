// Chooses the order in which runs are merged, by Munro and Wild's Powersort.
//
// Picture the list cut in half, each half cut in half, and so on. A boundary between two runs has
// the depth of the first cut that separates their midpoints, and deeper boundaries are merged
// first. That keeps the merges balanced even when the runs have very different sizes.

import ./merge { Merger }
import ./order { is_chain }
import ./runs { Run, first_run, sort_front }
import ./tally { Tally }

// A run that waits to be merged. It ends where the next one starts, at a boundary of this depth.
data Pending { start: Int, depth: Int }

// A stable sort of a list whose first run has been found. If `before` fails, some items may have
// been overwritten by others.
pub fn sort<T: Plain, E>(
  edit items: [T],
  first: Run,
  edit tally: Tally,
  before: fn(T, T) -> Bool fails E,
) fails E {
  require min(items.size, 1) <= first.size <= items.size
  tested claim if succeeds and first.size == items.size {
    tally.comparisons == old tally.comparisons
  }

  tested claim if succeeds { is_permutation(items, old items) }
  tested claim if succeeds
      and is_strict_weak_order(old items, before)
      and first.starts(old items, before) {
    is_chain(items, 0, items.size, before)
  }

  var merger = Merger<T> {}, pending = List<Pending>()
  var start = 0, end = sort_front(edit items, first, edit tally, before)
  while start > 0 or end < items.size {
    next = first_run(items[end..], edit tally.comparisons, before)
    next_end = end + sort_front(edit items[end..], next, edit tally, before)

    // The end of the list is shallower than any boundary, so everything is merged there.
    is_last = end == items.size
    depth = if is_last { 0 } else { boundary_depth(start, end, next_end, items.size) }
    while pending.last() is some(run) and run.depth >= depth {
      merger.merge(edit items[run.start..end], start - run.start, edit tally, before)
      start = run.start
      pending.pop()
    }

    if is_last { return }
    pending.push(Pending { start, depth })
    (start, end) = (end, next_end)
  }
}

// The depth of the boundary between the runs start..middle and middle..end. With their midpoints as
// binary fractions of the list's size, that's the first digit in which they differ.
fn boundary_depth(start: Int, middle: Int, end: Int, size: Size) -> Int {
  require 0 <= start <= middle <= end <= size, size > 0
  claim result >= 0

  scale = u64((1 << 62).ceil_div(size))
  Int(((u64(start + middle) * scale) ^ (u64(middle + end) * scale)).leading_zeros())
}

test boundary_depth {
  0, 1, 2, 8 => 3
  1, 2, 3, 8 => 2
  3, 4, 5, 8 => 1
  6, 7, 8, 8 => 3
  0, 7, 8, 8 => 1
}
