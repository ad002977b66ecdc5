// Chooses the order in which runs are merged, by Munro and Wild's Powersort.
//
// Picture the list cut in half, each half cut in half, and so on. A boundary between two runs has
// the depth of the first cut that separates their midpoints, and deeper boundaries are merged
// first. That keeps the merges balanced even when the runs have very different sizes.

import ./merge { Merger }
import ./order { chain_moved, is_chain, part_rearranged }
import ./runs { Run, first_run, sort_front }
import ./tally { Tally }

// A run that waits to be merged. It ends where the next one starts, at a boundary of this depth.
data Pending { start: Int, depth: Int }

// A stable sort of a list whose first run has been found. If `before` fails, some items may have
// been overwritten by others.
pub fn sort<T: Plain, E>(
  edit items: [T],
  first: Run,
  edit tally: Tally,
  before: fn(T, T) -> Bool fails E,
) fails E {
  spec is_first = first.starts(old items, before)

  require min(items.size, 1) <= first.size <= items.size
  claim if succeeds and first.size == items.size { tally.comparisons == old tally.comparisons }
  claim if succeeds { is_permutation(items, old items) }
  claim if succeeds and is_first { is_chain(items, 0, items.size, before) }

  var merger = Merger<T> {}, pending = List<Pending>()
  var start = 0, end = sort_front(edit items, first, edit tally, before)
  while start > 0 or end < items.size {
    invariant 0 <= start <= end <= items.size
      and (start == 0 or start < end)
      and covers(pending, start)
    invariant if first.size == items.size {
      start == 0 and end == items.size and tally.comparisons == old tally.comparisons
    }

    invariant end > 0 or items.size == 0
    invariant is_permutation(items, old items)
    invariant if is_first {
      are_chains(pending, start, items, before) and is_chain(items, start, end, before)
    }

    decreases items.size - end

    spec unsorted = items
    next = first_run(items[end..], edit tally.comparisons, before)
    next_end = end + sort_front(edit items[end..], next, edit tally, before)
    proof {
      part_rearranged(items, unsorted, end, items.size)
      chains_kept(pending, start, items, unsorted, before)
      prove if is_first { is_chain(items, end, next_end, before) } by {
        chain_moved(items[end..], 0, next_end - end, items, end, before)
      }
    }

    // The end of the list is shallower than any boundary, so everything is merged there.
    is_last = end == items.size
    depth = if is_last { 0 } else { boundary_depth(start, end, next_end, items.size) }
    while pending.last() is some(run) and run.depth >= depth {
      invariant 0 <= start < end and covers(pending, start)
      invariant is_permutation(items, old items)
      invariant if is_first { are_chains(pending, start, items, before) }
      invariant if is_first {
        is_chain(items, start, end, before) and is_chain(items, end, next_end, before)
      }

      spec unmerged = items
      proof last_run_removed(pending, start, items, before)
      prove if is_first {
        is_chain(items[run.start..end], 0, start - run.start, before)
      }

      prove if is_first {
        is_chain(items[run.start..end], start - run.start, end - run.start, before)
      }

      merger.merge(edit items[run.start..end], start - run.start, edit tally, before)
      proof {
        part_rearranged(items, unmerged, run.start, end)
        chains_kept(pending[..pending.size - 1], run.start, items, unmerged, before)
        prove if is_first { is_chain(items, run.start, end, before) } by {
          chain_moved(items[run.start..end], 0, end - run.start, items, run.start, before)
        }
      }

      start = run.start
      pending.pop()
    }

    if is_last { return }
    pending.push(Pending { start, depth })
    (start, end) = (end, next_end)
  }
}

// The depth of the boundary between the runs start..middle and middle..end. With their midpoints as
// binary fractions of the list's size, that's the first digit in which they differ.
fn boundary_depth(start: Int, middle: Int, end: Int, size: Size) -> Int {
  require 0 <= start <= middle <= end <= size, size > 0
  claim result >= 0

  scale = u64((1 << 62).ceil_div(size))
  Int(((u64(start + middle) * scale) ^ (u64(middle + end) * scale)).leading_zeros())
}

test boundary_depth {
  0, 1, 2, 8 => 3
  1, 2, 3, 8 => 2
  3, 4, 5, 8 => 1
  6, 7, 8, 8 => 3
  0, 7, 8, 8 => 1
}

// The rest is for the proof of `sort`.

// The pending runs cover the list up to `end`, with no gaps.
spec fn covers(pending: [Pending], end: Int) -> Bool {
  (if pending.is_empty() { end == 0 } else { pending[0].start == 0 }) and every at, run in pending {
    0 <= run.start <= end_of(pending, at, end) <= end and run.depth >= 0
  }
}

spec fn end_of(pending: [Pending], at: Int, end: Int) -> Int {
  if 0 <= at + 1 < pending.size { pending[at + 1].start } else { end }
}

spec fn are_chains<T: Exact>(
  pending: [Pending],
  end: Int,
  items: [T],
  before: fn(T, T) -> Bool,
) -> Bool {
  every at, run in pending { is_chain(items, run.start, end_of(pending, at, end), before) }
}

// Changes beyond the pending runs don't affect them.
proof fn chains_kept<T: Exact>(
  pending: [Pending],
  end: Int,
  items: [T],
  earlier: [T],
  before: fn(T, T) -> Bool,
) {
  require covers(pending, end), 0 <= end <= items.size, items.size == earlier.size
  require identical(items[..end], earlier[..end])
  claim if are_chains(pending, end, earlier, before) { are_chains(pending, end, items, before) }
}

proof fn last_run_removed<T: Exact>(
  pending: [Pending],
  end: Int,
  items: [T],
  before: fn(T, T) -> Bool,
) {
  spec last = pending[pending.size - 1]
  spec others = pending[..pending.size - 1]

  require pending.size > 0, covers(pending, end)

  claim covers(others, last.start)
  claim if are_chains(pending, end, items, before) {
    are_chains(others, last.start, items, before) and is_chain(items, last.start, end, before)
  }
}
