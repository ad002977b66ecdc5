// Chooses the order in which runs are merged, by Munro and Wild's Powersort.
//
// Picture the list cut in half, each half cut in half, and so on. A boundary between two runs has
// the depth of the first cut that separates their midpoints, and deeper boundaries are merged
// first. That keeps the merges balanced even when the runs have very different sizes.

import ./merge { Merger, are_mingled }
import ./multiway { merge_all }
import ./order { is_chain }
import ./runs { Run, first_run }
import ./stretches { Pace, sort_stretch }
import ./tally { Tally }

// A group of runs that waits to be merged with the next group, across a boundary of this depth. A
// group is one run, unless some of its merges have been put off to be done together.
data Pending { start: Int, runs: Int, depth: Int }

// These only affect the speed. Tests make them small, to reach every path with short lists.
pub data Tuning {
  longest_pair: Size = 32_768,  // A longer merge of mingled runs is put off.
  most_runs: Size = 64,         // A group is merged when it has more runs than this.
  cacheful: Size = 4096,        // A group's items are merged this many at a time.
}

// A stable sort of a list whose first run has been found. If `before` fails, some items may have
// been overwritten by others.
pub fn sort<T: Plain, E>(
  edit items: [T],
  first: Run,
  edit tally: Tally,
  fetch: fn(T),
  before: fn(T, T) -> Bool fails E,
  tuning: Tuning = Tuning {},
) fails E {
  require min(items.size, 1) <= first.size <= items.size
  tested claim if succeeds and first.size == items.size {
    tally.comparisons == old tally.comparisons
  }

  tested claim if succeeds { is_permutation(items, old items) }
  tested claim if succeeds
      and is_strict_weak_order(old items, before)
      and first.starts(old items, before) {
    is_chain(items, 0, items.size, before)
  }

  var merger = Merger<T> {}, pace = Pace {}
  var end = sort_stretch(edit items, first, edit pace, edit merger, edit tally, before)
  if end == items.size { return }

  // The last group is start..end, and has the last `runs` of these sizes.
  var pending = List<Pending>(), sizes: List<Int> = [end], start = 0, runs = 1
  loop {
    next = first_run(items[end..], edit tally.comparisons, before)
    next_end =
      end + sort_stretch(edit items[end..], next, edit pace, edit merger, edit tally, before)

    // The end of the list is shallower than any boundary, so everything is merged there.
    is_last = end == items.size
    depth = if is_last { 0 } else { boundary_depth(start, end, next_end, items.size) }
    while pending.last() is some(left) and left.depth >= depth {
      middle = start
      (start, runs) = (left.start, left.runs + runs)
      pending.pop()

      if runs > tuning.most_runs {
        merge_all(
          edit items[start..end],
          sizes[sizes.size - runs..],
          tuning.cacheful,
          edit merger,
          edit tally,
          fetch,
          before,
        )
      } else if runs > 2 {
        continue
      } else if end - start <= tuning.longest_pair {
        merger.merge(edit items[start..end], middle - start, edit tally, before)
      } else if are_mingled(
        items[start..middle],
        items[middle..end],
        edit tally.comparisons,
        before,
      ) {
        continue
      } else {
        merger.merge_by_turns(edit items[start..end], middle - start, edit tally, before)
      }

      sizes.truncate(sizes.size - runs)
      sizes.push(end - start)
      runs = 1
    }

    if is_last { break }
    pending.push(Pending { start, runs, depth })
    sizes.push(next_end - end)
    (start, end, runs) = (end, next_end, 1)
  }

  merge_all(edit items, sizes, tuning.cacheful, edit merger, edit tally, fetch, before)
}

// The depth of the boundary between the runs start..middle and middle..end. With their midpoints as
// binary fractions of the list's size, that's the first digit in which they differ.
fn boundary_depth(start: Int, middle: Int, end: Int, size: Size) -> Int {
  require 0 <= start <= middle <= end <= size, size > 0
  claim result >= 0

  scale = u64((1 << 62).ceil_div(size))
  Int(((u64(start + middle) * scale) ^ (u64(middle + end) * scale)).leading_zeros())
}

test boundary_depth {
  0, 1, 2, 8 => 3
  1, 2, 3, 8 => 2
  3, 4, 5, 8 => 1
  6, 7, 8, 8 => 3
  0, 7, 8, 8 => 1
}
