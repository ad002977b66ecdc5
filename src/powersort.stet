// Chooses the order in which runs are merged, by Munro and Wild's Powersort.
//
// Picture the list cut in half, each half cut in half, and so on. A boundary between two runs has
// the depth of the first cut that separates their midpoints, and deeper boundaries are merged
// first. That keeps the merges balanced even when the runs have very different sizes.

import ./merge { Merger, are_mingled }
import ./multiway { merge_all }
import ./order { is_chain }
import ./runs { Run, first_run }
import ./scale { All }
import ./stretches { Pace, sort_stretch }
import ./tally { Tally }

// A group of runs that waits to be merged with the next group, across a boundary of this depth. A
// group is one run, unless some of its merges have been put off to be done together.
data Pending { start: Int, runs: Int, depth: Int }

// These only affect the speed. Tests make them small, to reach every path with short lists.
pub data Tuning {
  longest_pair: Size = 32_768,  // A longer merge of mingled runs is put off.
  most_runs: Size = 64,         // A group is merged when it has more runs than this.
  cacheful: Size = 4096,        // A group's items are merged this many at a time.
}

// A sort that's under way. The caller finds each run, so that it can look at the items in the way
// that suits it.
pub type Sorter<T: Plain> {
  tuning: Tuning,
  merger: Merger<T> = Merger {},
  pace: Pace = Pace {},
  pending: List<Pending> = [],
  sizes: List<Int> = [],       // The sizes of all the runs below `end`.
  start: Size = 0,             // The last group starts here,
  runs: Int = 0,               // and has this many runs.
  pub readonly end: Size = 0,  // The items from here on haven't been touched.
}

pub fn Sorter.new(tuning: Tuning = Tuning {}) -> Sorter<T> { Sorter { tuning } }

// Takes in a run that starts at `end`. When that reaches the end of the list, the list is sorted.
// If `before` fails, some items may have been overwritten by others.
//
// `fetch` is told of items that will soon be compared.
pub fn Sorter.add<T: Plain, E>(
  edit self,
  edit items: [T],
  run: Run,
  edit tally: Tally,
  fetch: fn(T),
  all: All<T>,
  before: fn(T, T) -> Bool fails E,
) fails E {
  require 0 < run.size <= items.size - @end
  claim if succeeds { @end > old @end }

  size = sort_stretch(edit items[@end..], run, edit @pace, edit @merger, edit tally, all, before)
  if size == items.size {
    @end = size
    return
  }

  if @end > 0 {
    depth = boundary_depth(@start, @end, @end + size, items.size)
    @merge_down_to(depth, edit items, edit tally, fetch, all, before)
    @pending.push(Pending { start: @start, runs: @runs, depth })
  }

  @sizes.push(size)
  (@start, @end, @runs) = (@end, @end + size, 1)

  // The end of the list is shallower than any boundary, so everything is merged there.
  if @end == items.size {
    @merge_down_to(0, edit items, edit tally, fetch, all, before)
    merge_all(edit items, @sizes, @tuning.cacheful, edit @merger, edit tally, fetch, all, before)
  }
}

// Joins the last group with those before it, across each boundary that's at least this deep.
fn Sorter.merge_down_to<T: Plain, E>(
  edit self,
  depth: Int,
  edit items: [T],
  edit tally: Tally,
  fetch: fn(T),
  all: All<T>,
  before: fn(T, T) -> Bool fails E,
) fails E {
  while @pending.last() is some(left) and left.depth >= depth {
    middle = @start - left.start
    (@start, @runs) = (left.start, left.runs + @runs)
    @pending.pop()

    edit group = items[@start..@end]
    others = @sizes.size - @runs
    if @runs > @tuning.most_runs {
      merge_all(
        edit group,
        @sizes[others..],
        @tuning.cacheful,
        edit @merger,
        edit tally,
        fetch,
        all,
        before,
      )
    } else if @runs > 2 {
      continue
    } else if group.size <= @tuning.longest_pair {
      @merger.merge(edit group, middle, edit tally, all, before)
    } else if are_mingled(group[..middle], group[middle..], edit tally.comparisons, before) {
      continue
    } else {
      @merger.merge_long(edit group, middle, edit tally, fetch, all, before)
    }

    @sizes.truncate(others)
    @sizes.push(group.size)
    @runs = 1
  }
}

// A stable sort of a list whose first run has been found. If `before` fails, some items may have
// been overwritten by others.
pub fn sort<T: Plain, E>(
  edit items: [T],
  first: Run,
  edit tally: Tally,
  fetch: fn(T),
  all: All<T>,
  before: fn(T, T) -> Bool fails E,
  tuning: Tuning = Tuning {},
) fails E {
  require min(items.size, 1) <= first.size <= items.size
  tested claim if succeeds { is_permutation(items, old items) }
  tested claim if succeeds
      and is_strict_weak_order(old items, before)
      and first.starts(old items, before) {
    is_chain(items, 0, items.size, before)
  }

  var sorter = Sorter<T>.new(tuning), run = first
  while sorter.end < items.size {
    sorter.add(edit items, run, edit tally, fetch, all, before)
    run = first_run(items[sorter.end..], edit tally.comparisons, before)
  }
}

// The depth of the boundary between the runs start..middle and middle..end. With their midpoints as
// binary fractions of the list's size, that's the first digit in which they differ.
fn boundary_depth(start: Int, middle: Int, end: Int, size: Size) -> Int {
  require 0 <= start <= middle <= end <= size, size > 0
  claim result >= 0

  scale = u64((1 << 62).ceil_div(size))
  Int(((u64(start + middle) * scale) ^ (u64(middle + end) * scale)).leading_zeros())
}

test boundary_depth {
  0, 1, 2, 8 => 3
  1, 2, 3, 8 => 2
  3, 4, 5, 8 => 1
  6, 7, 8, 8 => 3
  0, 7, 8, 8 => 1
}
