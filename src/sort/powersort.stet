// Chooses the order in which runs are merged, by Munro and Wild's Powersort.
//
// Picture the list cut in half, each half cut in half, and so on. A boundary between two runs has
// the depth of the first cut that separates their midpoints, and deeper boundaries are merged
// first. That keeps the merges balanced even when the runs have very different sizes.

part powersort_lemmas

import ../spec/scale { All, Weights, can_compare, consistent_order_fits, scale_for, weigh_all }
import ../spec/stable { has_stable_neighbors }
import ./many_runs_lemmas { are_runs, are_sizes, offset }
import ./merge { Merger, are_mingled }
import ./multiway { merge_all }
import ./runs { Run, first_run }
import ./slice_lemmas { is_same_outside }
import ./stretches { Pace, sort_stretch }
import ./tally { Tally }

// A group of runs that waits to be merged with the next group, across a boundary of this depth. A
// group is one run, unless some of its merges have been put off to be done together.
data Group { start: Int, runs: Int, depth: Int }

// These only affect the speed. Tests make them small, to reach every path with short lists.
pub data Tuning {
  longest_pair: Size = 32_768,  // A longer merge of mingled runs is put off.
  most_runs: Size = 64,         // A group is merged when it has more runs than this.
  cacheful: Size = 4096,        // A group's items are merged this many at a time.
}

// A sort that's under way. The caller finds each run, so that it can look at the items in the way
// that suits it.
pub type Sorter<T: Plain> {
  tuning: Tuning,
  merger: Merger<T> = Merger {},
  pace: Pace = Pace {},
  waiting: List<Group> = [],
  sizes: List<Int> = [],       // The sizes of all the runs below `end`.
  start: Size = 0,             // The last group starts here,
  runs: Int = 0,               // and has this many runs.
  pub readonly end: Size = 0,  // The items from here on haven't been touched.
}

pub fn Sorter.new(tuning: Tuning = Tuning {}) -> Sorter<T> {
  claim result.is_valid() and result.end == 0

  Sorter { tuning }
}

// Takes in a run that starts at `end`. When that reaches the end of the list, the list is sorted.
// If `before` fails, some items may have been overwritten by others.
//
// `fetch` is told of items that will soon be compared.
pub fn Sorter.add<T: Plain, E>(
  edit self,
  edit items: [T],
  run: Run,
  edit tally: Tally,
  fetch: fn(T),
  all: All<T>,
  before: fn(T, T) -> Bool fails E,
) fails E {
  spec scale = scale_for(all, before)
  spec is_proper = (old self).is_valid()
  spec is_ready = is_proper
    and scale.fit(before)
    and (old self).has_sorted(scale, old items)
    and run.starts((old items)[old @end..], before)

  require 0 < run.size <= items.size - @end
  claim if succeeds { old @end + run.size <= @end <= items.size }
  claim if succeeds and is_proper { @end == items.size or @is_valid() }
  claim if succeeds and is_proper { is_permutation(items, old items) }
  claim if succeeds and is_proper { is_same_outside(items, old items, 0, @end) }
  claim if succeeds and is_ready {
    scale.advances(items, old items, tally.inversions - old tally.inversions)
      and @has_sorted(scale, items)
  }

  size = sort_stretch(edit items[@end..], run, edit @pace, edit @merger, edit tally, all, before)
  proof if is_proper {
    slice_lemmas.part_rearranged(items, old items, @end, items.size)
  }

  proof if is_ready {
    slice_lemmas.part_advanced(scale, items, old items, @end, items.size)
    slice_lemmas.run_of_part(scale, items, @end, items.size, 0, size)
    prove identical(items[..@end], (old items)[..@end])
  }

  if size == items.size {
    @end = size
    return
  }

  spec stretched = items
  if @end > 0 {
    proof if is_proper {
      many_runs_lemmas.sizes_split(@sizes, @end, @sizes.size - @runs)
    }

    depth = boundary_depth(@start, @end, @end + size, items.size)
    @merge_down_to(depth, edit items, edit tally, fetch, all, before)
    proof if is_proper {
      group_waits(@waiting, @sizes, Group { start: @start, runs: @runs, depth })
    }

    @waiting.push(Group { start: @start, runs: @runs, depth })
  }

  prove if is_proper { are_groups(@waiting, @sizes) }
  proof if is_ready {
    prove identical(items[@end..@end + size], stretched[@end..@end + size])
    run_added(scale, items, stretched, @sizes, @end, size)
  }

  spec earlier_sizes = @sizes
  @sizes.push(size)
  (@start, @end, @runs) = (@end, @end + size, 1)
  prove if is_proper { @sizes[..@sizes.size - 1] == earlier_sizes and @is_valid() }

  // The end of the list is shallower than any boundary, so everything is merged there.
  if @end == items.size {
    @merge_down_to(0, edit items, edit tally, fetch, all, before)
    spec grouped = items
    merge_all(edit items, @sizes, @tuning.cacheful, edit @merger, edit tally, fetch, all, before)
    proof if is_ready {
      slice_lemmas.part_sorted(scale, items, grouped, 0, items.size)
    }
  }
}

// Takes in the next few items, which the caller has put in order in a copy of them.
pub fn Sorter.add_sorted<T: Plain, E>(
  edit self,
  edit items: [T],
  sorted: [T],
  edit tally: Tally,
  fetch: fn(T),
  all: All<T>,
  before: fn(T, T) -> Bool fails E,
) fails E {
  spec scale = scale_for(all, before)
  spec start = old @end
  spec end = start + sorted.size
  spec is_proper = (old self).is_valid() and is_permutation(sorted, (old items)[start..end])
  spec is_ready = is_proper
    and is_permutation(old items, all)
    and can_compare(all, before)
    and is_strict_weak_order(all, before)
    and (old self).has_runs(old items, before)
    and every at in 1..sorted.size { not before(sorted[at], sorted[at - 1]) }

  require 0 < sorted.size <= items.size - @end
  claim if succeeds { end <= @end <= items.size }
  claim if succeeds and is_proper { @end == items.size or @is_valid() }
  claim if succeeds and is_proper { is_permutation(items, old items) }
  claim if succeeds and is_proper { is_same_outside(items, old items, 0, @end) }
  claim if succeeds and is_ready { @has_runs(items, before) }

  items[@end..@end + sorted.size].copy_from(sorted)
  run = Run { size: sorted.size, is_falling: false }
  proof if is_proper { slice_lemmas.part_rearranged(items, old items, start, end) }
  proof if is_ready {
    consistent_order_fits(all, before)
    prove scale.has_all(items) and @has_runs(items, before)
    runs_are_weighed(self, scale, items, before)
    prove run.starts(items[start..], before)
  }

  @add(edit items, run, edit tally, fetch, all, before)
  proof if is_ready { runs_are_weighed(self, scale, items, before) }
}

// Joins the last group with those before it, across each boundary that's at least this deep.
fn Sorter.merge_down_to<T: Plain, E>(
  edit self,
  depth: Int,
  edit items: [T],
  edit tally: Tally,
  fetch: fn(T),
  all: All<T>,
  before: fn(T, T) -> Bool fails E,
) fails E {
  spec scale = scale_for(all, before)
  spec is_proper = (old self).is_valid() and 0 < old @end <= items.size
  spec is_ready = is_proper
    and scale.fit(before)
    and scale.has_all(old items)
    and are_runs(scale, (old items)[..old @end], old @sizes)

  claim if succeeds { @end == old @end }
  claim if succeeds and is_proper { @is_valid() }
  claim if succeeds and is_proper { is_permutation(items, old items) }
  claim if succeeds and is_proper { is_same_outside(items, old items, 0, @end) }
  claim if succeeds and is_ready {
    scale.advances(items, old items, tally.inversions - old tally.inversions)
      and scale.has_all(items)
      and are_runs(scale, items[..@end], @sizes)
  }

  while @waiting.last() is some(left) and left.depth >= depth {
    invariant @end == old @end
    invariant if is_proper { @is_valid() }
    invariant if is_proper {
      is_permutation(items, old items) and is_same_outside(items, old items, 0, @end)
    }

    invariant if is_ready {
      scale.advances(items, old items, tally.inversions - old tally.inversions)
        and scale.has_all(items)
        and are_runs(scale, items[..@end], @sizes)
    }

    decreases @waiting.size

    proof if is_proper { groups_join(@waiting, @sizes, @runs, @end) }
    middle = @start - left.start
    (@start, @runs) = (left.start, left.runs + @runs)
    @waiting.pop()

    others = @sizes.size - @runs
    spec (earlier, earlier_sizes) = (items, @sizes)
    proof if is_ready {
      many_runs_lemmas.runs_split(scale, items[..@end], @sizes, others)
      prove identical(items[..@end][@start..], items[@start..@end])
    }

    was_merged = merge_group(
      edit items[@start..@end],
      @sizes[others..],
      middle,
      @tuning,
      edit @merger,
      edit tally,
      fetch,
      all,
      before,
    )
    if not was_merged {
      prove if is_proper { identical(items, earlier) }
      continue
    }

    @sizes.truncate(others)
    @sizes.push(@end - @start)
    @runs = 1

    prove if is_proper {
      @sizes[..others] == earlier_sizes[..others]
        and @sizes == earlier_sizes[..others] + [@end - @start]
    }

    proof if is_proper { slice_lemmas.part_rearranged(items, earlier, @start, @end) }
    proof if is_ready {
      slice_lemmas.part_sorted(scale, items, earlier, @start, @end)
      prove identical(items[..@start], earlier[..@end][..@start])
      run_added(scale, items, items, earlier_sizes[..others], @start, @end - @start)
    }
  }
}

// Merges a group that has just been joined at `middle`, or returns false to put that off.
inline fn merge_group<T: Plain, E>(
  edit group: [T],
  sizes: [Int],
  middle: Int,
  tuning: Tuning,
  edit merger: Merger<T>,
  edit tally: Tally,
  fetch: fn(T),
  all: All<T>,
  before: fn(T, T) -> Bool fails E,
) -> Bool fails E {
  spec scale = scale_for(all, before)
  spec is_proper =
    are_sizes(sizes, group.size) and (sizes.size > 2 or (sizes.size == 2 and middle == sizes[0]))
  spec is_ready = is_proper and scale.fit(before) and are_runs(scale, old group, sizes)

  claim if succeeds and is_proper { is_permutation(group, old group) }
  claim if succeeds and is_proper and not result {
    identical(group, old group) and tally.inversions == old tally.inversions
  }

  claim if succeeds and is_ready and result {
    scale.sorts(group, old group, tally.inversions - old tally.inversions)
  }

  proof if is_ready and sizes.size == 2 { many_runs_lemmas.two_runs(scale, group, sizes) }
  if sizes.size > tuning.most_runs {
    merge_all(edit group, sizes, tuning.cacheful, edit merger, edit tally, fetch, all, before)
  } else if sizes.size > 2 {
    return false
  } else if group.size <= tuning.longest_pair {
    merger.merge(edit group, middle, edit tally, all, before)
  } else if are_mingled(group[..middle], group[middle..], edit tally.comparisons, before) {
    return false
  } else {
    merger.merge_long(edit group, middle, edit tally, fetch, all, before)
  }

  true
}

// A stable sort of a list whose first run has been found. If `before` fails, some items may have
// been overwritten by others.
pub fn sort<T: Plain, E>(
  edit items: [T],
  first: Run,
  edit tally: Tally,
  fetch: fn(T),
  before: fn(T, T) -> Bool fails E,
  tuning: Tuning = Tuning {},
) fails E {
  spec scale = scale_for(old items, before)
  spec is_ready = can_compare(old items, before)
    and is_strict_weak_order(old items, before)
    and first.starts(old items, before)

  require min(items.size, 1) <= first.size <= items.size
  claim if succeeds { is_permutation(items, old items) }
  claim if succeeds and is_ready {
    identical(items, scale.sorted(old items)) and has_stable_neighbors(items, old items, before)
  }

  all: All<T> = proof_only(items)
  proof consistent_order_fits(items, before)
  var sorter = Sorter<T>.new(tuning), run = first
  proof if is_ready { sorter_starts(sorter, scale, items) }
  while sorter.end < items.size {
    invariant sorter.end == items.size
      or (sorter.is_valid() and 0 < run.size <= items.size - sorter.end)
    invariant is_permutation(items, old items)
    invariant if is_ready {
      scale.advances(items, old items, tally.inversions - old tally.inversions)
        and sorter.has_sorted(scale, items)
        and run.starts(items[sorter.end..], before)
    }

    decreases items.size - sorter.end

    sorter.add(edit items, run, edit tally, fetch, all, before)
    run = first_run(items[sorter.end..], edit tally.comparisons, before)
  }

  proof if is_ready { slice_lemmas.arrived(scale, items, old items) }
  proof stable.weights_order_neighbors(scale, old items, before)
}

// The depth of the boundary between the runs start..middle and middle..end. With their midpoints as
// binary fractions of the list's size, that's the first digit in which they differ.
fn boundary_depth(start: Int, middle: Int, end: Int, size: Size) -> Int {
  require 0 <= start <= middle <= end <= size, size > 0
  claim result >= 0

  scale = u64((1 << 62).ceil_div(size))
  Int(((u64(start + middle) * scale) ^ (u64(middle + end) * scale)).leading_zeros())
}

test boundary_depth {
  0, 1, 2, 8 => 3
  1, 2, 3, 8 => 2
  3, 4, 5, 8 => 1
  6, 7, 8, 8 => 3
  0, 7, 8, 8 => 1
}
