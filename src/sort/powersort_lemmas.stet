// The words and lemmas for the proof of a Sorter.

part of powersort

// The runs fill the list up to `end`. The last few are the last group, and the waiting groups have
// the others.
pub spec fn Sorter.is_valid(self) -> Bool {
  others = @sizes.size - @runs
  are_sizes(@sizes, @end)
    and min(@sizes.size, 1) <= @runs <= @sizes.size
    and @start == offset(@sizes, others)
    and are_groups(@waiting, @sizes[..others])
}

// The runs are in order, and at the end of the list there's only one.
pub spec fn Sorter.has_sorted(self, scale: Weights<T>, items: [T]) -> Bool {
  @end <= items.size
    and scale.has_all(items)
    and if @end == items.size {
      scale.is_run(items, 0, @end)
    } else {
      are_runs(scale, items[..@end], @sizes)
    }
}

// It says the same in terms of the comparison, for a caller that has no scale.
pub spec fn Sorter.has_runs(self, items: [T], before: fn(T, T) -> Bool) -> Bool {
  @end <= items.size and every at in 1..@end {
    not before(items[at], items[at - 1]) or (@end < items.size and starts_run(@sizes, @end, at))
  }
}

spec fn starts_run(sizes: [Int], end: Int, at: Int) -> Bool {
  decreases sizes.size

  last = sizes.last() else return false
  if at >= end - last {
    at == end - last
  } else {
    starts_run(sizes[..sizes.size - 1], end - last, at)
  }
}

proof fn runs_are_weighed<T: Plain>(
  sorter: Sorter<T>,
  scale: Weights<T>,
  items: [T],
  before: fn(T, T) -> Bool,
) {
  require scale.fit(before), scale.has_all(items)
  require sorter.end == items.size or (sorter.end < items.size and sorter.is_valid())
  claim if sorter.has_runs(items, before) { sorter.has_sorted(scale, items) }
  claim if sorter.has_sorted(scale, items) { sorter.has_runs(items, before) }

  weigh_all(scale, items, before)
  if sorter.end < items.size {
    runs_rise(scale, items[..sorter.end], sorter.sizes)
  } else if sorter.has_runs(items, before) {
    slice_lemmas.rising_is_run(scale, items, items.size)
  }
}

proof fn runs_rise<T: Exact>(scale: Weights<T>, items: [T], sizes: [Int]) {
  spec do_rise = every at in 1..items.size {
    scale.of(items[at - 1]) <= scale.of(items[at]) or starts_run(sizes, items.size, at)
  }

  require scale.has_all(items), are_sizes(sizes, items.size)
  decreases sizes.size

  claim if do_rise { are_runs(scale, items, sizes) }
  claim if are_runs(scale, items, sizes) { do_rise }

  unfold are_runs(scale, items, sizes)
  if sizes.last() is some(last) {
    start = items.size - last
    many_runs_lemmas.sizes_split(sizes, items.size, sizes.size - 1)
    runs_rise(scale, items[..start], sizes[..sizes.size - 1])
    if do_rise {
      slice_lemmas.rising_is_run(scale, items[start..], last)
      slice_lemmas.run_of_part(scale, items, start, items.size, 0, last)
    }
  }
}

// These groups have just these runs.
spec fn are_groups(waiting: [Group], sizes: [Int]) -> Bool {
  opaque

  decreases waiting.size

  last = waiting.last() else return sizes.is_empty()
  0 < last.runs <= sizes.size
    and last.start == offset(sizes, sizes.size - last.runs)
    and are_groups(waiting[..waiting.size - 1], sizes[..sizes.size - last.runs])
}

pub proof fn sorter_starts<T: Plain>(sorter: Sorter<T>, scale: Weights<T>, items: [T]) {
  require sorter.is_valid(), sorter.end == 0, scale.has_all(items)
  claim sorter.has_sorted(scale, items)

  many_runs_lemmas.sizes_split(sorter.sizes, 0, 0)
  unfold are_runs(scale, items[..0], sorter.sizes)
}

proof fn group_waits(waiting: [Group], sizes: [Int], last: Group) {
  require 0 < last.runs <= sizes.size, last.start == offset(sizes, sizes.size - last.runs)
  require are_groups(waiting, sizes[..sizes.size - last.runs])
  claim are_groups(waiting + [last], sizes)

  prove (waiting + [last])[..waiting.size] == waiting

  unfold are_groups(waiting + [last], sizes)
}

// The last waiting group takes in the one after it, which has this many runs.
proof fn groups_join(waiting: [Group], sizes: [Int], runs: Int, end: Int) {
  spec left = waiting[waiting.size - 1]
  spec others = sizes.size - runs - left.runs

  require waiting.size > 0, are_sizes(sizes, end), 0 < runs <= sizes.size
  require are_groups(waiting, sizes[..sizes.size - runs])

  claim left.runs > 0
    and others >= 0
    and left.start == offset(sizes, others)
    and 0 <= left.start < end
    and are_groups(waiting[..waiting.size - 1], sizes[..others])
    and are_sizes(sizes[..others], left.start)
    and are_sizes(sizes[others..], end - left.start)
  claim if left.runs == 1 {
    offset(sizes, sizes.size - runs) - left.start == sizes[others]
  }

  unfold are_groups(waiting, sizes[..sizes.size - runs])
  prove sizes[..sizes.size - runs][..others] == sizes[..others]
  many_runs_lemmas.sizes_split(sizes, end, others)
}

// The stretch at `start` is one more run, if it's as it was when it was sorted.
proof fn run_added<T: Exact>(
  scale: Weights<T>,
  items: [T],
  earlier: [T],
  sizes: [Int],
  start: Int,
  size: Int,
) {
  spec end = start + size

  require scale.is_run(earlier, start, end), items.size == earlier.size
  require identical(items[start..end], earlier[start..end]), are_runs(scale, items[..start], sizes)

  claim are_runs(scale, items[..end], sizes + [size])

  slice_lemmas.run_of_part(scale, earlier, start, end, 0, size)
  many_runs_lemmas.one_run(scale, items[start..end])
  many_runs_lemmas.runs_join(scale, items[..start], sizes, items[start..end], [size])
  prove identical(items[..end], items[..start] + items[start..end])
}
