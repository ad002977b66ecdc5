// The words and lemmas for a group of runs that lie end to end, and are known by their sizes.

import ../spec/scale { Weights }
import ../spec/scale_lemmas
import ./slice_lemmas
import ./two_runs_lemmas { merge_at }

// The sizes are those of some stretches that make up a list of this size.
pub spec fn are_sizes(sizes: [Int], total: Int) -> Bool {
  sizes.sum() == total and every size in sizes { size > 0 }
}

// Where a run starts.
pub spec fn offset(sizes: [Int], run: Int) -> Int {
  if 0 <= run <= sizes.size { sizes[..run].sum() } else { 0 }
}

pub spec fn are_runs<T: Exact>(scale: Weights<T>, items: [T], sizes: [Int]) -> Bool {
  opaque

  decreases sizes.size

  last = sizes.last() else return items.is_empty()
  scale.is_run(items, items.size - last, items.size)
    and are_runs(scale, items[..items.size - last], sizes[..sizes.size - 1])
}

pub proof fn sizes_split(sizes: [Int], total: Int, count: Int) {
  spec middle = offset(sizes, count)

  require are_sizes(sizes, total), 0 <= count <= sizes.size

  claim are_sizes(sizes[..count], middle) and are_sizes(sizes[count..], total - middle)
  claim count <= middle <= total - (sizes.size - count)
  claim if count < sizes.size { offset(sizes, count + 1) == middle + sizes[count] <= total }
}

pub proof fn offsets_rise(sizes: [Int], total: Int, earlier: Int, later: Int) {
  require are_sizes(sizes, total), 0 <= earlier <= sizes.size, 0 <= later <= sizes.size
  claim if earlier <= later { offset(sizes, earlier) <= offset(sizes, later) }

  if earlier <= later {
    prove sizes[..later] == sizes[..earlier] + sizes[earlier..later]
  }
}

pub proof fn runs_fill<T: Exact>(scale: Weights<T>, items: [T], sizes: [Int]) {
  require are_runs(scale, items, sizes)
  decreases sizes.size
  claim sizes.sum() == items.size and scale.has_all(items)
  claim if sizes.size < 2 { scale.is_run(items, 0, items.size) }

  unfold are_runs(scale, items, sizes)
  if sizes.last() is some(last) {
    runs_fill(scale, items[..items.size - last], sizes[..sizes.size - 1])
  }
}

pub proof fn already_merged<T: Exact>(scale: Weights<T>, items: [T], sizes: [Int]) {
  require are_runs(scale, items, sizes), sizes.size < 2
  claim scale.sorts(items, items, 0)

  runs_fill(scale, items, sizes)
  scale_lemmas.run_is_sorted(scale, items)
}

pub proof fn one_run<T: Exact>(scale: Weights<T>, items: [T]) {
  require scale.is_run(items, 0, items.size)
  claim are_runs(scale, items, [items.size])

  unfold are_runs(scale, items, [items.size]) 2
}

pub proof fn runs_join<T: Exact>(
  scale: Weights<T>,
  a: [T],
  a_sizes: [Int],
  b: [T],
  b_sizes: [Int],
) {
  require are_runs(scale, a, a_sizes), are_runs(scale, b, b_sizes)
  decreases b_sizes.size
  claim are_runs(scale, a + b, a_sizes + b_sizes)

  unfold are_runs(scale, b, b_sizes)
  if b_sizes.last() is some(last) {
    (earlier, earlier_sizes) = (b[..b.size - last], b_sizes[..b_sizes.size - 1])
    runs_join(scale, a, a_sizes, earlier, earlier_sizes)
    prove identical((a + b)[..a.size + earlier.size], a + earlier)
    prove (a_sizes + b_sizes)[..a_sizes.size + earlier_sizes.size] == a_sizes + earlier_sizes
    prove identical((a + b)[a.size..], b)
    slice_lemmas.run_of_part(scale, a + b, a.size, a.size + b.size, earlier.size, b.size)
    unfold are_runs(scale, a + b, a_sizes + b_sizes)
  } else {
    prove identical(a + b, a) and a_sizes + b_sizes == a_sizes
  }
}

pub proof fn runs_split<T: Exact>(scale: Weights<T>, items: [T], sizes: [Int], count: Int) {
  spec middle = offset(sizes, count)

  require are_runs(scale, items, sizes), 0 <= count <= sizes.size
  decreases sizes.size

  claim 0 <= middle <= items.size
    and are_runs(scale, items[..middle], sizes[..count])
    and are_runs(scale, items[middle..], sizes[count..])
  claim scale.has_all(items[..middle]) and scale.has_all(items[middle..])

  runs_fill(scale, items, sizes)
  unfold are_runs(scale, items, sizes)
  if count == sizes.size {
    unfold are_runs(scale, items[middle..], sizes[count..])
  } else {
    (end, runs) = (items.size - sizes[sizes.size - 1], sizes.size - 1)
    runs_split(scale, items[..end], sizes[..runs], count)
    prove sizes[..runs][..count] == sizes[..count]
      and sizes[..runs][count..] == sizes[count..][..runs - count]
    prove identical(items[..end][..middle], items[..middle])
    prove identical(items[..end][middle..], items[middle..][..end - middle])
    slice_lemmas.run_of_part(scale, items, middle, items.size, end - middle, items.size - middle)
    unfold are_runs(scale, items[middle..], sizes[count..])
  }
}

pub proof fn run_at<T: Exact>(scale: Weights<T>, items: [T], sizes: [Int], run: Int) {
  spec end = offset(sizes, run) + sizes[run]

  require are_runs(scale, items, sizes), 0 <= run < sizes.size

  claim scale.is_run(items, offset(sizes, run), end) and end == offset(sizes, run + 1)

  prove end == offset(sizes, run + 1)
  runs_split(scale, items, sizes, run + 1)
  unfold are_runs(scale, items[..end], sizes[..run + 1])
  slice_lemmas.run_of_part(scale, items, 0, end, offset(sizes, run), end)
}

pub proof fn two_runs<T: Exact>(scale: Weights<T>, items: [T], sizes: [Int]) {
  require are_runs(scale, items, sizes), sizes.size == 2
  claim merge_at(scale, items, sizes[0]).has_runs()

  runs_fill(scale, items, sizes)
  run_at(scale, items, sizes, 0)
  run_at(scale, items, sizes, 1)
}

// Empty runs can be left out.
pub proof fn runs_filtered<T: Exact>(scale: Weights<T>, items: [T], sizes: [Int]) {
  spec filtered = sizes.filter(size => size > 0)

  require are_runs(scale, items, sizes)
  decreases sizes.size

  claim are_runs(scale, items, filtered)

  unfold are_runs(scale, items, sizes)
  if sizes.last() is some(last) {
    earlier = sizes[..sizes.size - 1].filter(size => size > 0)
    runs_filtered(scale, items[..items.size - last], sizes[..sizes.size - 1])
    prove filtered == if last > 0 { earlier + [last] } else { earlier }
    if last > 0 {
      prove filtered[..earlier.size] == earlier
      unfold are_runs(scale, items, filtered)
    }
  }
}

pub proof fn sizes_filtered(sizes: [Int]) {
  require every size in sizes { size >= 0 }
  claim are_sizes(sizes.filter(size => size > 0), sizes.sum())
}

pub proof fn sides_permuted<T: Exact>(items: [T], earlier: [T], middle: Int) {
  require 0 <= middle <= items.size, items.size == earlier.size
  require is_permutation(items[..middle], earlier[..middle]),
    is_permutation(items[middle..], earlier[middle..])
  claim is_permutation(items, earlier)

  prove identical(items, items[..middle] + items[middle..])
  prove identical(earlier, earlier[..middle] + earlier[middle..])
}

// Sorting the two sides of a list leaves two runs. If one side may lead the other, that's all.
pub proof fn sides_sorted<T: Exact>(scale: Weights<T>, items: [T], earlier: [T], middle: Int) {
  spec (low, high) = (earlier[..middle], earlier[middle..])
  spec passes = scale.inversions(low) + scale.inversions(high)

  require 0 <= middle <= items.size,
    items.size == earlier.size,
    scale.has_all(low),
    scale.has_all(high)
  require identical(items[..middle], scale.sorted(low)),
    identical(items[middle..], scale.sorted(high))

  claim merge_at(scale, items, middle).has_runs() and scale.advances(items, earlier, passes)
  claim if scale.may_lead(low, high) { scale.sorts(items, earlier, passes) }

  prove identical(items, scale.sorted(low) + scale.sorted(high)) and identical(earlier, low + high)
  scale_lemmas.sorting_advances(scale, low)
  scale_lemmas.sorting_advances(scale, high)
  scale_lemmas.both_advance(scale, scale.sorted(low), scale.sorted(high), low, high)
  scale_lemmas.sorted_is_run(scale, low)
  scale_lemmas.sorted_is_run(scale, high)
  slice_lemmas.run_of_part(scale, items, 0, middle, 0, middle)
  slice_lemmas.run_of_part(scale, items, middle, items.size, 0, items.size - middle)
  if scale.may_lead(low, high) { scale_lemmas.sorted_apart(scale, low, high) }
}
