// Lemmas about what changing a slice of a list, or inserting one item, does to the whole list.

import ../spec/scale { Weights }
import ../spec/scale_lemmas {
  advancing_permutes, part_advances, passing_advances, run_is_sorted, sorted_is_run,
  sorting_advances, still_has_all,
}

pub spec fn is_same_outside<T: Exact>(items: [T], earlier: [T], from: Int, to: Int) -> Bool {
  0 <= from <= to <= items.size
    and items.size == earlier.size
    and (every at in 0..from { identical(items[at], earlier[at]) })
    and every at in to..items.size { identical(items[at], earlier[at]) }
}

// Rearranging a part of a list rearranges the list.
pub proof fn part_rearranged<T: Exact>(items: [T], earlier: [T], from: Int, to: Int) {
  require is_same_outside(items, earlier, from, to)
  require is_permutation(items[from..to], earlier[from..to])
  claim is_permutation(items, earlier)

  prove identical(items, earlier[..from] + items[from..to] + earlier[to..])
}

// Taking more from each of two lists keeps a merged list a permutation of what has been taken.
pub proof fn merged_more<T: Exact>(merged: [T], a: [T], b: [T], more_a: [T], more_b: [T]) {
  require is_permutation(merged, a + b)
  claim is_permutation(merged + more_b + more_a, (a + more_a) + (b + more_b))
  claim is_permutation(more_b + more_a + merged, (more_a + a) + (more_b + b))
}

pub proof fn part_advanced<T: Exact>(
  scale: Weights<T>,
  items: [T],
  earlier: [T],
  from: Int,
  to: Int,
) {
  spec (now, was) = (items[from..to], earlier[from..to])

  require is_same_outside(items, earlier, from, to)
  require identical(scale.sorted(now), scale.sorted(was))

  claim scale.advances(items, earlier, scale.inversions(was) - scale.inversions(now))
  claim if scale.has_all(earlier) { scale.has_all(items) }

  prove identical(items, earlier[..from] + now + earlier[to..])
  prove identical(earlier, earlier[..from] + was + earlier[to..])
  part_advances(scale, earlier[..from], now, was, earlier[to..])
  advancing_permutes(scale, items, earlier)
  still_has_all(scale, items, earlier)
}

pub proof fn part_sorted<T: Exact>(
  scale: Weights<T>,
  items: [T],
  earlier: [T],
  from: Int,
  to: Int,
) {
  require is_same_outside(items, earlier, from, to), scale.has_all(earlier)
  require identical(items[from..to], scale.sorted(earlier[from..to]))
  claim scale.advances(items, earlier, scale.inversions(earlier[from..to]))
  claim scale.has_all(items) and scale.is_run(items, from, to)

  sorting_advances(scale, earlier[from..to])
  sorted_is_run(scale, earlier[from..to])
  part_advanced(scale, items, earlier, from, to)
  run_of_part(scale, items, from, to, 0, to - from)
}

// A run in a part of a list is a run in the list.
pub proof fn run_of_part<T: Exact>(
  scale: Weights<T>,
  items: [T],
  from: Int,
  to: Int,
  start: Int,
  end: Int,
) {
  require 0 <= from <= to <= items.size, 0 <= start <= end <= to - from
  claim scale.is_run(items[from..to], start, end) == scale.is_run(items, from + start, from + end)
}

// A list that has advanced until it's one run is sorted.
pub proof fn arrived<T: Exact>(scale: Weights<T>, items: [T], original: [T]) {
  require identical(scale.sorted(items), scale.sorted(original)), scale.is_run(items, 0, items.size)
  claim identical(items, scale.sorted(original)) and scale.inversions(items) == 0

  run_is_sorted(scale, items)
}

pub proof fn rising_is_run<T: Exact>(scale: Weights<T>, items: [T], size: Int) {
  require 0 <= size <= items.size, scale.has_all(items)
  require every at in 1..size { scale.of(items[at - 1]) <= scale.of(items[at]) }
  decreases size
  claim scale.is_run(items, 0, size)

  if size > 0 { rising_is_run(scale, items, size - 1) }
}

// Reversing a falling run sorts it, and has each item pass all the others.
pub proof fn falling_reversed<T: Exact>(scale: Weights<T>, items: [T]) {
  require every at in 1..items.size { scale.of(items[at]) < scale.of(items[at - 1]) }
  decreases items.size
  claim identical(scale.sorted(items), items.reversed())
  claim 2 * scale.inversions(items) == items.size * (items.size - 1)
  claim every at in 0..items.size - 1 { scale.of(items[items.size - 1]) < scale.of(items[at]) }

  unfold scale.sorted(items)
  unfold scale.inversions(items)
  if not items.is_empty() {
    (earlier, item) = (items[..items.size - 1], items[items.size - 1])
    falling_reversed(scale, earlier)
    prove scale.count_heavier(earlier, item) == earlier.size
  }
}

// The item at `from` has moved back to `to`, and those between have moved up to make room.
pub spec fn is_insertion<T: Exact>(items: [T], earlier: [T], from: Int, to: Int) -> Bool {
  to <= from
    and is_same_outside(items, earlier, to, from + 1)
    and identical(items[to], earlier[from])
    and every at in to + 1..from + 1 { identical(items[at], earlier[at - 1]) }
}

pub proof fn insertion_permutes<T: Exact>(items: [T], earlier: [T], from: Int, to: Int) {
  require is_insertion(items, earlier, from, to)
  claim identical(
    items,
    earlier[..to] + ([earlier[from]] + earlier[to..from]) + earlier[from + 1..],
  )
  claim identical(
    earlier,
    earlier[..to] + (earlier[to..from] + [earlier[from]]) + earlier[from + 1..],
  )
  claim is_permutation(items, earlier)
}

// The item has passed just the heavier ones of the run ahead of it.
pub proof fn insertion_advances<T: Exact>(
  scale: Weights<T>,
  items: [T],
  earlier: [T],
  from: Int,
  to: Int,
) {
  require is_insertion(items, earlier, from, to)
  require scale.has_all(earlier), scale.is_run(earlier, 0, from)
  require to == 0 or scale.of(earlier[to - 1]) <= scale.of(earlier[from])
  require to == from or scale.of(earlier[from]) < scale.of(earlier[to])
  claim scale.advances(items, earlier, from - to)
  claim scale.has_all(items) and scale.is_run(items, 0, from + 1)

  insertion_permutes(items, earlier, from, to)
  passing_advances(scale, earlier[..to], earlier[to..from], [earlier[from]], earlier[from + 1..])
}
