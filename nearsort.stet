// A stable merge sort for lists that are already almost in order.
//
// Each function takes a comparison, `before(a, b)`, which says whether a belongs strictly before b.
// Write it with `<` or `>`, and not with `<=` or `>=`. If it contradicts itself, the order of the
// result is unspecified, but the call still ends and keeps each item exactly once.

pub module

part src/table/tables

import ./src/measure/measures { RunCounter }
import ./src/plan/plan { Plan, kept_position }
import ./src/plan/rank_lemmas { are_positions, came_from, kept_places, rise_except }
import ./src/repair/repair as repairs
import ./src/sort/positions { Ranking }
import ./src/sort/powersort
import ./src/sort/runs
import ./src/sort/tally { Tally }
import ./src/spec/disorder { inverted_pairs, is_farthest }
import ./src/spec/run_counts { always_falls, are_counts, falls_in, never_falls, starts_run }
import ./src/spec/stable { is_sorted_except, is_stable_sort }
import ./src/table/marks { Marks, are_set }
import ./src/table/settle
import ./src/table/stairs { are_stairs_except }
import ./src/table/turn

pub data Sorted<T> { items: List<T>, comparisons: Int }

// How many runs of each kind a list has. It's split from the left, and each run is as long as it
// can be.
pub data Runs {
  rising: Int,   // These never fall, but may have ties. A single item at the end is one of them.
  falling: Int,  // These fall at every step.
}

pub fn Runs.total(self) -> Int { @rising + @falling }

pub data Disorder {
  runs: Runs,
  inversions: Int,     // The pairs of items, neighbors or not, that are out of order. A tie isn't.
  farthest_move: Int,  // The most places that sorting would move any item.
}

// A position isn't in the list or the table, which has this size.
pub data NoSuchPosition { position: Int, size: Int }

NoSuchPosition is Shown {
  fn text(self) -> Text { "there is no position {@position} in a list of size {@size}" }
}

inline fn check_position(position: Int, size: Int) fails NoSuchPosition {
  if position < 0 or position >= size { fail NoSuchPosition { position, size } }
}

// Returns the items in order, with ties as they were, and the number of calls of `before`.
pub fn sorted<T, E>(take items: List<T>, before: fn(T, T) -> Bool fails E) -> Sorted<T> fails E {
  claim terminates
  claim if succeeds { is_permutation(result.items, items) }
  claim if succeeds and is_strict_weak_order(items, before) {
    is_stable_sort(result.items, items, before)
  }

  claim if succeeds and is_one_run(items, before) { result.comparisons == max(items.size - 1, 0) }

  comparisons = sort(edit items, before)
  Sorted { items, comparisons }
}

// Sorts the items in place, with ties as they were, and returns the number of calls of `before`.
// No item is copied, and if `before` fails, none has moved.
pub fn sort<T, E>(edit items: [T], before: fn(T, T) -> Bool fails E) -> ignorable Int fails E {
  claim terminates
  claim is_permutation(items, old items)
  claim if fails { identical(items, old items) }
  claim if succeeds and is_strict_weak_order(old items, before) {
    is_stable_sort(items, old items, before)
  }

  claim if succeeds and is_one_run(old items, before) { result == max(items.size - 1, 0) }

  var tally = Tally {}
  first = runs.first_run(items, edit tally.comparisons, before)
  if first.size == items.size {
    if first.is_falling { items.reverse() }
    proof stable.one_run_sorts(items, old items, first.is_falling, before)
  } else if positions.fit_u32(items.size) {
    positions.sort(edit items, Ranking<u32>.new(items.size), first, edit tally, before)
  } else {
    positions.sort(edit items, Ranking<Int>.new(items.size), first, edit tally, before)
  }

  tally.comparisons
}

// Gives the same list and count as `sort`, but is faster for numbers and for small records that own
// no memory. It merges the items themselves, so `before` isn't allowed to fail.
pub fn sort_plain<T: Plain>(edit items: [T], before: fn(T, T) -> Bool) -> ignorable Int {
  claim terminates
  claim is_permutation(items, old items)
  claim if is_strict_weak_order(old items, before) { is_stable_sort(items, old items, before) }
  claim if is_one_run(old items, before) { result == max(items.size - 1, 0) }

  var tally = Tally {}
  first = runs.first_run(items, edit tally.comparisons, before)
  if first.size < items.size {
    powersort.sort(edit items, first, edit tally, _ => {}, before)
    proof stable.weights_sort(items, old items, before)
  } else {
    if first.is_falling { items.reverse() }
    proof stable.one_run_sorts(items, old items, first.is_falling, before)
  }

  tally.comparisons
}

// Sorts a list in which only the items at the `changed` positions may be out of order, and returns
// the number of calls of `before`. The positions may be in any order, and may repeat. The result is
// the same as `sort`'s, but k changes among n items take about k log2 n comparisons.
//
// The other items must still be in order. That isn't checked, and if they aren't, they stay out of
// order. If the call fails, no item has moved.
pub fn repair<T: Copy, E>(
  edit items: [T],
  changed: [Int],
  before: fn(T, T) -> Bool fails E,
) -> ignorable Int fails NoSuchPosition | E {
  claim terminates
  claim is_permutation(items, old items)
  claim if fails { identical(items, old items) }
  claim (fails NoSuchPosition) == changed.any(position => position < 0 or position >= items.size)
  claim if succeeds
      and is_strict_weak_order(old items, before)
      and is_sorted_except(old items, changed, before) {
    is_stable_sort(items, old items, before)
  }

  for position in changed { check_position(position, items.size) }

  var distinct = changed.sorted(), tally = Tally {}
  distinct.dedup()
  repairs.repair(edit items, distinct, edit tally, before)
  tally.comparisons
}

// Counts the runs with one comparison for each neighboring pair.
pub fn count_runs<T, E>(items: [T], before: fn(T, T) -> Bool fails E) -> Runs fails E {
  spec falls = falls_in(items, before)

  claim terminates
  claim if succeeds { are_runs_of(result, items, before) }

  proof run_counts.none_counted(falls)
  var rising = 0, falling = 0, start = 0, comparisons = 0
  while start < items.size {
    invariant 0 <= start <= items.size
    invariant are_counts(falls, start, rising + falling, falling)
    invariant start == items.size or starts_run(falls, start)

    run = runs.first_run(items[start..], edit comparisons, before)
    proof {
      run_counts.falls_are(items, before)
      prove every at in start + 1..start + run.size { falls[at] == run.is_falling } by {
        prove before(items[start..][at - start], items[start..][at - start - 1]) == run.is_falling
      }

      run_counts.run_counted(
        falls,
        start,
        start + run.size,
        run.is_falling,
        rising + falling,
        falling,
      )
    }

    if run.is_falling { falling += 1 } else { rising += 1 }
    start += run.size
  }

  Runs { rising, falling }
}

// Measures how far the items are from being sorted. It makes about the comparisons of a sort, and
// those of `count_runs` too where the runs are short.
pub fn measure<T, E>(items: [T], before: fn(T, T) -> Bool fails E) -> Disorder fails E {
  claim terminates
  claim if succeeds { are_runs_of(result.runs, items, before) }
  claim if succeeds and is_strict_weak_order(items, before) {
    result.inversions == inverted_pairs(items, items.size, before)
      and is_farthest(result.farthest_move, items, before)
  }

  var counter = RunCounter {}, tally = Tally {}
  proof run_counts.none_counted(falls_in(items, before))
  first = counter.run_at(items, 0, before)
  farthest_move = if first.size == items.size {
    proof disorder.one_run_measured(items, first.is_falling, before)
    if first.is_falling { tally.add_reversal(items.size) }
    if first.is_falling { items.size - 1 } else { 0 }
  } else if positions.fit_u32(items.size) {
    measures.farthest_move(
      items,
      Ranking<u32>.new(items.size),
      first,
      edit counter,
      edit tally,
      before,
    )
  } else {
    measures.farthest_move(
      items,
      Ranking<Int>.new(items.size),
      first,
      edit counter,
      edit tally,
      before,
    )
  }

  Disorder {
    runs: Runs { rising: counter.total - counter.falling, falling: counter.falling },
    inversions: Int(tally.inversions),
    farthest_move,
  }
}

// The items are sorted, or strictly descending.
pub spec fn is_one_run<T: Exact>(items: [T], before: fn(T, T) -> Bool) -> Bool {
  never_falls(items, before) or always_falls(items, before)
}

// These are the numbers of the list's runs, as src/spec/run_counts.stet defines them.
pub spec fn are_runs_of<T: Exact>(counts: Runs, items: [T], before: fn(T, T) -> Bool) -> Bool {
  are_counts(falls_in(items, before), items.size, counts.rising + counts.falling, counts.falling)
}
