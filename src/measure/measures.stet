// Measures of disorder that are taken along with a sort. The inversions are in its Tally.

import ../sort/indirect_lemmas { indexes }
import ../sort/positions { Position, Ranking, is_before_at }
import ../sort/powersort
import ../sort/runs { Run, first_run }
import ../sort/tally { Tally }
import ../spec/disorder { inverted_pairs, is_farthest, is_farthest_in }
import ../spec/run_counts { are_counts, falls_in, starts_run }
import ../spec/scale { scale_for }

// Sorts the items' positions, which fills the counter and the tally too, and returns the most
// places that one of them moved.
pub fn farthest_move<P: Position, T, E>(
  items: [T],
  take ranking: Ranking<P>,
  first: Run,
  edit counter: RunCounter,
  edit tally: Tally,
  before: fn(T, T) -> Bool fails E,
) -> Int fails E {
  spec falls = falls_in(items, before)
  spec unsorted = (old ranking).unsorted
  spec scale = scale_for(unsorted, (a, b) => is_before_at(items, a, b, before))
  spec is_proper = (old ranking).is_new(items.size)
    and 0 < first.size < items.size
    and (old counter).end == first.size
  spec is_ready = is_proper and is_strict_weak_order(items, before) and first.starts(items, before)

  claim if succeeds and is_proper and (old counter).is_right(falls) {
    counter.is_right(falls) and counter.end == items.size
  }

  claim if succeeds and is_ready {
    is_farthest(result, items, before)
      and tally.inversions - old tally.inversions == inverted_pairs(items, items.size, before)
  }

  proof if is_proper { indirect_lemmas.positions_fit(unsorted, items, before) }
  proof if is_ready {
    powersort.sorter_starts(ranking.sorter, scale, ranking.order)
  }

  var run = first
  while ranking.sorter.end < items.size {
    invariant if is_proper {
      ranking.is_valid(items.size) and identical(ranking.unsorted, unsorted)
    }

    invariant if is_proper {
      min(items.size - ranking.sorter.end, 1) <= run.size <= items.size - ranking.sorter.end
    }

    invariant if is_proper { counter.end == ranking.sorter.end + run.size }
    invariant if is_proper and (old counter).is_right(falls) { counter.is_right(falls) }
    invariant if is_ready {
      ranking.has_sorted(scale, tally.inversions - old tally.inversions)
        and run.starts(items[ranking.sorter.end..], before)
    }

    decreases items.size - ranking.sorter.end

    ranking.add(items, run, edit tally, before)
    run = counter.run_at(items, ranking.sorter.end, before)
  }

  farthest = farthest_in(ranking.order)
  proof if is_proper { positions.ranking_is_order(ranking, items.size) }
  proof if is_ready {
    positions.ranking_is_done(ranking, scale, items, before)
    disorder.inversions_are_pairs(scale, unsorted, items, items.size, before)
    disorder.farthest_travels(farthest, indexes(ranking.order), items, before)
  }

  farthest
}

// `order` has every position once, starting with that of the item which belongs first.
fn farthest_in<P: Position>(order: [P]) -> Int {
  claim is_farthest_in(result, indexes(order))

  var farthest = 0
  for to, from in order {
    invariant every at in 0..to { (at - indexes(order)[at]).abs() <= farthest }
    invariant farthest == 0 or any at in 0..to { (at - indexes(order)[at]).abs() == farthest }

    farthest = max(farthest, (to - from.index()).abs())
  }

  farthest
}

// Counts a list's runs as it finds them for a sort, so that the two share one scan.
pub data RunCounter {
  total: Int = 0,
  falling: Int = 0,
  end: Size = 0,  // The runs that were counted end here.
}

pub spec fn RunCounter.is_right(self, falls: [Bool]) -> Bool {
  are_counts(falls, @end, @total, @falling) and (@end == falls.size or starts_run(falls, @end))
}

// Returns the rest of the run that has the item at `start`, and counts the runs up to its end. The
// calls must go from left to right, and the counts are complete after one at the end of the list.
pub fn RunCounter.run_at<T, E>(
  edit self,
  items: [T],
  start: Size,
  before: fn(T, T) -> Bool fails E,
) -> Run fails E {
  spec falls = falls_in(items, before)
  spec was_right = (old self).is_right(falls)

  require @end <= start <= items.size
  claim if succeeds {
    min(items.size - start, 1) <= result.size <= items.size - start
  }

  claim if succeeds { @end == start + result.size }
  claim if succeeds { result.starts(items[start..], before) }
  claim if succeeds and was_right { @is_right(falls) }

  proof run_counts.falls_are(items, before)

  // The sort passes over short runs, whose ends a branch can't predict. `direction` is that of the
  // run which has the item at `at`: 1 if it rises, 2 if it falls, and 0 if it starts there.
  var direction = 0, total = 0, falling = 0
  for at in @end + 1..min(start + 1, items.size) {
    invariant 0 <= direction <= 2 and 0 <= falling <= total < at
    invariant if at == @end + 1 { direction == 0 and total == 0 }
    invariant if was_right and at <= items.size {
      direction == (if starts_run(falls, at - 1) { 0 } else { 1 + Int(falls[at - 1]) })
        and are_counts(falls, at - 1, @total + total, @falling + falling)
    }

    proof if was_right {
      run_counts.item_counted(falls, at - 1, @total + total, @falling + falling)
    }

    step = Int(before(items[at], items[at - 1]))
    is_new = Int(direction == 0)
    total += is_new
    falling += is_new & step
    direction = if direction == 2 - step { 0 } else { 1 + step }
  }

  @total += total
  @falling += falling
  run = if start == items.size {
    proof if was_right and @end < start {
      run_counts.item_counted(falls, start - 1, @total, @falling)
    }

    if @end < start and direction == 0 { @total += 1 }
    Run { size: 0, is_falling: false }
  } else if direction == 0 {
    var comparisons = 0
    found = first_run(items[start..], edit comparisons, before)
    proof if was_right {
      prove every at in start + 1..start + found.size { falls[at] == found.is_falling } by {
        prove before(items[start..][at - start], items[start..][at - start - 1]) == found.is_falling
      }

      run_counts.run_counted(falls, start, start + found.size, found.is_falling, @total, @falling)
    }

    @total += 1
    @falling += Int(found.is_falling)
    found
  } else {
    var end = start + 1
    while end < items.size and before(items[end], items[end - 1]) == (direction == 2) {
      invariant start < end <= items.size
      invariant every at in start + 1..end { before(items[at], items[at - 1]) == (direction == 2) }

      end += 1
    }

    proof if was_right { run_counts.rest_counted(falls, start, end, @total, @falling) }
    Run { size: end - start, is_falling: direction == 2 }
  }

  @end = start + run.size
  run
}
