// Finds the stretches of a list that are already in order, or in the opposite order.

import ../spec/scale { All, scale_for, weigh, weigh_against }
import ./search { bisect, leap_down }
import ./slice_lemmas { is_same_outside }
import ./tally { Tally, counted, no_calls }

// A shorter run is lengthened by insertion, which is quicker than many tiny merges.
pub const shortest_run = 32

// An item that's inserted at most this far back suggests that the next one will be too.
const nearby = 2

pub data Run { size: Size, is_falling: Bool }

// The run is at the front of the list, and goes the way that it says.
pub spec fn Run.starts<T: Exact>(self, items: [T], before: fn(T, T) -> Bool) -> Bool {
  @size <= items.size and every at in 1..@size { before(items[at], items[at - 1]) == @is_falling }
}

// Returns the longest stretch at the front that never falls, or else that strictly falls. A falling
// run can't include a tie, because reversing it would swap the tied items.
pub fn first_run<T, E>(items: [T], edit comparisons: Int, before: fn(T, T) -> Bool fails E) -> Run
    fails E {
  claim if succeeds { min(items.size, 2) <= result.size <= items.size }
  claim if succeeds { result.starts(items, before) }
  claim if succeeds and result.size < items.size {
    before(items[result.size], items[result.size - 1]) != result.is_falling
  }

  claim if succeeds and result.is_falling { result.size >= 2 }
  claim if succeeds {
    comparisons == old comparisons + min(result.size, max(items.size - 1, 0))
  }

  if items.size < 2 { return Run { size: items.size, is_falling: false } }

  var size = 2, calls = no_calls()
  is_falling = counted(before(items[1], items[0]), edit calls)
  while size < items.size
      and counted(before(items[size], items[size - 1]), edit calls) == is_falling {
    invariant calls.count == size - 1

    size += 1
  }

  // Each pair inside the run was compared, and so was the pair that ended it, if one did.
  comparisons += min(size, items.size - 1)
  prove comparisons == old comparisons + calls.count  // The sum is the number of calls.
  Run { size, is_falling }
}

// Returns the first run, without comparing the items of a `known` start of it again.
pub fn first_run_from<T, E>(
  items: [T],
  known: Run,
  edit comparisons: Int,
  before: fn(T, T) -> Bool fails E,
) -> Run fails E {
  require known.size <= items.size
  claim if succeeds { min(items.size, 2) <= result.size <= items.size }
  claim if succeeds and known.starts(items, before) { result.starts(items, before) }

  if known.size < 2 { return first_run(items, edit comparisons, before) }
  for size in known.size..items.size {
    invariant every at in known.size..size { before(items[at], items[at - 1]) == known.is_falling }

    comparisons += 1
    if before(items[size], items[size - 1]) != known.is_falling { return Run { ..known, size } }
  }

  Run { ..known, size: items.size }
}

// Puts a stretch at the front in order, given the list's first run, and returns the stretch's size.
pub fn sort_front<T: Plain, E>(
  edit items: [T],
  run: Run,
  edit tally: Tally,
  all: All<T>,
  before: fn(T, T) -> Bool fails E,
) -> Size fails E {
  spec scale = scale_for(all, before)
  spec is_ready = scale.fit(before) and scale.has_all(old items) and run.starts(old items, before)

  require run.size <= items.size
  claim if succeeds { run.size <= result <= items.size }
  claim if succeeds and run.size == items.size { tally.comparisons == old tally.comparisons }
  claim if succeeds { is_permutation(items, old items) }
  claim if succeeds { is_same_outside(items, old items, 0, result) }
  claim if succeeds and is_ready {
    scale.advances(items, old items, tally.inversions - old tally.inversions)
      and scale.has_all(items)
      and scale.is_run(items, 0, result)
  }

  prove every at in 1..run.size {
    if is_ready {
      (scale.of(items[at]) < scale.of(items[at - 1])) == run.is_falling
    }
  } by {
    weigh(scale, items[at], items[at - 1], before)
  }

  if run.is_falling {
    items[..run.size].reverse()
    tally.add_reversal(run.size)
    proof if is_ready {
      slice_lemmas.falling_reversed(scale, (old items)[..run.size])
      slice_lemmas.part_sorted(scale, items, old items, 0, run.size)
    }
  } else {
    proof if is_ready { slice_lemmas.rising_is_run(scale, items, run.size) }
  }

  if run.size >= min(shortest_run, items.size) { return run.size }

  size = min(shortest_run, items.size)
  spec earlier = items
  insert_rest(edit items[..size], run.size, edit tally, all, before)
  proof slice_lemmas.part_rearranged(items, earlier, 0, size)
  proof if is_ready { slice_lemmas.part_advanced(scale, items, earlier, 0, size) }
  size
}

// Inserts each item from `first` on among those ahead of it, which are in order.
fn insert_rest<T: Plain, E>(
  edit items: [T],
  first: Size,
  edit tally: Tally,
  all: All<T>,
  before: fn(T, T) -> Bool fails E,
) fails E {
  spec scale = scale_for(all, before)
  spec is_ready =
    scale.fit(before) and scale.has_all(old items) and scale.is_run(old items, 0, first)

  require first <= items.size
  claim if succeeds { is_permutation(items, old items) }
  claim if succeeds and is_ready {
    scale.advances(items, old items, tally.inversions - old tally.inversions)
      and scale.is_run(items, 0, items.size)
  }

  var was_nearby = true
  for from in first..items.size {
    invariant is_permutation(items, old items)
    invariant if is_ready {
      scale.advances(items, old items, tally.inversions - old tally.inversions)
        and scale.has_all(items)
        and scale.is_run(items, 0, from)
    }

    spec earlier = items
    item = items[from]
    proof if is_ready { weigh_against(scale, item, items, before) }
    to = if was_nearby {
      leap_down(0, from, edit tally.comparisons, at => not before(item, items[at]))
    } else {
      bisect(0, from, edit tally.comparisons, at => not before(item, items[at]))
    }

    items.copy_items(to, to + 1, from - to)
    items[to] = item
    tally.add_passes(1, from - to)
    was_nearby = from - to <= nearby

    proof slice_lemmas.insertion_permutes(items, earlier, from, to)
    proof if is_ready {
      slice_lemmas.insertion_advances(scale, items, earlier, from, to)
    }
  }
}
