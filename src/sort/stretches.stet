// Lengthens a short run into a sorted stretch, which is quicker than many tiny merges.
//
// Insertion is best where items are near their places, and sorting a block is best where they're
// shuffled. Lists seldom change their nature suddenly, so each stretch chooses for the next.

import ../spec/scale { All, scale_for, weigh_against }
import ./blocks { sort_block }
import ./merge { Merger }
import ./runs { Run, shortest_run, sort_front }
import ./search { bisect }
import ./slice_lemmas { is_same_outside }
import ./tally { Tally, counted, no_calls }

// Insertion ends with an item that goes back further than this.
const reach = 12

// It also ends when this many items in a row have gone back, since they may all be passing a stray.
const longest_streak = 20

// Blocks stop doubling at this size. It's a choice of speed, and can be tuned without touching the
// proofs as long as it's within their limit, which is `widest` in blocks.stet.
const largest_block = 512

// The next short run is sorted in a block of this size, or by insertion if it's below shortest_run.
pub data Pace { block: Size = shortest_run / 2 }

// Puts a stretch at the front in order, given the list's first run, and returns the stretch's size.
pub fn sort_stretch<T: Plain, E>(
  edit items: [T],
  run: Run,
  edit pace: Pace,
  edit merger: Merger<T>,
  edit tally: Tally,
  all: All<T>,
  before: fn(T, T) -> Bool fails E,
) -> Size fails E {
  spec scale = scale_for(all, before)
  spec is_ready = scale.fit(before) and scale.has_all(old items) and run.starts(old items, before)

  require 0 < run.size <= items.size
  claim if succeeds { 0 < result <= items.size }
  claim if succeeds { is_permutation(items, old items) }
  claim if succeeds { is_same_outside(items, old items, 0, result) }
  claim if succeeds and is_ready {
    scale.advances(items, old items, tally.inversions - old tally.inversions)
      and scale.has_all(items)
      and scale.is_run(items, 0, result)
  }

  if run.size >= shortest_run or items.size <= shortest_run {
    return sort_front(edit items, run, edit tally, all, before)
  }

  while pace.block > items.size { pace.block /= 2 }
  earlier = tally.inversions
  size = if pace.block >= shortest_run {
    sort_block(edit items[..pace.block], edit merger, edit tally, all, before)
    proof slice_lemmas.part_rearranged(items, old items, 0, pace.block)
    proof if is_ready {
      slice_lemmas.part_sorted(scale, items, old items, 0, pace.block)
    }

    pace.block
  } else {
    _ = sort_front(edit items[..run.size], run, edit tally, all, before)
    proof slice_lemmas.part_rearranged(items, old items, 0, run.size)
    proof if is_ready {
      slice_lemmas.part_advanced(scale, items, old items, 0, run.size)
    }

    insert_nearby(edit items, run.size, edit tally, all, before)
  }

  // A shuffled stretch has about size² / 4 inversions. One that mostly falls has twice that, and
  // is best kept short, since merging it with its neighbors takes few comparisons.
  (found, square) = (tally.inversions - earlier, i128(size) * i128(size))
  if 5 * found > 2 * square {
    pace.block = shortest_run
  } else if 6 * found > square {
    pace.block = min(2 * pace.block, largest_block)
  } else if 10 * found < square {
    pace.block = max(pace.block / 2, shortest_run / 2)
  }

  size
}

// Inserts items from `first` on among those ahead of them, which are in order, for as long as
// that's cheap and needed. Returns how many are then in order.
fn insert_nearby<T: Plain, E>(
  edit items: [T],
  first: Size,
  edit tally: Tally,
  all: All<T>,
  before: fn(T, T) -> Bool fails E,
) -> Size fails E {
  spec scale = scale_for(all, before)
  spec is_ready =
    scale.fit(before) and scale.has_all(old items) and scale.is_run(old items, 0, first)

  require 0 < first <= items.size
  claim if succeeds { first <= result <= items.size }
  claim if succeeds { is_permutation(items, old items) }
  claim if succeeds { is_same_outside(items, old items, 0, result) }
  claim if succeeds and is_ready {
    scale.advances(items, old items, tally.inversions - old tally.inversions)
      and scale.has_all(items)
      and scale.is_run(items, 0, result)
  }

  var from = first, last_stayed = first, last_moved = first, passes = 0, stops = 0
  var calls = no_calls()
  while from < items.size and from - last_stayed < longest_streak {
    invariant calls.count == passes + stops
    invariant first <= from <= items.size and tally.inversions == old tally.inversions
    invariant is_permutation(items, old items) and is_same_outside(items, old items, 0, from)
    invariant if is_ready {
      scale.advances(items, old items, passes)
        and scale.has_all(items)
        and scale.is_run(items, 0, from)
    }

    spec earlier = items
    item = items[from]
    proof if is_ready { weigh_against(scale, item, items, before) }
    if not counted(before(item, items[from - 1]), edit calls) {
      proof if is_ready {
        slice_lemmas.insertion_advances(scale, items, items, from, from)
      }

      from += 1
      (last_stayed, stops) = (from, stops + 1)
      if from - last_moved == shortest_run { break }
      continue
    }

    limit = max(from - reach, 0)
    var to = from
    loop {
      // The item's place is a gap at `to`, and it's lighter than the one below the gap.
      invariant calls.count == passes + stops + from - to + 1
      invariant limit < to <= from and is_same_outside(items, earlier, to, from + 1)
      invariant every at in to + 1..from + 1 { identical(items[at], earlier[at - 1]) }
      invariant if is_ready { scale.of(item) < scale.of(earlier[to - 1]) }

      items[to] = items[to - 1]
      to -= 1
      prove if to > limit { identical(items[to - 1], earlier[to - 1]) }
      if to == limit or not counted(before(item, items[to - 1]), edit calls) { break }
    }

    items[to] = item
    passes += from - to
    from += 1
    last_moved = from
    if to > limit {
      stops += 1
    } else if to > 0 {
      place = bisect(0, to, edit tally.comparisons, at => not before(item, items[at]))
      prove if place > 0 { identical(items[place - 1], earlier[place - 1]) }
      prove if place < to { identical(items[place], earlier[place]) }
      items.copy_items(place, place + 1, to - place)
      items[place] = item
      tally.add_passes(1, to - place)

      proof slice_lemmas.insertion_permutes(items, earlier, from - 1, place)
      proof if is_ready {
        slice_lemmas.insertion_advances(scale, items, earlier, from - 1, place)
      }

      break
    }

    proof slice_lemmas.insertion_permutes(items, earlier, from - 1, to)
    proof if is_ready {
      slice_lemmas.insertion_advances(scale, items, earlier, from - 1, to)
    }
  }

  // The sum is the number of calls, apart from those that the search has counted itself.
  prove passes + stops == calls.count
  tally.comparisons += passes + stops
  tally.add_passes(1, passes)
  from
}
