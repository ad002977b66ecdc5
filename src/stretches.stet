// Lengthens a short run into a sorted stretch, which is quicker than many tiny merges.
//
// Insertion is best where items are near their places, and sorting a block is best where they're
// shuffled. Lists seldom change their nature suddenly, so each stretch chooses for the next.

import ./blocks { sort_block }
import ./merge { Merger }
import ./order { is_chain }
import ./runs { Run, shortest_run, sort_front }
import ./search { bisect }
import ./tally { Tally }

// Insertion ends with an item that goes back further than this.
const reach = 12

// It also ends when this many items in a row have gone back, since they may all be passing a stray.
const longest_streak = 20

const largest_block = 512

// The next short run is sorted in a block of this size, or by insertion if it's below shortest_run.
pub data Pace { block: Size = shortest_run / 2 }

// Puts a stretch at the front in order, given the list's first run, and returns the stretch's size.
pub fn sort_stretch<T: Plain, E>(
  edit items: [T],
  run: Run,
  edit pace: Pace,
  edit merger: Merger<T>,
  edit tally: Tally,
  before: fn(T, T) -> Bool fails E,
) -> Size fails E {
  require 0 < run.size <= items.size
  claim if succeeds { 0 < result <= items.size }

  if run.size >= shortest_run or items.size <= shortest_run {
    return sort_front(edit items, run, edit tally, before)
  }

  while pace.block > items.size { pace.block /= 2 }
  earlier = tally.inversions
  size = if pace.block >= shortest_run {
    sort_block(edit items[..pace.block], edit merger, edit tally, before)
    pace.block
  } else {
    _ = sort_front(edit items[..run.size], run, edit tally, before)
    insert_nearby(edit items, run.size, edit tally, before)
  }

  // A shuffled stretch has about size² / 4 inversions. One that mostly falls has twice that, and
  // is best kept short, since merging it with its neighbors takes few comparisons.
  (found, square) = (tally.inversions - earlier, i128(size) * i128(size))
  if 5 * found > 2 * square {
    pace.block = shortest_run
  } else if 6 * found > square {
    pace.block = min(2 * pace.block, largest_block)
  } else if 10 * found < square {
    pace.block = max(pace.block / 2, shortest_run / 2)
  }

  size
}

// Inserts items from `first` on among those ahead of them, which are in order, for as long as
// that's cheap and needed. Returns how many are then in order.
fn insert_nearby<T: Plain, E>(
  edit items: [T],
  first: Size,
  edit tally: Tally,
  before: fn(T, T) -> Bool fails E,
) -> Size fails E {
  require 0 < first <= items.size
  claim if succeeds { first <= result <= items.size }

  var from = first, last_stayed = first, last_moved = first, moves = 0, stops = 0
  while from < items.size and from - last_stayed < longest_streak {
    item = items[from]
    if not before(item, items[from - 1]) {
      from += 1
      (last_stayed, stops) = (from, stops + 1)
      if from - last_moved == shortest_run { break }
      continue
    }

    limit = max(from - reach, 0)
    var to = from
    loop {
      items[to] = items[to - 1]
      to -= 1
      if to == limit or not before(item, items[to - 1]) { break }
    }

    items[to] = item
    moves += from - to
    from += 1
    last_moved = from
    if to > limit {
      stops += 1
    } else if to > 0 {
      place = bisect(0, to, edit tally.comparisons, at => not before(item, items[at]))
      items.copy_items(place, place + 1, to - place)
      items[place] = item
      tally.add_passes(1, to - place)
      break
    }
  }

  tally.comparisons += moves + stops
  tally.add_passes(1, moves)
  from
}
