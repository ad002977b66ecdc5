// Merges two neighboring runs, and leaps ahead when one of them keeps winning.
//
// Only the positions decide when a loop ends, so a comparison that contradicts itself can't lose an
// item. One that fails can, since some items are then only in the scratch list.

import ./search { leap_down, leap_up }

// A leap that passes fewer items than this saves no comparisons.
const useful_leap = 4

// How many times in a row one run has to win before a leap is tried.
pub type Patience = Int where 1 <= it <= 32

// What one merge passes on to the next.
pub data Merger<T: Plain> { scratch: List<T> = [], patience: Patience = 7 }

// Merges the runs items[..middle] and items[middle..]. The left one wins ties.
pub fn Merger.merge<T: Plain, E>(
  edit self,
  edit items: [T],
  middle: Int,
  edit comparisons: Int,
  before: fn(T, T) -> Bool fails E,
) fails E {
  // Only the part where the runs overlap has to move. In a nearly sorted list, that's close to the
  // middle, so the searches start there.
  start = leap_down(0, middle, edit comparisons, at => not before(items[middle], items[at]))
  if start == middle { return }
  end = leap_up(
    middle + 1,
    items.size,
    edit comparisons,
    at => before(items[at], items[middle - 1]),
  )

  // The shorter side is set aside, which leaves a gap to merge into.
  @scratch.clear()
  if middle - start <= end - middle {
    @scratch.extend(items[start..middle])
    merge_up(edit items[start..end], @scratch, edit @patience, edit comparisons, before)
  } else {
    @scratch.extend(items[middle..end])
    merge_down(edit items[start..end], @scratch, edit @patience, edit comparisons, before)
  }
}

// Fills the items from the front. They start as a gap of the left run's size, and then the right
// run.
fn merge_up<T: Plain, E>(
  edit items: [T],
  left_run: [T],
  edit patience: Patience,
  edit comparisons: Int,
  before: fn(T, T) -> Bool fails E,
) fails E {
  // The next item of each run, the next place to fill, and the wins in a row by one run.
  var left = 0, right = left_run.size, out = 0, streak = 0, right_won = false
  while left < left_run.size and right < items.size {
    if streak < patience {
      // This step has no branches, since the winner may be impossible to predict.
      comparisons += 1
      right_wins = before(items[right], left_run[left])
      items[out] = if right_wins { items[right] } else { left_run[left] }
      (left, right, out) = (left + 1 - Int(right_wins), right + Int(right_wins), out + 1)
      streak = streak * Int(right_wins == right_won) + 1
      right_won = right_wins
      continue
    }

    // A leap stops at an item that loses, so the other run's item follows with no comparison.
    if right_won {
      stop = leap_up(right, items.size, edit comparisons, at => before(items[at], left_run[left]))
      size = stop - right
      items.copy_items(right, out, size)
      items[out + size] = left_run[left]
      (left, right, out) = (left + 1, stop, out + size + 1)
      patience = after_leap(patience, size)
    } else {
      stop = leap_up(left, left_run.size, edit comparisons, at => {
        not before(items[right], left_run[at])
      })

      size = stop - left
      items[out..out + size].copy_from(left_run[left..stop])
      items[out + size] = items[right]
      (left, right, out) = (stop, right + 1, out + size + 1)
      patience = after_leap(patience, size)
    }

    streak = 0
  }

  items[out..right].copy_from(left_run[left..])
}

// The mirror image of merge_up. The items start as the left run, and then a gap of the right run's
// size.
fn merge_down<T: Plain, E>(
  edit items: [T],
  right_run: [T],
  edit patience: Patience,
  edit comparisons: Int,
  before: fn(T, T) -> Bool fails E,
) fails E {
  // How much of each run remains, where the filled part starts, and the wins in a row by one run.
  var left = items.size - right_run.size, right = right_run.size, out = items.size
  var streak = 0, left_won = false
  while left > 0 and right > 0 {
    if streak < patience {
      comparisons += 1
      left_wins = before(right_run[right - 1], items[left - 1])
      items[out - 1] = if left_wins { items[left - 1] } else { right_run[right - 1] }
      (left, right, out) = (left - Int(left_wins), right - 1 + Int(left_wins), out - 1)
      streak = streak * Int(left_wins == left_won) + 1
      left_won = left_wins
      continue
    }

    if left_won {
      stop = leap_down(0, left, edit comparisons, at => not before(right_run[right - 1], items[at]))
      size = left - stop
      items.copy_items(stop, out - size, size)
      items[out - size - 1] = right_run[right - 1]
      (left, right, out) = (stop, right - 1, out - size - 1)
      patience = after_leap(patience, size)
    } else {
      stop = leap_down(0, right, edit comparisons, at => before(right_run[at], items[left - 1]))
      size = right - stop
      items[out - size..out].copy_from(right_run[stop..right])
      items[out - size - 1] = items[left - 1]
      (left, right, out) = (left - 1, stop, out - size - 1)
      patience = after_leap(patience, size)
    }

    streak = 0
  }

  items[left..out].copy_from(right_run[..right])
}

// Leaps come sooner while they pay, and later while they don't.
fn after_leap(patience: Patience, size: Int) -> Patience {
  if size >= useful_leap { max(patience / 2, 1) } else { min(patience + 1, 32) }
}
