// Merges two neighboring runs, and leaps ahead when one of them keeps winning.
//
// Only the positions decide when a loop ends, so a comparison that contradicts itself can't lose an
// item. One that fails can, since some items are then only in the scratch list.

import ./search { Patience, leap_down, leap_up, scan_down, scan_up }

// What one merge passes on to the next.
pub data Merger<T: Plain> { scratch: List<T> = [], patience: Patience = 7 }

// Merges the runs items[..middle] and items[middle..]. The left one wins ties.
pub fn Merger.merge<T: Plain, E>(
  edit self,
  edit items: [T],
  middle: Int,
  edit comparisons: Int,
  before: fn(T, T) -> Bool fails E,
) fails E {
  // Only the part where the runs overlap has to move. In a nearly sorted list, that's close to the
  // middle, so the searches start there.
  start = leap_down(0, middle, edit comparisons, at => not before(items[middle], items[at]))
  if start == middle { return }
  end = leap_up(
    middle + 1,
    items.size,
    edit comparisons,
    at => before(items[at], items[middle - 1]),
  )

  // The shorter side is set aside, which leaves a gap to merge into.
  @scratch.clear()
  if middle - start <= end - middle {
    @scratch.extend(items[start..middle])
    merge_up(edit items[start..end], @scratch, edit @patience, edit comparisons, before)
  } else {
    @scratch.extend(items[middle..end])
    merge_down(edit items[start..end], @scratch, edit @patience, edit comparisons, before)
  }
}

// Fills the items from the front. They start as a gap of the left run's size, and then the right
// run, whose first item is known to come first.
//
// The runs take turns. A turn ends at an item that loses, so the other run's next item begins its
// turn with no comparison.
fn merge_up<T: Plain, E>(
  edit items: [T],
  left_run: [T],
  edit patience: Patience,
  edit comparisons: Int,
  before: fn(T, T) -> Bool fails E,
) fails E {
  // The next item of each run, and the next place to fill.
  var left = 0, right = left_run.size, out = 0
  while left < left_run.size {
    right_end = scan_up(right + 1, items.size, edit patience, edit comparisons, at => {
      before(items[at], left_run[left])
    })

    items.copy_items(right, out, right_end - right)
    (right, out) = (right_end, out + right_end - right)

    left_end = if right == items.size {
      left_run.size
    } else {
      scan_up(left + 1, left_run.size, edit patience, edit comparisons, at => {
        not before(items[right], left_run[at])
      })
    }

    items[out..out + left_end - left].copy_from(left_run[left..left_end])
    (left, out) = (left_end, out + left_end - left)
  }
}

// The mirror image of merge_up. The items start as the left run, whose last item is known to come
// last, and then a gap of the right run's size.
fn merge_down<T: Plain, E>(
  edit items: [T],
  right_run: [T],
  edit patience: Patience,
  edit comparisons: Int,
  before: fn(T, T) -> Bool fails E,
) fails E {
  // How much of each run remains, and where the filled part starts.
  var left = items.size - right_run.size, right = right_run.size, out = items.size
  while right > 0 {
    left_start = scan_down(0, left - 1, edit patience, edit comparisons, at => {
      not before(right_run[right - 1], items[at])
    })

    items.copy_items(left_start, left_start + right, left - left_start)
    (left, out) = (left_start, left_start + right)

    right_start = if left == 0 {
      0
    } else {
      scan_down(0, right - 1, edit patience, edit comparisons, at => {
        before(right_run[at], items[left - 1])
      })
    }

    items[left + right_start..out].copy_from(right_run[right_start..right])
    (right, out) = (right_start, left + right_start)
  }
}
