// Merges two neighboring runs.
//
// Only the positions decide when a loop ends, so a comparison that contradicts itself can't lose an
// item. One that fails can, since some items are then only in the scratch list.

// What one merge passes on to the next.
pub data Merger<T: Plain> { scratch: List<T> = [] }

// Merges the runs items[..middle] and items[middle..]. The left one wins ties.
pub fn Merger.merge<T: Plain, E>(
  edit self,
  edit items: [T],
  middle: Int,
  edit comparisons: Int,
  before: fn(T, T) -> Bool fails E,
) fails E {
  @scratch.clear()
  @scratch.extend(items[..middle])

  var left = 0, right = middle, out = 0
  while left < middle and right < items.size {
    comparisons += 1
    right_wins = before(items[right], @scratch[left])
    items[out] = if right_wins { items[right] } else { @scratch[left] }
    right += Int(right_wins)
    left += 1 - Int(right_wins)
    out += 1
  }

  items[out..right].copy_from(@scratch[left..])
}
