// Merges two neighboring runs, and leaps ahead when one of them keeps winning.
//
// Only the positions decide when a loop ends, so a comparison that contradicts itself can't lose an
// item. One that fails can, since some items are then only in the scratch list.

import ./order { chain_moved, is_chain, may_lead, merged_more, part_rearranged }
import ./places { find_places }
import ./search { Patience, bisect, leap_down, leap_up, scan_down, scan_up }
import ./tally { Tally }
import ./weave { weave }

// What one merge passes on to the next.
pub data Merger<T: Plain> { scratch: List<T> = [], patience: Patience = 7 }

// Shorter runs are always merged by turns.
const shortest_woven = 32

// So are runs whose turns are this long.
const long_turn = 15

// Fewer items than this aren't worth placing by searches that go in step.
const fewest_placed = 16

// Merges the runs items[..middle] and items[middle..]. The left one wins ties.
pub fn Merger.merge<T: Plain, E>(
  edit self,
  edit items: [T],
  middle: Int,
  edit tally: Tally,
  before: fn(T, T) -> Bool fails E,
) fails E {
  require 0 <= middle < items.size
  tested claim if succeeds { is_permutation(items, old items) }
  tested claim if succeeds
      and is_strict_weak_order(old items, before)
      and is_chain(old items, 0, middle, before)
      and is_chain(old items, middle, items.size, before) {
    is_chain(items, 0, items.size, before)
  }

  (left_cut, right_cut) = cuts_for_weaving(items, middle, edit tally.comparisons, before) else {
    @merge_by_turns(edit items, middle, edit tally, before)
    return
  }

  @scratch.clear()
  @scratch.extend(items)
  for rest in weave(@scratch, middle, left_cut, right_cut, edit items, edit tally, before) {
    if rest.left == rest.left_end or rest.right == rest.right_end { continue }
    (start, end) = (rest.left + rest.right - middle, rest.left_end + rest.right_end - middle)
    @merge_by_turns(edit items[start..end], rest.left_end - rest.left, edit tally, before)
  }
}

// Merges runs that are too long for the cache, and aren't mingled. `fetch` is told of items that
// will soon be compared.
pub fn Merger.merge_long<T: Plain, E>(
  edit self,
  edit items: [T],
  middle: Int,
  edit tally: Tally,
  fetch: fn(T),
  before: fn(T, T) -> Bool fails E,
) fails E {
  require 0 <= middle < items.size

  // A right run that's much the shorter, as appended items are, is placed item by item.
  count = items.size - middle
  if count < fewest_placed or count >= middle / 8 {
    @merge_by_turns(edit items, middle, edit tally, before)
    return
  }

  places = find_places(
    count,
    middle,
    edit tally.comparisons,
    at => {
      fetch(items[at])
      at
    },
    (at, item) => not before(items[middle + item], items[at]),
  )

  @scratch.clear()
  @scratch.extend(items[middle..])
  var end = middle
  for item, place in reverse places {
    items.copy_items(place, place + item + 1, end - place)
    items[place + item] = @scratch[item]
    tally.add_passes(1, middle - place)
    end = place
  }
}

// If the runs seem to take short turns, returns where each is when the left one is half merged.
fn cuts_for_weaving<T, E>(
  items: [T],
  middle: Size,
  edit comparisons: Int,
  before: fn(T, T) -> Bool fails E,
) -> (Size, Size)? fails E {
  require middle < items.size

  if not are_mingled(items[..middle], items[middle..], edit comparisons, before) { return none }
  left_cut = middle / 2
  right_cut = bisect(middle, items.size, edit comparisons, at => before(items[at], items[left_cut]))
  if right_cut == items.size { return none }

  comparisons += 1
  if before(items[right_cut], items[left_cut + long_turn]) { (left_cut, right_cut) } else { none }
}

// Guesses whether two runs overlap for most of their length: they're of similar sizes, and each has
// a quarter of its items ahead of the other's middle one.
pub fn are_mingled<T, E>(
  left: [T],
  right: [T],
  edit comparisons: Int,
  before: fn(T, T) -> Bool fails E,
) -> Bool fails E {
  (shorter, longer) = (min(left.size, right.size), max(left.size, right.size))
  if shorter < shortest_woven or shorter < longer / 8 { return false }

  comparisons += 1
  if not before(right[right.size / 4], left[left.size / 2]) { return false }
  comparisons += 1
  not before(right[right.size / 2], left[left.size / 4])
}

// Merges by turns, which is quickest if the runs barely overlap or if the turns are long.
pub fn Merger.merge_by_turns<T: Plain, E>(
  edit self,
  edit items: [T],
  middle: Int,
  edit tally: Tally,
  before: fn(T, T) -> Bool fails E,
) fails E {
  spec are_runs =
    is_chain(old items, 0, middle, before) and is_chain(old items, middle, items.size, before)

  require 0 <= middle < items.size
  claim if succeeds { is_permutation(items, old items) }
  claim if succeeds and are_runs { is_chain(items, 0, items.size, before) }

  // Only the part where the runs overlap has to move. In a nearly sorted list, that's close to the
  // middle, so the searches start there.
  start = leap_down(0, middle, edit tally.comparisons, at => not before(items[middle], items[at]))
  if start == middle { return }
  end = leap_up(
    middle + 1,
    items.size,
    edit tally.comparisons,
    at => before(items[at], items[middle - 1]),
  )

  spec overlap = items[start..end]
  spec cut = middle - start
  prove if are_runs {
    before(overlap[cut], overlap[0]) and before(overlap[overlap.size - 1], overlap[cut - 1])
  }

  prove if are_runs {
    is_chain(overlap, 0, cut, before) and is_chain(overlap, cut, overlap.size, before)
  }

  // The shorter side is set aside, which leaves a gap to merge into.
  @scratch.clear()
  if middle - start <= end - middle {
    @scratch.extend(items[start..middle])
    prove if are_runs { is_chain(@scratch, 0, cut, before) }
    merge_up(edit items[start..end], @scratch, edit @patience, edit tally, before)
  } else {
    @scratch.extend(items[middle..end])
    prove if are_runs { is_chain(@scratch, 0, @scratch.size, before) }
    merge_down(edit items[start..end], @scratch, edit @patience, edit tally, before)
  }

  proof {
    prove identical(overlap, (old items)[start..middle] + (old items)[middle..end])
    part_rearranged(items, old items, start, end)
    prove if are_runs { is_chain(items[start..end], 0, overlap.size, before) }
    chain_moved(items[start..end], 0, overlap.size, items, start, before)
    prove identical(items[start], (old items)[start])
      or identical(items[start], (old items)[middle])
    prove identical(items[end - 1], (old items)[end - 1])
      or identical(items[end - 1], (old items)[middle - 1])
    prove if are_runs and start > 0 { may_lead(items[start - 1], items[start], before) }
    prove if are_runs and end < items.size { may_lead(items[end - 1], items[end], before) }
  }
}

// Fills the items from the front. They start as a gap of the left run's size, and then the right
// run, whose first item is known to come first.
//
// The runs take turns. A turn ends at an item that loses, so the other run's next item begins its
// turn with no comparison.
fn merge_up<T: Plain, E>(
  edit items: [T],
  left_run: [T],
  edit patience: Patience,
  edit tally: Tally,
  before: fn(T, T) -> Bool fails E,
) fails E {
  spec right_run = (old items)[left_run.size..]
  spec is_ready = is_chain(left_run, 0, left_run.size, before)
    and is_chain(old items, left_run.size, items.size, before)
    and before(right_run[0], left_run[0])

  require 0 < left_run.size < items.size
  claim if succeeds { is_permutation(items, left_run + right_run) }
  claim if succeeds and is_ready { is_chain(items, 0, items.size, before) }
  claim if succeeds { identical(items[0], right_run[0]) }
  claim if succeeds {
    identical(items.last(), left_run.last()) or identical(items.last(), right_run.last())
  }

  // The next item of each run, and the next place to fill.
  var left = 0, right = left_run.size, out = 0
  while left < left_run.size {
    invariant 0 <= left <= left_run.size <= right <= items.size
    invariant out == left + right - left_run.size
    invariant left == left_run.size or right < items.size
    invariant every at in right..items.size { identical(items[at], (old items)[at]) }
    invariant is_permutation(items[..out], left_run[..left] + (old items)[left_run.size..right])
    invariant if left == 0 {
      out == 0
    } else {
      identical(items[0], right_run[0]) and identical(items[out - 1], left_run[left - 1])
    }

    invariant if is_ready { is_chain(items, 0, out, before) }
    invariant if is_ready and left < left_run.size { before(items[right], left_run[left]) }
    invariant if left > 0 and right < items.size { not before(items[right], left_run[left - 1]) }

    spec merged = items[..out]
    spec taken_left = left_run[..left]
    spec taken_right = (old items)[left_run.size..right]
    right_end = scan_up(right + 1, items.size, edit patience, edit tally.comparisons, at => {
      before(items[at], left_run[left])
    })

    spec more_right = (old items)[right..right_end]
    items.copy_items(right, out, right_end - right)
    tally.add_passes(right_end - right, left_run.size - left)
    (right, out) = (right_end, out + right_end - right)

    left_end = if right == items.size {
      left_run.size
    } else {
      scan_up(left + 1, left_run.size, edit patience, edit tally.comparisons, at => {
        not before(items[right], left_run[at])
      })
    }

    spec more_left = left_run[left..left_end]
    items[out..out + left_end - left].copy_from(left_run[left..left_end])
    (left, out) = (left_end, out + left_end - left)

    proof {
      prove identical(items[..out], merged + more_right + more_left)
      prove identical(left_run[..left], taken_left + more_left)
      prove identical((old items)[left_run.size..right], taken_right + more_right)
      merged_more(merged, taken_left, taken_right, more_left, more_right)
    }
  }
}

// The mirror image of merge_up. The items start as the left run, whose last item is known to come
// last, and then a gap of the right run's size.
fn merge_down<T: Plain, E>(
  edit items: [T],
  right_run: [T],
  edit patience: Patience,
  edit tally: Tally,
  before: fn(T, T) -> Bool fails E,
) fails E {
  spec left_run = (old items)[..items.size - right_run.size]
  spec is_ready = is_chain(old items, 0, left_run.size, before)
    and is_chain(right_run, 0, right_run.size, before)
    and before(right_run[right_run.size - 1], left_run[left_run.size - 1])

  require 0 < right_run.size < items.size
  claim if succeeds { is_permutation(items, left_run + right_run) }
  claim if succeeds and is_ready { is_chain(items, 0, items.size, before) }
  claim if succeeds {
    identical(items[items.size - 1], left_run[left_run.size - 1])
  }

  claim if succeeds {
    identical(items[0], left_run[0]) or identical(items[0], right_run[0])
  }

  // How much of each run remains, and where the filled part starts.
  var left = items.size - right_run.size, right = right_run.size, out = items.size
  while right > 0 {
    invariant 0 <= right <= right_run.size and 0 <= left <= left_run.size
    invariant out == left + right
    invariant right == 0 or left > 0
    invariant every at in 0..left { identical(items[at], (old items)[at]) }
    invariant is_permutation(items[out..], left_run[left..] + right_run[right..])
    invariant if right == right_run.size {
      out == items.size
    } else {
      identical(items[items.size - 1], left_run[left_run.size - 1])
        and identical(items[out], right_run[right])
    }

    invariant if is_ready { is_chain(items, out, items.size, before) }
    invariant if is_ready and right > 0 { before(right_run[right - 1], items[left - 1]) }
    invariant if right < right_run.size and left > 0 {
      not before(right_run[right], items[left - 1])
    }

    spec merged = items[out..]
    spec taken_left = left_run[left..]
    spec taken_right = right_run[right..]
    left_start = scan_down(0, left - 1, edit patience, edit tally.comparisons, at => {
      not before(right_run[right - 1], items[at])
    })

    spec more_left = left_run[left_start..left]
    items.copy_items(left_start, left_start + right, left - left_start)
    tally.add_passes(left - left_start, right)
    (left, out) = (left_start, left_start + right)

    right_start = if left == 0 {
      0
    } else {
      scan_down(0, right - 1, edit patience, edit tally.comparisons, at => {
        before(right_run[at], items[left - 1])
      })
    }

    spec more_right = right_run[right_start..right]
    items[left + right_start..out].copy_from(right_run[right_start..right])
    (right, out) = (right_start, left + right_start)

    proof {
      prove identical(items[out..], more_right + more_left + merged)
      prove identical(left_run[left..], more_left + taken_left)
      prove identical(right_run[right..], more_right + taken_right)
      merged_more(merged, taken_left, taken_right, more_left, more_right)
    }
  }
}
