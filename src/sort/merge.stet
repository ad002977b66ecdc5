// Merges two neighboring runs, and leaps ahead when one of them keeps winning.
//
// Only the positions decide when a loop ends, so a comparison that contradicts itself can't lose an
// item. One that fails can, since some items are then only in the scratch list.

import ../spec/scale { All, scale_for, weigh_against, weigh_all }
import ../spec/scale_lemmas
import ./places { find_places }
import ./search { Patience, bisect, leap_down, leap_up, scan_down, scan_up }
import ./slice_lemmas { is_same_outside, merged_more }
import ./tally { Tally }
import ./two_runs_lemmas { merge_at }
import ./weave { Rest, gaps_merged, weave }

// What one merge passes on to the next.
pub data Merger<T: Plain> { scratch: List<T> = [], patience: Patience = 7 }

// A streak is the items that one run wins in a row. Shorter runs than this are merged by streaks.
const shortest_woven = 32

// So are runs whose streaks are this long.
const long_streak = 15

// Fewer items than this aren't worth placing by searches that go in step.
const fewest_placed = 16

// Merges the runs items[..middle] and items[middle..]. The left one wins ties.
pub fn Merger.merge<T: Plain, E>(
  edit self,
  edit items: [T],
  middle: Int,
  edit tally: Tally,
  all: All<T>,
  before: fn(T, T) -> Bool fails E,
) fails E {
  spec scale = scale_for(all, before)
  spec is_ready = scale.fit(before) and merge_at(scale, old items, middle).has_runs()

  require 0 <= middle < items.size
  claim if succeeds { is_permutation(items, old items) }
  claim if succeeds and is_ready {
    scale.sorts(items, old items, tally.inversions - old tally.inversions)
  }

  (left_cut, right_cut) = cuts_for_weaving(
    items,
    middle,
    edit tally.comparisons,
    all,
    before,
  ) else {
    @merge_by_streaks(edit items, middle, edit tally, all, before)
    return
  }

  @scratch.clear()
  @scratch.extend(items)
  prove identical(@scratch, old items)
  (low, high) = weave(@scratch, middle, left_cut, right_cut, edit items, edit tally, all, before)
  spec (woven, passes) = (items, tally.inversions - old tally.inversions)
  @merge_rest(edit items, middle, low, edit tally, all, before)
  spec halfway = items
  prove identical(high.gap(items, middle), high.gap(woven, middle))
  @merge_rest(edit items, middle, high, edit tally, all, before)
  proof if is_ready {
    gaps_merged(scale, items, halfway, woven, old items, middle, low, high, passes)
  }
}

// Merges what weaving has left in a gap.
inline fn Merger.merge_rest<T: Plain, E>(
  edit self,
  edit items: [T],
  middle: Int,
  rest: Rest,
  edit tally: Tally,
  all: All<T>,
  before: fn(T, T) -> Bool fails E,
) fails E {
  spec scale = scale_for(all, before)
  spec gap = rest.gap(old items, middle)
  spec is_proper = rest.fits(middle, items.size)
  spec is_ready =
    is_proper and scale.fit(before) and merge_at(scale, gap, rest.left_end - rest.left).has_runs()

  claim if succeeds and is_proper { is_permutation(items, old items) }
  claim if succeeds and is_proper {
    is_same_outside(items, old items, rest.start(middle), rest.end(middle))
  }

  claim if succeeds and is_ready {
    scale.sorts(rest.gap(items, middle), gap, tally.inversions - old tally.inversions)
  }

  if rest.left == rest.left_end or rest.right == rest.right_end {
    proof if is_ready { scale_lemmas.run_is_sorted(scale, gap) }
    return
  }

  (start, end) = (rest.left + rest.right - middle, rest.left_end + rest.right_end - middle)
  @merge_by_streaks(edit items[start..end], rest.left_end - rest.left, edit tally, all, before)
  proof if is_proper { slice_lemmas.part_rearranged(items, old items, start, end) }
}

// Merges runs that are too long for the cache, and aren't mingled. `fetch` is told of items that
// will soon be compared.
pub fn Merger.merge_long<T: Plain, E>(
  edit self,
  edit items: [T],
  middle: Int,
  edit tally: Tally,
  fetch: fn(T),
  all: All<T>,
  before: fn(T, T) -> Bool fails E,
) fails E {
  spec scale = scale_for(all, before)
  spec merge = merge_at(scale, old items, middle)
  spec is_ready = scale.fit(before) and merge.has_runs()

  require 0 <= middle < items.size
  claim if succeeds { is_permutation(items, old items) }
  claim if succeeds and is_ready {
    scale.sorts(items, old items, tally.inversions - old tally.inversions)
  }

  // A right run that's much the shorter, as appended items are, is placed item by item.
  count = items.size - middle
  if count < fewest_placed or count >= middle / 8 {
    @merge_by_streaks(edit items, middle, edit tally, all, before)
    return
  }

  proof if is_ready {
    two_runs_lemmas.whole_merge(scale, items, middle)
    weigh_all(scale, items, before)
  }

  places = find_places(
    count,
    middle,
    edit tally.comparisons,
    at => {
      fetch(items[at])
      at
    },
    (at, item) => not before(items[middle + item], items[at]),
  )

  prove every item, place in places {
    if is_ready {
      merge.is_cut(place, middle + item) and merge.is_cut(place, middle + item + 1)
    }
  }

  @scratch.clear()
  @scratch.extend(items[middle..])
  var end = middle
  for item, place in reverse places {
    invariant end == if item == count { middle } else { places[item] }
    invariant identical(items[..end], (old items)[..end])
    invariant is_permutation(items[end + item..], (old items)[end..middle] + @scratch[item..])
    invariant if is_ready {
      identical(items[end + item..], merge.merged()[end + item..])
        and tally.inversions - old tally.inversions == merge.above(end, middle + item)
    }

    proof if is_ready {
      two_runs_lemmas.lefts_win(merge, place, end, middle + item + 1)
      two_runs_lemmas.rights_win(merge, place, middle + item, middle + item + 1)
    }

    spec (merged, passed) = (items[end + item + 1..], (old items)[place..end])
    items.copy_items(place, place + item + 1, end - place)
    items[place + item] = @scratch[item]
    tally.add_passes(1, middle - place)
    proof {
      prove identical(items[place + item..], [@scratch[item]] + passed + merged)
      prove identical((old items)[place..middle], passed + (old items)[end..middle])
      prove identical(@scratch[item..], [@scratch[item]] + @scratch[item + 1..])
      merged_more(merged, (old items)[end..middle], @scratch[item + 1..], passed, [@scratch[item]])
    }

    end = place
  }

  prove identical((old items)[end..middle] + @scratch, (old items)[end..])
  proof slice_lemmas.part_rearranged(items, old items, end, items.size)
  proof if is_ready { two_runs_lemmas.lefts_win(merge, 0, end, middle) }
}

// If the streaks seem to be short, returns where each is when the left one is half merged.
fn cuts_for_weaving<T, E>(
  items: [T],
  middle: Size,
  edit comparisons: Int,
  all: All<T>,
  before: fn(T, T) -> Bool fails E,
) -> (Size, Size)? fails E {
  spec scale = scale_for(all, before)
  spec merge = merge_at(scale, items, middle)
  spec is_ready = scale.fit(before) and merge.has_runs()

  require middle < items.size
  claim if succeeds and result is some((left, right)) { left < middle <= right < items.size }
  claim if succeeds and is_ready and result is some((left, right)) { merge.is_cut(left, right) }

  if not are_mingled(items[..middle], items[middle..], edit comparisons, before) { return none }
  left_cut = middle / 2
  proof if is_ready {
    two_runs_lemmas.whole_merge(scale, items, middle)
    weigh_against(scale, items[left_cut], items, before)
  }

  right_cut = bisect(middle, items.size, edit comparisons, at => before(items[at], items[left_cut]))
  if right_cut == items.size { return none }

  comparisons += 1
  if before(items[right_cut], items[left_cut + long_streak]) { (left_cut, right_cut) } else { none }
}

// Guesses whether two runs overlap for most of their length: they're of similar sizes, and each has
// a quarter of its items ahead of the other's middle one.
pub fn are_mingled<T, E>(
  left: [T],
  right: [T],
  edit comparisons: Int,
  before: fn(T, T) -> Bool fails E,
) -> Bool fails E {
  claim if succeeds and result { min(left.size, right.size) >= shortest_woven }

  (shorter, longer) = (min(left.size, right.size), max(left.size, right.size))
  if shorter < shortest_woven or shorter < longer / 8 { return false }

  comparisons += 1
  if not before(right[right.size / 4], left[left.size / 2]) { return false }
  comparisons += 1
  not before(right[right.size / 2], left[left.size / 4])
}

// Merges a streak at a time, which is quickest if the runs barely overlap or the streaks are long.
pub fn Merger.merge_by_streaks<T: Plain, E>(
  edit self,
  edit items: [T],
  middle: Int,
  edit tally: Tally,
  all: All<T>,
  before: fn(T, T) -> Bool fails E,
) fails E {
  spec scale = scale_for(all, before)
  spec is_ready = scale.fit(before) and merge_at(scale, old items, middle).has_runs()

  require 0 <= middle < items.size
  claim if succeeds { is_permutation(items, old items) }
  claim if succeeds and is_ready {
    scale.sorts(items, old items, tally.inversions - old tally.inversions)
  }

  proof if is_ready {
    two_runs_lemmas.whole_merge(scale, items, middle)
    weigh_against(scale, items[middle], items, before)
    if middle > 0 { weigh_against(scale, items[middle - 1], items, before) }
  }

  // Only the part where the runs overlap has to move. In a nearly sorted list, that's close to the
  // middle, so the searches start there.
  start = leap_down(0, middle, edit tally.comparisons, at => not before(items[middle], items[at]))
  if start == middle {
    proof if is_ready {
      scale_lemmas.run_is_sorted(scale, items[start..middle])
      two_runs_lemmas.overlap_merged(scale, items, items, start, middle, middle)
    }

    return
  }

  end = leap_up(
    middle + 1,
    items.size,
    edit tally.comparisons,
    at => before(items[at], items[middle - 1]),
  )

  spec overlap = items[start..end]
  proof if is_ready {
    two_runs_lemmas.overlap_has_runs(scale, items, start, middle, end)
    prove scale.of(items[middle]) < scale.of(items[start])
    prove scale.of(items[end - 1]) < scale.of(items[middle - 1])
  }

  // The shorter side is set aside, which leaves a gap to merge into.
  @scratch.clear()
  if middle - start <= end - middle {
    @scratch.extend(items[start..middle])
    prove identical(@scratch + overlap[@scratch.size..], overlap)
    merge_up(edit items[start..end], @scratch, edit @patience, edit tally, all, before)
  } else {
    @scratch.extend(items[middle..end])
    prove identical(overlap[..overlap.size - @scratch.size] + @scratch, overlap)
    merge_down(edit items[start..end], @scratch, edit @patience, edit tally, all, before)
  }

  proof slice_lemmas.part_rearranged(items, old items, start, end)
  proof if is_ready {
    two_runs_lemmas.overlap_merged(scale, items, old items, start, middle, end)
  }
}

// Fills the items from the front. They start as a gap of the left run's size, and then the right
// run, whose first item is known to come first.
//
// A streak ends at an item that loses, so the other run's next item begins a streak with no
// comparison.
fn merge_up<T: Plain, E>(
  edit items: [T],
  left_run: [T],
  edit patience: Patience,
  edit tally: Tally,
  all: All<T>,
  before: fn(T, T) -> Bool fails E,
) fails E {
  spec right_run = (old items)[left_run.size..]
  spec scale = scale_for(all, before)
  spec runs = left_run + right_run
  spec merge = merge_at(scale, runs, left_run.size)
  spec is_ready = scale.fit(before) and merge.has_runs() and not merge.leads(0, left_run.size)

  require 0 < left_run.size < items.size
  claim if succeeds { is_permutation(items, runs) }
  claim if succeeds and is_ready {
    scale.sorts(items, runs, tally.inversions - old tally.inversions)
  }

  proof if is_ready { two_runs_lemmas.whole_merge(scale, runs, left_run.size) }

  // The next item of each run, and the next place to fill.
  var left = 0, right = left_run.size, out = 0
  while left < left_run.size {
    invariant 0 <= left <= left_run.size <= right <= items.size
    invariant out == left + right - left_run.size
    invariant left == left_run.size or right < items.size
    invariant every at in right..items.size { identical(items[at], (old items)[at]) }
    invariant is_permutation(items[..out], left_run[..left] + (old items)[left_run.size..right])
    invariant if is_ready {
      merge.is_cut(left, right)
        and (left == left_run.size or not merge.leads(left, right))
        and identical(items[..out], merge.merged()[..out])
        and tally.inversions - old tally.inversions + merge.above(left, right)
          == scale.inversions(runs)
    }

    proof if is_ready { weigh_against(scale, left_run[left], runs, before) }
    spec merged = items[..out]
    spec taken_left = left_run[..left]
    spec taken_right = (old items)[left_run.size..right]
    right_end = scan_up(right + 1, items.size, edit patience, edit tally.comparisons, at => {
      before(items[at], left_run[left])
    })

    prove identical(items[right_end - 1], runs[right_end - 1])
    prove if right_end < items.size { identical(items[right_end], runs[right_end]) }
    proof if is_ready { two_runs_lemmas.rights_win(merge, left, right, right_end) }
    spec more_right = (old items)[right..right_end]
    items.copy_items(right, out, right_end - right)
    tally.add_passes(right_end - right, left_run.size - left)
    (right, out) = (right_end, out + right_end - right)

    left_end = if right == items.size {
      left_run.size
    } else {
      scan_up(left + 1, left_run.size, edit patience, edit tally.comparisons, at => {
        not before(items[right], left_run[at])
      })
    }

    prove if right < items.size { identical(items[right], runs[right]) }
    prove identical(left_run[left_end - 1], runs[left_end - 1])
    prove if left_end < left_run.size { identical(left_run[left_end], runs[left_end]) }
    proof if is_ready {
      if right < items.size { weigh_against(scale, runs[right], runs, before) }
      two_runs_lemmas.lefts_win(merge, left, left_end, right)
    }

    spec more_left = left_run[left..left_end]
    items[out..out + left_end - left].copy_from(left_run[left..left_end])
    (left, out) = (left_end, out + left_end - left)

    proof {
      prove identical(items[..out], merged + more_right + more_left)
      prove identical(left_run[..left], taken_left + more_left)
      prove identical((old items)[left_run.size..right], taken_right + more_right)
      merged_more(merged, taken_left, taken_right, more_left, more_right)
    }
  }

  proof if is_ready { two_runs_lemmas.rights_win(merge, left, right, items.size) }
}

// The mirror image of merge_up. The items start as the left run, whose last item is known to come
// last, and then a gap of the right run's size.
fn merge_down<T: Plain, E>(
  edit items: [T],
  right_run: [T],
  edit patience: Patience,
  edit tally: Tally,
  all: All<T>,
  before: fn(T, T) -> Bool fails E,
) fails E {
  spec left_run = (old items)[..items.size - right_run.size]
  spec scale = scale_for(all, before)
  spec runs = left_run + right_run
  spec middle = left_run.size
  spec merge = merge_at(scale, runs, middle)
  spec is_ready =
    scale.fit(before) and merge.has_runs() and not merge.leads(middle - 1, runs.size - 1)

  require 0 < right_run.size < items.size
  claim if succeeds { is_permutation(items, runs) }
  claim if succeeds and is_ready {
    scale.sorts(items, runs, tally.inversions - old tally.inversions)
  }

  proof if is_ready { two_runs_lemmas.whole_merge(scale, runs, middle) }

  // How much of each run remains, and where the filled part starts.
  var left = items.size - right_run.size, right = right_run.size, out = items.size
  while right > 0 {
    invariant 0 <= right <= right_run.size and 0 <= left <= left_run.size
    invariant out == left + right
    invariant right == 0 or left > 0
    invariant every at in 0..left { identical(items[at], (old items)[at]) }
    invariant is_permutation(items[out..], left_run[left..] + right_run[right..])
    invariant if is_ready {
      merge.is_cut(left, middle + right)
        and (right == 0 or not merge.leads(left - 1, middle + right - 1))
        and identical(items[out..], merge.merged()[out..])
        and tally.inversions - old tally.inversions + merge.below(left, middle + right)
          == scale.inversions(runs)
    }

    prove identical(right_run[right - 1], runs[middle + right - 1])
    proof if is_ready { weigh_against(scale, right_run[right - 1], runs, before) }
    spec merged = items[out..]
    spec taken_left = left_run[left..]
    spec taken_right = right_run[right..]
    left_start = scan_down(0, left - 1, edit patience, edit tally.comparisons, at => {
      not before(right_run[right - 1], items[at])
    })

    prove identical(items[left_start], runs[left_start])
    prove if left_start > 0 { identical(items[left_start - 1], runs[left_start - 1]) }
    proof if is_ready {
      two_runs_lemmas.lefts_win(merge, left_start, left, middle + right)
    }

    spec more_left = left_run[left_start..left]
    items.copy_items(left_start, left_start + right, left - left_start)
    tally.add_passes(left - left_start, right)
    (left, out) = (left_start, left_start + right)

    right_start = if left == 0 {
      0
    } else {
      scan_down(0, right - 1, edit patience, edit tally.comparisons, at => {
        before(right_run[at], items[left - 1])
      })
    }

    prove if left > 0 { identical(items[left - 1], runs[left - 1]) }
    prove identical(right_run[right_start], runs[middle + right_start])
    prove if right_start > 0 {
      identical(right_run[right_start - 1], runs[middle + right_start - 1])
    }

    proof if is_ready {
      if left > 0 { weigh_against(scale, runs[left - 1], runs, before) }
      two_runs_lemmas.rights_win(merge, left, middle + right_start, middle + right)
    }

    spec more_right = right_run[right_start..right]
    items[left + right_start..out].copy_from(right_run[right_start..right])
    (right, out) = (right_start, left + right_start)

    proof {
      prove identical(items[out..], more_right + more_left + merged)
      prove identical(left_run[left..], more_left + taken_left)
      prove identical(right_run[right..], more_right + taken_right)
      merged_more(merged, taken_left, taken_right, more_left, more_right)
    }
  }

  proof if is_ready { two_runs_lemmas.lefts_win(merge, 0, left, middle) }
}
