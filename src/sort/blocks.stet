// Sorts a block of shuffled items without branches. Its size is a power of two, so each merge is of
// two equal runs, and takes a known number of steps from each end.

part blocks_lemmas

import ../spec/scale { All, Weights, scale_for, weigh_against }
import ../spec/scale_lemmas
import ./merge { Merger }
import ./slice_lemmas { is_same_outside }
import ./tally { Calls, Tally, counted, no_calls }
import ./weave { Rest, earned, is_dealing, is_merging, passes, take_both, take_first }

// The longest block that `sort_block` is proved for. The proof goes through the sizes one by one,
// so this must match `is_block_size`. The longest that's used is `largest_block`, in
// stretches.stet.
const widest = 1024

pub fn sort_block<T: Plain, E>(
  edit items: [T],
  edit merger: Merger<T>,
  edit tally: Tally,
  all: All<T>,
  before: fn(T, T) -> Bool fails E,
) fails E {
  spec scale = scale_for(all, before)
  spec is_ready = scale.fit(before) and scale.has_all(old items)

  require 8 <= items.size <= widest, items.size.is_power_of_two()
  claim if succeeds { is_permutation(items, old items) }
  claim if succeeds and is_ready {
    scale.sorts(items, old items, tally.inversions - old tally.inversions)
  }

  prove is_block_size(items.size) by bits
  var calls = no_calls()
  var inversions = sort_fours(edit items, edit calls, all, before)
  tally.comparisons += items.size / 4 * 5

  // The runs go back and forth between the items and the scratch list, and start in whichever
  // has them end in the items.
  merger.scratch.clear()
  merger.scratch.extend(items)
  prove identical(merger.scratch, items)
  var width = 4, in_scratch = u64(items.size).trailing_zeros() % 2 == 0
  prove in_scratch == is_in_scratch(width, items.size) by { cases items.size }
  while 4 * width <= items.size {
    spec runs = if in_scratch { merger.scratch[..] } else { items }

    invariant tally.comparisons == old tally.comparisons + calls.count
    invariant merger.scratch.size == items.size and is_width(width, items.size)
    invariant in_scratch == is_in_scratch(width, items.size) and is_permutation(runs, old items)
    invariant if is_ready {
      scale.advances(runs, old items, inversions) and are_even_runs(scale, runs, width, runs.size)
    }

    inversions += if in_scratch {
      merge_level(merger.scratch, edit items, width, edit calls, all, before)
    } else {
      merge_level(items, edit merger.scratch, width, edit calls, all, before)
    }

    tally.comparisons += items.size - items.size / (2 * width)
    (width, in_scratch) = (2 * width, not in_scratch)
  }

  prove tally.comparisons == old tally.comparisons + calls.count  // The sum is the number of calls.
  prove not in_scratch and items.size == 2 * width
  proof if is_ready { two_runs(scale, items, width, 0) }
  tally.inversions += inversions
  merger.merge(edit items, width, edit tally, all, before)
}

// Sorts each four items, and returns the inversions.
inline fn sort_fours<T: Plain, E>(
  edit items: [T],
  edit calls: Calls,
  all: All<T>,
  before: fn(T, T) -> Bool fails E,
) -> Int fails E {
  spec scale = scale_for(all, before)
  spec is_proper = items.size % 4 == 0
  spec is_ready = is_proper and scale.fit(before) and scale.has_all(old items)

  claim if succeeds and is_proper { calls.count == old calls.count + items.size / 4 * 5 }
  claim if succeeds and is_proper { is_permutation(items, old items) }
  claim if succeeds and is_ready {
    scale.advances(items, old items, result) and are_even_runs(scale, items, 4, items.size)
  }

  var inversions = 0, start = 0
  while start < items.size {
    invariant if is_proper { calls.count == old calls.count + start / 4 * 5 }
    invariant if is_proper {
      0 <= start <= items.size and start % 4 == 0 and is_permutation(items, old items)
    }

    invariant if is_ready {
      scale.advances(items, old items, inversions)
        and scale.has_all(items)
        and are_even_runs(scale, items, 4, start)
    }

    spec earlier = items
    inversions += sort_four(edit items[start..start + 4], edit calls, all, before)
    proof if is_proper {
      slice_lemmas.part_rearranged(items, earlier, start, start + 4)
    }

    proof if is_ready {
      slice_lemmas.part_sorted(scale, items, earlier, start, start + 4)
      one_more_run(scale, items, earlier, 4, start)
    }

    start += 4
  }

  inversions
}

// Takes five comparisons, and returns the inversions.
inline fn sort_four<T: Plain, E>(
  edit items: [T],
  edit calls: Calls,
  all: All<T>,
  before: fn(T, T) -> Bool fails E,
) -> Int fails E {
  spec scale = scale_for(all, before)
  spec is_ready = scale.fit(before) and scale.has_all(old items)

  require items.size == 4
  claim if succeeds { calls.count == old calls.count + 5 }
  claim if succeeds { is_permutation(items, old items) }
  claim if succeeds and is_ready { scale.sorts(items, old items, result) }

  proof if is_ready {
    weigh_against(scale, items[0], items, before)
    weigh_against(scale, items[1], items, before)
    weigh_against(scale, items[2], items, before)
    weigh_against(scale, items[3], items, before)
  }

  left_falls = Int(counted(before(items[1], items[0]), edit calls))
  right_falls = Int(counted(before(items[3], items[2]), edit calls))
  (a, b, c, d) = (left_falls, 1 - left_falls, 2 + right_falls, 3 - right_falls)
  c_is_first = counted(before(items[c], items[a]), edit calls)
  b_is_last = counted(before(items[d], items[b]), edit calls)

  // The other two, with the one from further left as `p`. If they're from the same pair, their
  // order is known, but skipping the comparison would take a branch.
  p = pick(c_is_first, a, pick(b_is_last, c, b))
  q = pick(b_is_last, d, pick(c_is_first, b, c))
  falls = counted(before(items[q], items[p]), edit calls) & (c_is_first == b_is_last)

  spec order = [pick(c_is_first, c, a), pick(falls, q, p), pick(falls, p, q), pick(b_is_last, b, d)]
  (first, last) = (items[pick(c_is_first, c, a)], items[pick(b_is_last, b, d)])
  (second, third) = (items[pick(falls, q, p)], items[pick(falls, p, q)])
  items.copy_from([first, second, third, last])
  proof four_permuted(items, old items, order)
  proof if is_ready { four_sorted(scale, items, old items, order) }
  left_falls
    + right_falls
    + Int(falls)
    + Int(c_is_first) * 2
    + Int(b_is_last) * 2
    - Int(c_is_first & b_is_last)
}

inline fn pick(is_first: Bool, first: Int, second: Int) -> Int {
  if is_first { first } else { second }
}

// Merges each pair of runs of this width, two pairs at a time, and returns the inversions.
fn merge_level<T: Plain, E>(
  from: [T],
  edit to: [T],
  width: Size,
  edit calls: Calls,
  all: All<T>,
  before: fn(T, T) -> Bool fails E,
) -> Int fails E {
  spec scale = scale_for(all, before)
  spec is_proper = from.size % (4 * width) == 0
  spec is_ready = is_proper and scale.fit(before) and are_even_runs(scale, from, width, from.size)

  require to.size == from.size, 0 < width <= widest
  claim if succeeds and is_proper {
    calls.count == old calls.count + from.size - from.size / (2 * width)
  }

  claim if succeeds and is_proper { is_permutation(to, from) }
  claim if succeeds and is_ready {
    scale.advances(to, from, result) and are_even_runs(scale, to, 2 * width, to.size)
  }

  var inversions = 0, start = 0
  while start < from.size {
    invariant if is_proper { calls.count == old calls.count + start - start / (2 * width) }
    invariant if is_proper { 0 <= start <= from.size and start % (4 * width) == 0 }
    invariant if is_proper { is_permutation(to[..start], from[..start]) }
    invariant if is_ready {
      scale.advances(to[..start], from[..start], inversions)
        and are_even_runs(scale, to, 2 * width, start)
    }

    spec earlier = to
    end = start + 4 * width
    proof if is_proper { next_multiple(start, from.size, 4 * width) }
    proof if is_ready { four_runs(scale, from, width, start) }
    inversions += merge_two_pairs(
      from[start..end],
      edit to[start..end],
      width,
      edit calls,
      all,
      before,
    )
    proof if is_proper { level_permuted(to, earlier, from, start, end) }
    proof if is_ready { level_advanced(scale, to, earlier, from, width, start) }
    prove if is_proper { end / (2 * width) == start / (2 * width) + 2 }
    start = end
  }

  inversions
}

inline fn merge_two_pairs<T: Plain, E>(
  from: [T],
  edit to: [T],
  width: Size,
  edit calls: Calls,
  all: All<T>,
  before: fn(T, T) -> Bool fails E,
) -> Int fails E {
  spec scale = scale_for(all, before)
  spec is_ready = scale.fit(before) and are_two_pairs(scale, from, width)

  require 0 < width <= widest, from.size == 4 * width, to.size == from.size
  claim if succeeds { calls.count == old calls.count + 4 * width - 2 }
  claim if succeeds { is_permutation(to, from) }
  claim if succeeds and is_ready {
    identical(to, scale.sorted(from[..2 * width]) + scale.sorted(from[2 * width..]))
      and result == scale.inversions(from[..2 * width]) + scale.inversions(from[2 * width..])
  }

  (lower, upper) = (whole(0, width), whole(2 * width, width))
  proof {
    weave.starts_dealing(to, from, width, lower)
    weave.starts_dealing(to, from, 3 * width, upper)
  }

  proof if is_ready {
    weave.starts_merging(scale, to, from, width, lower)
    weave.starts_merging(scale, to, from, 3 * width, upper)
  }

  var low = copy lower, high = copy upper, low_lefts = 0, high_lefts = 0
  for step in 1..width {
    invariant calls.count == old calls.count + 4 * (step - 1)
    invariant low.follows(lower, step - 1) and high.follows(upper, step - 1)
    invariant is_dealing(to, from, width, lower, low)
      and is_dealing(to, from, 3 * width, upper, high)
    invariant if is_ready {
      is_merging(scale, to, from, width, lower, low)
        and is_merging(scale, to, from, 3 * width, upper, high)
        and 2 * low_lefts == earned(scale, from, lower, lower, low)
        and 2 * high_lefts == earned(scale, from, upper, upper, high)
    }

    spec earlier = to
    take_both(from, width, edit to, edit low, edit calls, proof_only(lower), all, before)
    proof weave.done_is_kept(to, earlier, 3 * width, upper, high, 0, 2 * width)
    spec halfway = to
    take_both(from, 3 * width, edit to, edit high, edit calls, proof_only(upper), all, before)
    proof weave.done_is_kept(to, halfway, width, lower, low, 2 * width, 4 * width)
    low_lefts += low.left + low.left_end
    high_lefts += high.left + high.left_end
  }

  spec unfinished = to
  low_inversions = finish(from, edit to, 0, width, edit low, low_lefts, edit calls, all, before)
  proof weave.done_is_kept(to, unfinished, 3 * width, upper, high, 0, 2 * width)
  spec low_merged = to[..2 * width]
  high_inversions =
    finish(from, edit to, 2 * width, width, edit high, high_lefts, edit calls, all, before)
  prove identical(to, low_merged + to[2 * width..])
    and identical(from, from[..2 * width] + from[2 * width..])
  low_inversions + high_inversions
}

inline fn whole(start: Size, width: Size) -> Rest {
  Rest { left: start, left_end: start + width, right: start + width, right_end: start + 2 * width }
}

// Places a merge's last two items, and returns all of its inversions.
inline fn finish<T: Plain, E>(
  from: [T],
  edit to: [T],
  start: Size,
  width: Size,
  edit rest: Rest,
  lefts: Int,
  edit calls: Calls,
  all: All<T>,
  before: fn(T, T) -> Bool fails E,
) -> Int fails E {
  spec scale = scale_for(all, before)
  spec pair = whole(start, width)
  spec end = start + 2 * width
  spec is_proper = width > 0
    and end <= from.size
    and to.size == from.size
    and (old rest).follows(pair, width - 1)
    and is_dealing(old to, from, start + width, pair, old rest)
  spec is_ready = is_proper
    and scale.fit(before)
    and is_merging(scale, old to, from, start + width, pair, old rest)
    and 2 * lefts == earned(scale, from, pair, pair, old rest)

  claim if succeeds { calls.count == old calls.count + 1 }
  claim if succeeds and is_proper { is_same_outside(to, old to, start, end) }
  claim if succeeds and is_proper { is_permutation(to[start..end], from[start..end]) }
  claim if succeeds and is_ready { scale.sorts(to[start..end], from[start..end], result) }

  middle = start + width
  take_first(from, middle, edit to, edit rest, edit calls, proof_only(pair), all, before)
  proof if is_ready { weave.all_passes(scale, to, from, middle, pair, rest) }
  remaining = rest.left_end - rest.left
  if remaining < 0 or remaining > 1 {
    // The comparison is inconsistent, and both ends have taken the same item.
    to[start..middle + width].copy_from(from[start..middle + width])
    return 0
  }

  spec earlier = to
  to[middle] = from[if remaining == 1 { rest.left } else { rest.right }]
  proof if is_proper {
    prove identical(pair.items(from), from[start..end])
    prove identical(to[middle..middle + 1], rest.items(from))
    weave.done_is_kept(to, earlier, middle, pair, rest, middle, middle + 1)
    weave.dealt_all(to, from, middle, pair, rest)
  }

  proof if is_ready {
    scale_lemmas.run_is_sorted(scale, rest.items(from))
    weave.merged_all(scale, to, from, middle, pair, rest)
  }

  passes(whole(start, width), rest) - lefts - rest.left
}
