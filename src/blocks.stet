// Sorts a block of shuffled items without branches. Its size is a power of two, so each merge is of
// two equal runs, and takes a known number of steps from each end.

import ./merge { Merger }
import ./scale { All }
import ./tally { Tally }
import ./weave { Rest, passes, take_first, take_last }

pub fn sort_block<T: Plain, E>(
  edit items: [T],
  edit merger: Merger<T>,
  edit tally: Tally,
  all: All<T>,
  before: fn(T, T) -> Bool fails E,
) fails E {
  require items.size >= 8, items.size.is_power_of_two()

  var inversions = 0
  for start in 0..items.size by 4 {
    inversions += sort_four(edit items[start..start + 4], before)
  }

  tally.comparisons += items.size / 4 * 5

  // The runs go back and forth between the items and the scratch list, and start in whichever
  // has them end in the items.
  merger.scratch.clear()
  merger.scratch.extend(items)
  var width = 4, in_scratch = u64(items.size).trailing_zeros() % 2 == 0
  while 4 * width <= items.size {
    inversions += if in_scratch {
      merge_level(merger.scratch, edit items, width, before)
    } else {
      merge_level(items, edit merger.scratch, width, before)
    }

    tally.comparisons += items.size - items.size / (2 * width)
    (width, in_scratch) = (2 * width, not in_scratch)
  }

  tally.inversions += inversions
  merger.merge(edit items, width, edit tally, all, before)
}

// Takes five comparisons, and returns the inversions.
inline fn sort_four<T: Plain, E>(edit items: [T], before: fn(T, T) -> Bool fails E) -> Int fails E {
  require items.size == 4

  left_falls = Int(before(items[1], items[0]))
  right_falls = Int(before(items[3], items[2]))
  (a, b, c, d) = (left_falls, 1 - left_falls, 2 + right_falls, 3 - right_falls)
  c_is_first = before(items[c], items[a])
  b_is_last = before(items[d], items[b])

  // The other two, with the one from further left as `p`. If they're from the same pair, their
  // order is known, but skipping the comparison would take a branch.
  p = pick(c_is_first, a, pick(b_is_last, c, b))
  q = pick(b_is_last, d, pick(c_is_first, b, c))
  falls = before(items[q], items[p]) & (c_is_first == b_is_last)

  (first, last) = (items[pick(c_is_first, c, a)], items[pick(b_is_last, b, d)])
  (second, third) = (items[pick(falls, q, p)], items[pick(falls, p, q)])
  items.copy_from([first, second, third, last])
  left_falls
    + right_falls
    + Int(falls)
    + Int(c_is_first) * 2
    + Int(b_is_last) * 2
    - Int(c_is_first & b_is_last)
}

inline fn pick(is_first: Bool, first: Int, second: Int) -> Int {
  if is_first { first } else { second }
}

// Merges each pair of runs of this width, two pairs at a time, and returns the inversions.
fn merge_level<T: Plain, E>(
  from: [T],
  edit to: [T],
  width: Size,
  before: fn(T, T) -> Bool fails E,
) -> Int fails E {
  require to.size == from.size, 0 < width <= 1024

  var inversions = 0
  for start in 0..from.size by 4 * width {
    source = from[start..start + 4 * width]
    edit target = to[start..start + 4 * width]
    var low = whole(0, width), high = whole(2 * width, width), low_lefts = 0, high_lefts = 0
    for _ in 1..width {
      take_first(source, width, edit target, edit low, before)
      take_last(source, width, edit target, edit low, before)
      take_first(source, 3 * width, edit target, edit high, before)
      take_last(source, 3 * width, edit target, edit high, before)
      low_lefts += low.left + low.left_end
      high_lefts += high.left + high.left_end
    }

    inversions += finish(source, edit target, 0, width, edit low, low_lefts, before)
    inversions += finish(source, edit target, 2 * width, width, edit high, high_lefts, before)
  }

  inversions
}

inline fn whole(start: Size, width: Size) -> Rest {
  Rest { left: start, left_end: start + width, right: start + width, right_end: start + 2 * width }
}

// Places a merge's last two items, and returns all of its inversions.
inline fn finish<T: Plain, E>(
  from: [T],
  edit to: [T],
  start: Size,
  width: Size,
  edit rest: Rest,
  lefts: Int,
  before: fn(T, T) -> Bool fails E,
) -> Int fails E {
  middle = start + width
  take_first(from, middle, edit to, edit rest, before)
  remaining = rest.left_end - rest.left
  if remaining < 0 or remaining > 1 {
    // The comparison is inconsistent, and both ends have taken the same item.
    to[start..middle + width].copy_from(from[start..middle + width])
    return 0
  }

  to[middle] = from[if remaining == 1 { rest.left } else { rest.right }]
  passes(whole(start, width), rest) - lefts - rest.left
}
