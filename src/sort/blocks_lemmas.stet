// The words and lemmas for the proof of a block's sort.

part of blocks

spec fn is_block_size(size: Int) -> Bool { size is 8 | 16 | 32 | 64 | 128 | 256 | 512 | 1024 }

spec fn is_width(width: Int, size: Int) -> Bool { is_block_size(2 * width) and 2 * width <= size }

// An odd number of levels remain before the last merge.
spec fn is_in_scratch(width: Int, size: Int) -> Bool {
  size == 4 * width or size == 16 * width or size == 64 * width or size == 256 * width
}

// The items below `end` are runs of this width.
spec fn are_even_runs<T: Exact>(scale: Weights<T>, items: [T], width: Int, end: Int) -> Bool {
  opaque

  decreases end

  end == 0
    or (0 < width <= end
      and scale.is_run(items, end - width, end)
      and are_even_runs(scale, items, width, end - width))
}

spec fn are_two_pairs<T: Exact>(scale: Weights<T>, items: [T], width: Int) -> Bool {
  scale.is_run(items, 0, width)
    and scale.is_run(items, width, 2 * width)
    and scale.is_run(items, 2 * width, 3 * width)
    and scale.is_run(items, 3 * width, 4 * width)
}

proof fn next_multiple(start: Int, end: Int, step: Int) {
  require step > 0, 0 <= start < end, start % step == 0, end % step == 0
  claim start + step <= end and (start + step) % step == 0
}

proof fn runs_are_kept<T: Exact>(
  scale: Weights<T>,
  items: [T],
  earlier: [T],
  width: Int,
  end: Int,
) {
  require 0 <= end <= items.size,
    items.size == earlier.size,
    identical(items[..end], earlier[..end])
  require are_even_runs(scale, earlier, width, end)
  decreases end
  claim are_even_runs(scale, items, width, end)

  unfold are_even_runs(scale, earlier, width, end)
  if end > 0 {
    runs_are_kept(scale, items, earlier, width, end - width)
    prove scale.is_run(items, end - width, end)
  }
}

proof fn one_more_run<T: Exact>(scale: Weights<T>, items: [T], earlier: [T], width: Int, end: Int) {
  require is_same_outside(items, earlier, end, end + width), width > 0
  require are_even_runs(scale, earlier, width, end), scale.is_run(items, end, end + width)
  claim are_even_runs(scale, items, width, end + width)

  runs_are_kept(scale, items, earlier, width, end)
}

proof fn run_at<T: Exact>(scale: Weights<T>, items: [T], width: Int, start: Int, end: Int) {
  require are_even_runs(scale, items, width, end), width > 0, 0 <= start < end, start % width == 0
  decreases end
  claim end % width == 0 and scale.is_run(items, start, start + width)

  unfold are_even_runs(scale, items, width, end)
  if end > width {
    run_at(scale, items, width, if start < end - width { start } else { 0 }, end - width)
  }

  prove end % width == 0
  next_multiple(start, end, width)
  if start + width < end { next_multiple(start + width, end, width) }
}

proof fn two_runs<T: Exact>(scale: Weights<T>, items: [T], width: Int, start: Int) {
  require are_even_runs(scale, items, width, items.size), width > 0
  require 0 <= start, start + 2 * width <= items.size, start % width == 0
  claim scale.is_run(items, start, start + width)
    and scale.is_run(items, start + width, start + 2 * width)
  claim (start + 2 * width) % width == 0

  run_at(scale, items, width, start, items.size)
  next_multiple(start, items.size, width)
  run_at(scale, items, width, start + width, items.size)
  next_multiple(start + width, items.size, width)
}

proof fn four_runs<T: Exact>(scale: Weights<T>, items: [T], width: Int, start: Int) {
  spec end = start + 4 * width

  require are_even_runs(scale, items, width, items.size), width > 0
  require 0 <= start, end <= items.size, start % (4 * width) == 0

  claim are_two_pairs(scale, items[start..end], width)

  prove start == 4 * (start / (4 * width)) * width
  prove start % width == 0
  two_runs(scale, items, width, start)
  two_runs(scale, items, width, start + 2 * width)
  slice_lemmas.run_of_part(scale, items, start, end, 0, width)
  slice_lemmas.run_of_part(scale, items, start, end, width, 2 * width)
  slice_lemmas.run_of_part(scale, items, start, end, 2 * width, 3 * width)
  slice_lemmas.run_of_part(scale, items, start, end, 3 * width, 4 * width)
}

proof fn level_permuted<T: Exact>(to: [T], earlier: [T], from: [T], start: Int, end: Int) {
  require is_same_outside(to, earlier, start, end), from.size == to.size
  require is_permutation(earlier[..start], from[..start]),
    is_permutation(to[start..end], from[start..end])
  claim is_permutation(to[..end], from[..end])

  prove identical(to[..end], earlier[..start] + to[start..end])
  prove identical(from[..end], from[..start] + from[start..end])
}

// Two more pairs of runs have been merged.
proof fn level_advanced<T: Exact>(
  scale: Weights<T>,
  to: [T],
  earlier: [T],
  from: [T],
  width: Int,
  start: Int,
) {
  spec end = start + 4 * width
  spec low = from[start..end][..2 * width]
  spec high = from[start..end][2 * width..]

  require is_same_outside(to, earlier, start, end), from.size == to.size, width > 0
  require are_two_pairs(scale, from[start..end], width),
    are_even_runs(scale, earlier, 2 * width, start)
  require identical(scale.sorted(earlier[..start]), scale.sorted(from[..start]))
  require identical(to[start..end], scale.sorted(low) + scale.sorted(high))

  claim are_even_runs(scale, to, 2 * width, end)
  claim scale.advances(
    to[..end],
    from[..end],
    scale.inversions(from[..start])
      - scale.inversions(earlier[..start])
      + scale.inversions(low)
      + scale.inversions(high),
  )

  middle = start + 2 * width
  prove identical(to[..end], earlier[..start] + to[start..end])
  prove identical(from[..end], from[..start] + (low + high))
  scale_lemmas.sorting_advances(scale, low)
  scale_lemmas.sorting_advances(scale, high)
  scale_lemmas.both_advance(scale, scale.sorted(low), scale.sorted(high), low, high)
  scale_lemmas.both_advance(scale, earlier[..start], to[start..end], from[..start], low + high)

  prove scale.has_all(from[start..end])
  scale_lemmas.sorted_is_run(scale, low)
  scale_lemmas.sorted_is_run(scale, high)
  prove identical(to[start..middle], scale.sorted(low))
    and identical(to[middle..end], scale.sorted(high))
  slice_lemmas.run_of_part(scale, to, start, middle, 0, 2 * width)
  slice_lemmas.run_of_part(scale, to, middle, end, 0, 2 * width)
  runs_are_kept(scale, to, earlier, 2 * width, start)
  one_more_run(scale, to, to, 2 * width, start)
  one_more_run(scale, to, to, 2 * width, middle)
}

// The four items came from these four positions.
spec fn are_picked<T: Exact>(items: [T], earlier: [T], order: [Int]) -> Bool {
  items.size == 4
    and earlier.size == 4
    and order.size == 4
    and (every at in 0..4 {
      0 <= order[at] < 4 and identical(items[at], earlier[order[at]])
    })
    and every j in 0..4 {
      every i in 0..j { order[i] != order[j] }
    }
}

proof fn four_permuted<T: Exact>(items: [T], earlier: [T], order: [Int]) {
  require are_picked(items, earlier, order)
  claim is_permutation(items, earlier)

  prove identical(items, [
    earlier[order[0]],
    earlier[order[1]],
    earlier[order[2]],
    earlier[order[3]],
  ])
  prove identical(earlier, [earlier[0], earlier[1], earlier[2], earlier[3]])
  prove is_permutation(items, earlier) by { cases order[0], order[1], order[2], order[3] }
}

spec fn passes_by<T: Exact>(scale: Weights<T>, a: T, b: T) -> Int { Int(scale.of(b) < scale.of(a)) }

proof fn four_sorted<T: Exact>(scale: Weights<T>, items: [T], earlier: [T], order: [Int]) {
  require are_picked(items, earlier, order)
  require every at in 1..4 {
    scale.of(items[at - 1]) + Int(order[at - 1] > order[at]) <= scale.of(items[at])
  }

  claim identical(items, scale.sorted(earlier))
  claim scale.inversions(earlier)
    == passes_by(scale, earlier[0], earlier[1])
      + passes_by(scale, earlier[0], earlier[2])
      + passes_by(scale, earlier[1], earlier[2])
      + passes_by(scale, earlier[0], earlier[3])
      + passes_by(scale, earlier[1], earlier[3])
      + passes_by(scale, earlier[2], earlier[3])

  sources = scale.sources(earlier)
  scale_lemmas.sorted_has_sources(scale, earlier)
  permutation_distinct(sources, range_list(0, 4), at => at)
  prove sources[0] != sources[1] and sources[0] != sources[2] and sources[0] != sources[3]
  prove sources[1] != sources[2] and sources[1] != sources[3] and sources[2] != sources[3]
  prove sources[0] == order[0]
  prove sources[1] == order[1]
  prove sources[2] == order[2]
  prove sources[3] == order[3]
  unfold scale.inversions(earlier) 5
}
