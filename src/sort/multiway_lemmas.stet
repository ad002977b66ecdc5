// The words and lemmas for the proof that a group of runs can be cut at one item.

part of multiway

// Each run is cut after this many of its items.
spec fn are_lows(lows: [Int], sizes: [Int]) -> Bool {
  lows.size == sizes.size and every run, low in lows { 0 <= low <= sizes[run] }
}

spec fn highs_of(sizes: [Int], lows: [Int]) -> [Int] {
  claim result.size == sizes.size
  claim if lows.size == sizes.size {
    every run, high in result { high == sizes[run] - lows[run] }
  }

  range_list(0, sizes.size).map(run => (sizes.get(run) else 0) - (lows.get(run) else 0))
}

// The low parts of some runs, their high parts, and the passes that it takes to bring them apart.
spec data Parts<T: Exact> { lows: List<T>, highs: List<T>, passes: Int }

spec fn parts<T: Exact>(items: [T], sizes: [Int], lows: [Int], runs: Int) -> Parts<T> {
  opaque

  decreases runs

  if not (0 < runs <= sizes.size == lows.size) { return Parts { lows: [], highs: [], passes: 0 } }
  earlier = parts(items, sizes, lows, runs - 1)
  start = earlier.lows.size + earlier.highs.size
  (cut, end) = (start + lows[runs - 1], start + sizes[runs - 1])
  if not (start <= cut <= end <= items.size) { return earlier }
  Parts {
    lows: earlier.lows + items[start..cut],
    highs: earlier.highs + items[cut..end],
    passes: earlier.passes + lows[runs - 1] * earlier.highs.size,
  }
}

// How one more run adds to the parts.
proof fn parts_grow<T: Exact>(items: [T], sizes: [Int], lows: [Int], run: Int) {
  spec (had, has) = (parts(items, sizes, lows, run), parts(items, sizes, lows, run + 1))
  spec start = offset(sizes, run)

  require are_sizes(sizes, items.size), are_lows(lows, sizes), 0 <= run < sizes.size
  decreases run

  claim had.lows.size == offset(lows, run) and had.lows.size + had.highs.size == start
  claim offset(sizes, run + 1) == start + sizes[run]
    and offset(lows, run + 1) == offset(lows, run) + lows[run]
  claim start + sizes[run] <= items.size
    and identical(has.lows, had.lows + items[start..start + lows[run]])
    and identical(has.highs, had.highs + items[start + lows[run]..start + sizes[run]])
    and has.passes == had.passes + lows[run] * had.highs.size
  claim if run == 0 { had.passes == 0 }

  many_runs_lemmas.sizes_split(sizes, items.size, run)
  unfold parts(items, sizes, lows, run + 1)
  if run > 0 {
    parts_grow(items, sizes, lows, run - 1)
  } else {
    unfold parts(items, sizes, lows, 0)
  }
}

proof fn parts_permute<T: Exact>(items: [T], sizes: [Int], lows: [Int], runs: Int) {
  spec has = parts(items, sizes, lows, runs)

  require are_sizes(sizes, items.size), are_lows(lows, sizes), 0 <= runs <= sizes.size
  decreases runs

  claim has.lows.size == offset(lows, runs)
    and has.highs.size == offset(highs_of(sizes, lows), runs)
  claim 0 <= offset(sizes, runs) <= items.size
    and is_permutation(has.lows + has.highs, items[..offset(sizes, runs)])

  if runs == 0 {
    unfold parts(items, sizes, lows, 0)
  } else {
    parts_permute(items, sizes, lows, runs - 1)
    parts_grow(items, sizes, lows, runs - 1)
    (start, end) = (offset(sizes, runs - 1), offset(sizes, runs))
    cut = start + lows[runs - 1]
    prove identical(items[..end], items[..start] + items[start..cut] + items[cut..end])
  }
}

// A stable sort puts the item at this position ahead of the one at `pivot`.
spec fn is_low<T: Exact>(scale: Weights<T>, items: [T], at: Int, pivot: Int) -> Bool {
  0 <= at < items.size
    and 0 <= pivot < items.size
    and scale.of(items[at]) < scale.of(items[pivot]) + Int(at < pivot)
}

// The run that's at start..end has just its low items below `low`, and no low ones from `high` on.
spec fn brackets<T: Exact>(
  scale: Weights<T>,
  items: [T],
  pivot: Int,
  start: Int,
  low: Int,
  high: Int,
  end: Int,
) -> Bool {
  (low == start or is_low(scale, items, low - 1, pivot))
    and (high == end or not is_low(scale, items, high, pivot))
}

spec fn are_cut_at<T: Exact>(
  scale: Weights<T>,
  items: [T],
  sizes: [Int],
  lows: [Int],
  pivot: Int,
) -> Bool {
  0 <= pivot < items.size and are_lows(lows, sizes) and every run, low in lows {
    start = offset(sizes, run)
    brackets(scale, items, pivot, start, start + low, start + low, start + sizes[run])
  }
}

// The first runs' parts are runs too, and separating them advances the sort.
spec fn are_separable<T: Exact>(
  scale: Weights<T>,
  items: [T],
  sizes: [Int],
  lows: [Int],
  runs: Int,
) -> Bool {
  has = parts(items, sizes, lows, runs)
  0 <= runs <= sizes.size == lows.size
    and 0 <= offset(sizes, runs) <= items.size
    and are_runs(scale, has.lows, lows[..runs])
    and are_runs(scale, has.highs, highs_of(sizes, lows)[..runs])
    and scale.advances(has.lows + has.highs, items[..offset(sizes, runs)], has.passes)
}

proof fn pivot_separates<T: Exact>(
  scale: Weights<T>,
  items: [T],
  sizes: [Int],
  lows: [Int],
  pivot: Int,
  runs: Int,
) {
  spec has = parts(items, sizes, lows, runs)
  spec weight = scale.of(items[pivot])

  require are_sizes(sizes, items.size), are_runs(scale, items, sizes), 0 <= runs <= sizes.size
  require are_cut_at(scale, items, sizes, lows, pivot)
  decreases runs

  claim are_separable(scale, items, sizes, lows, runs)
  claim every item in has.lows { scale.of(item) <= weight }
  claim every item in has.highs { scale.of(item) >= weight + Int(offset(sizes, runs) <= pivot) }

  highs = highs_of(sizes, lows)
  if runs == 0 {
    unfold parts(items, sizes, lows, 0)
    unfold are_runs(scale, has.lows, lows[..0])
    unfold are_runs(scale, has.highs, highs[..0])
    prove identical(has.lows + has.highs, items[..0])
  } else {
    run = runs - 1
    had = parts(items, sizes, lows, run)
    (start, cut, end) = (offset(sizes, run), offset(sizes, run) + lows[run], offset(sizes, runs))
    (low, high) = (items[start..cut], items[cut..end])
    pivot_separates(scale, items, sizes, lows, pivot, run)
    parts_grow(items, sizes, lows, run)
    many_runs_lemmas.run_at(scale, items, sizes, run)
    unfold scale.is_run(items, start, end)
    prove brackets(scale, items, pivot, start, cut, cut, end)
    prove every at in start..cut { is_low(scale, items, at, pivot) }
    prove every at in cut..end { not is_low(scale, items, at, pivot) }

    prove scale.is_run(low, 0, low.size) and scale.is_run(high, 0, high.size)
    many_runs_lemmas.one_run(scale, low)
    many_runs_lemmas.one_run(scale, high)
    many_runs_lemmas.runs_join(scale, had.lows, lows[..run], low, [low.size])
    many_runs_lemmas.runs_join(scale, had.highs, highs[..run], high, [high.size])
    prove lows[..runs] == lows[..run] + [low.size] and highs[..runs] == highs[..run] + [high.size]

    prove scale.must_lead(low, had.highs)
    scale_lemmas.passing_advances(scale, had.lows, had.highs, low, high)
    scale_lemmas.both_advance(scale, had.lows + had.highs, low + high, items[..start], low + high)
    prove identical(had.lows + (low + had.highs) + high, has.lows + has.highs)
    prove identical(had.lows + (had.highs + low) + high, (had.lows + had.highs) + (low + high))
    prove identical(items[..end], items[..start] + (low + high))
  }
}

// The low parts and the high parts can be merged apart.
spec fn is_clean_cut<T: Exact>(scale: Weights<T>, items: [T], sizes: [Int], lows: [Int]) -> Bool {
  opaque
  has = parts(items, sizes, lows, sizes.size)
  are_runs(scale, has.lows, lows.filter(size => size > 0))
    and are_runs(scale, has.highs, highs_of(sizes, lows).filter(size => size > 0))
    and scale.advances(has.lows + has.highs, items, has.passes)
    and scale.may_lead(has.lows, has.highs)
}

proof fn pivot_cuts_cleanly<T: Exact>(
  scale: Weights<T>,
  items: [T],
  sizes: [Int],
  lows: [Int],
  pivot: Int,
) {
  require are_sizes(sizes, items.size),
    are_runs(scale, items, sizes),
    are_cut_at(scale, items, sizes, lows, pivot)
  claim is_clean_cut(scale, items, sizes, lows)

  has = parts(items, sizes, lows, sizes.size)
  pivot_separates(scale, items, sizes, lows, pivot, sizes.size)
  many_runs_lemmas.runs_filtered(scale, has.lows, lows)
  many_runs_lemmas.runs_filtered(scale, has.highs, highs_of(sizes, lows))
  unfold is_clean_cut(scale, items, sizes, lows)
}

// The search is inside its run, and narrower than this.
spec fn Search.is_inside(self, sizes: [Int], run: Int, limit: Int) -> Bool {
  0 <= run < sizes.size
    and 0 <= offset(sizes, run) <= @low <= @high <= offset(sizes, run) + sizes[run] <= sizes.sum()
    and @high - @low < limit
}

// Each end that has moved was asked about.
spec fn Search.follows(self, was: Search, is_ahead: fn(Int) -> Bool) -> Bool {
  (@low == was.low or (0 < @low <= was.high and is_ahead(@low - 1)))
    and (@high == was.high or not is_ahead(@high))
}

// It's at most half of what it was.
spec fn Search.is_within(self, was: Search) -> Bool {
  was.low <= @low <= @high <= was.high and 2 * (@high - @low) <= was.high - was.low
}
