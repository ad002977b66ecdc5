// Merges many long runs together, a cacheful at a time.
//
// Merging them in pairs would fetch every item from memory once for each round, which takes far
// longer than comparing it. So we cut every run at the same item, and bring the low parts together
// ahead of the high ones. When the parts fit in the cache, they go through all their rounds at
// once.

part multiway_lemmas

import ../spec/scale { All, Weights, scale_for, weigh_against }
import ../spec/scale_lemmas
import ./many_runs_lemmas { are_runs, are_sizes, offset }
import ./merge { Merger, are_mingled }
import ./tally { Tally }

// Merges runs of the given sizes, which lie end to end. An earlier one wins ties. `fetch` is told
// of items that will soon be compared.
pub fn merge_all<T: Plain, E>(
  edit items: [T],
  sizes: [Int],
  cacheful: Size,
  edit merger: Merger<T>,
  edit tally: Tally,
  fetch: fn(T),
  all: All<T>,
  before: fn(T, T) -> Bool fails E,
) fails E {
  spec scale = scale_for(all, before)
  spec is_proper = are_sizes(sizes, items.size)
  spec is_ready = is_proper and scale.fit(before) and are_runs(scale, old items, sizes)

  claim if succeeds and is_proper { is_permutation(items, old items) }
  claim if succeeds and is_ready {
    scale.sorts(items, old items, tally.inversions - old tally.inversions)
  }

  decreases items.size + sizes.size

  if sizes.size < 2 {
    proof if is_ready { many_runs_lemmas.already_merged(scale, items, sizes) }
    return
  }

  if items.size <= cacheful {
    for item in items { fetch(item) }
    merge_in_pairs(edit items, sizes, edit merger, edit tally, all, before)
    return
  }

  proof if is_proper { many_runs_lemmas.sizes_split(sizes, items.size, 1) }
  if sizes.size == 2
      and not are_mingled(items[..sizes[0]], items[sizes[0]..], edit tally.comparisons, before) {
    proof if is_ready { many_runs_lemmas.two_runs(scale, items, sizes) }
    merger.merge_long(edit items, sizes[0], edit tally, fetch, all, before)
    return
  }

  lows = cut(items, sizes, edit tally.comparisons, all, before)
  low_total = lows.sum()
  if min(low_total, items.size - low_total) >= max(items.size / 4, 1) {
    highs = List.filled_by(sizes.size, run => sizes[run] - lows[run])
    separate(edit items, sizes, lows, edit merger.scratch, edit tally)

    spec separated = items
    proof if is_proper {
      both = parts(old items, sizes, lows, sizes.size)
      prove highs == highs_of(sizes, lows)
      parts_permute(old items, sizes, lows, sizes.size)
      prove identical(items[..low_total], both.lows) and identical(items[low_total..], both.highs)
      many_runs_lemmas.sizes_filtered(lows)
      many_runs_lemmas.sizes_filtered(highs)
    }

    proof if is_ready {
      both = parts(old items, sizes, lows, sizes.size)
      unfold is_clean_cut(scale, old items, sizes, lows)
      many_runs_lemmas.runs_fill(scale, both.lows, lows.filter(size => size > 0))
      many_runs_lemmas.runs_fill(scale, both.highs, highs.filter(size => size > 0))
    }

    // allow(deep-input): each level sheds a quarter of the items, or some of the few dozen runs.
    merge_all(
      edit items[..low_total],
      lows.filter(size => size > 0),
      cacheful,
      edit merger,
      edit tally,
      fetch,
      all,
      before,
    )
    merge_all(
      edit items[low_total..],
      highs.filter(size => size > 0),
      cacheful,
      edit merger,
      edit tally,
      fetch,
      all,
      before,
    )

    proof if is_proper { many_runs_lemmas.sides_permuted(items, separated, low_total) }
    proof if is_ready {
      many_runs_lemmas.sides_sorted(scale, items, separated, low_total)
    }
  } else {
    // The runs are unalike, so cutting them gets nowhere.
    (count, middle) = halve(sizes, items.size)
    proof if is_proper { many_runs_lemmas.sizes_split(sizes, items.size, count) }
    proof if is_ready { many_runs_lemmas.runs_split(scale, items, sizes, count) }
    merge_all(
      edit items[..middle],
      sizes[..count],
      cacheful,
      edit merger,
      edit tally,
      fetch,
      all,
      before,
    )
    merge_all(
      edit items[middle..],
      sizes[count..],
      cacheful,
      edit merger,
      edit tally,
      fetch,
      all,
      before,
    )

    proof if is_proper { many_runs_lemmas.sides_permuted(items, old items, middle) }
    proof if is_ready {
      many_runs_lemmas.sides_sorted(scale, items, old items, middle)
    }

    merger.merge_long(edit items, middle, edit tally, fetch, all, before)
  }
}

fn merge_in_pairs<T: Plain, E>(
  edit items: [T],
  sizes: [Int],
  edit merger: Merger<T>,
  edit tally: Tally,
  all: All<T>,
  before: fn(T, T) -> Bool fails E,
) fails E {
  spec scale = scale_for(all, before)
  spec is_proper = are_sizes(sizes, items.size)
  spec is_ready = is_proper and scale.fit(before) and are_runs(scale, old items, sizes)

  claim if succeeds and is_proper { is_permutation(items, old items) }
  claim if succeeds and is_ready {
    scale.sorts(items, old items, tally.inversions - old tally.inversions)
  }

  decreases sizes.size

  if sizes.size < 2 {
    proof if is_ready { many_runs_lemmas.already_merged(scale, items, sizes) }
    return
  }

  (count, middle) = halve(sizes, items.size)
  proof if is_proper { many_runs_lemmas.sizes_split(sizes, items.size, count) }
  proof if is_ready { many_runs_lemmas.runs_split(scale, items, sizes, count) }

  // allow(deep-input): there are only a few dozen runs.
  merge_in_pairs(edit items[..middle], sizes[..count], edit merger, edit tally, all, before)
  merge_in_pairs(edit items[middle..], sizes[count..], edit merger, edit tally, all, before)

  proof if is_proper { many_runs_lemmas.sides_permuted(items, old items, middle) }
  proof if is_ready {
    many_runs_lemmas.sides_sorted(scale, items, old items, middle)
  }

  merger.merge(edit items, middle, edit tally, all, before)
}

// Finds the boundary that's nearest to the middle. Returns the numbers of runs and items below it.
fn halve(sizes: [Int], total: Size) -> (Int, Int) {
  spec is_proper = are_sizes(sizes, total)

  require sizes.size >= 2
  claim 0 < result.0 < sizes.size and result.1 == offset(sizes, result.0)
  claim if is_proper {
    every count in 1..sizes.size {
      (2 * result.1 - total).abs() <= (2 * offset(sizes, count) - total).abs()
    }
  }

  var count = 1, below = sizes[0]
  while count + 1 < sizes.size and 2 * below + sizes[count] < total {
    invariant 0 < count < sizes.size and below == offset(sizes, count)
    invariant count == 1 or 2 * below - sizes[count - 1] < total

    below += sizes[count]
    count += 1
  }

  proof if is_proper {
    prove every other in 1..sizes.size {
      if other < count {
        offset(sizes, other) <= below - sizes[count - 1]
      } else {
        other == count or offset(sizes, other) >= below + sizes[count]
      }
    } by {
      many_runs_lemmas.offsets_rise(sizes, total, min(other, count + 1), max(other, count - 1))
    }
  }

  (count, below)
}

test halve {
  [5, 5], 10             => (1, 5)
  [5, 5, 5, 5], 20       => (2, 10)
  [1, 1, 1, 1, 9], 13    => (4, 4)
  [9, 1, 1, 1, 1], 13    => (1, 9)
  [4, 3, 1, 1, 1, 2], 12 => (2, 7)
}

// Where a search has narrowed to, in one run.
data Search { low: Int, high: Int }

// Returns how many items of each run belong ahead of the longest run's middle one.
fn cut<T: Plain, E>(
  items: [T],
  sizes: [Int],
  edit comparisons: Int,
  all: All<T>,
  before: fn(T, T) -> Bool fails E,
) -> List<Int> fails E {
  spec scale = scale_for(all, before)
  spec is_proper = are_sizes(sizes, items.size) and sizes.size > 0
  spec is_ready = is_proper and scale.fit(before) and are_runs(scale, items, sizes)

  claim if succeeds { result.size == sizes.size }
  claim if succeeds and is_proper { are_lows(result, sizes) }
  claim if succeeds and is_ready { is_clean_cut(scale, items, sizes, result) }

  longest = sizes.find_max_by(size => size) else panic("a group has a run")
  var searches = List<Search>(), start = 0
  searches.reserve_exact(sizes.size)
  for run, size in sizes {
    invariant searches.size == run and start == offset(sizes, run)
    invariant if is_proper {
      every at, search in searches {
        search.low == offset(sizes, at)
          and search.high == search.low + sizes[at]
          and search.is_inside(sizes, at, sizes[longest] + 1)
      }
    }

    proof if is_proper { many_runs_lemmas.sizes_split(sizes, items.size, run) }
    searches.push(Search { low: start, high: start + size })
    start += size
  }

  middle = searches[longest].low + sizes[longest] / 2
  searches[longest] = Search { low: middle, high: middle }
  pivot = items[middle]

  proof if is_proper {
    prove every run in 0..sizes.size {
      if run < longest {
        offset(sizes, run) + sizes[run] <= middle
      } else {
        run == longest or middle < offset(sizes, run)
      }
    } by {
      many_runs_lemmas.sizes_split(sizes, items.size, min(run, longest))
      if run != longest {
        many_runs_lemmas.offsets_rise(sizes, items.size, min(run, longest) + 1, max(run, longest))
      }
    }
  }

  proof if is_ready {
    many_runs_lemmas.runs_fill(scale, items, sizes)
    many_runs_lemmas.run_at(scale, items, sizes, longest)
    weigh_against(scale, pivot, items, before)
  }

  // The searches go in step, so that they wait for memory at the same time.
  for left in reverse 0..u64(sizes[longest]).bit_width() {
    invariant searches.size == sizes.size
    invariant if is_proper {
      every run, search in searches { search.is_inside(sizes, run, 1 << left) }
    }

    invariant if is_proper { searches[longest].low == searches[longest].high }
    invariant if is_ready {
      every run, search in searches {
        brackets(
          scale,
          items,
          middle,
          offset(sizes, run),
          search.low,
          search.high,
          offset(sizes, run) + sizes[run],
        )
      }
    }

    spec earlier = searches
    narrow_all(edit searches[..longest], edit comparisons, at => not before(pivot, items[at]))
    narrow_all(edit searches[longest + 1..], edit comparisons, at => before(items[at], pivot))
    prove if is_proper {
      every run, search in searches { search.is_within(earlier[run]) }
    }
  }

  var lows = List<Int>()
  lows.reserve_exact(sizes.size)
  start = 0
  for run, size in sizes {
    invariant lows.size == run and start == offset(sizes, run)
    invariant if is_proper {
      every at, low in lows { low == searches[at].low - offset(sizes, at) }
    }

    lows.push(searches[run].low - start)
    start += size
  }

  proof if is_ready { pivot_cuts_cleanly(scale, items, sizes, lows, middle) }
  lows
}

inline fn narrow_all<E>(
  edit searches: [Search],
  edit comparisons: Int,
  is_ahead: fn(Int) -> Bool fails E,
) fails E {
  spec is_proper = every search in old searches { 0 <= search.low <= search.high }

  claim if succeeds and is_proper {
    every at, search in searches { search.is_within((old searches)[at]) }
  }

  claim if succeeds and is_proper {
    every at, search in searches { search.follows((old searches)[at], is_ahead) }
  }

  for done, edit search in searches {
    invariant if is_proper {
      every at in done..searches.size { searches[at] == (old searches)[at] }
    }

    invariant if is_proper {
      every at in 0..done { searches[at].is_within((old searches)[at]) }
    }

    invariant if is_proper {
      every at in 0..done { searches[at].follows((old searches)[at], is_ahead) }
    }

    search.narrow(edit comparisons, is_ahead)
  }
}

inline fn Search.narrow<E>(edit self, edit comparisons: Int, is_ahead: fn(Int) -> Bool fails E)
    fails E {
  spec is_proper = 0 <= old @low <= old @high

  claim if succeeds and is_proper { @is_within(old self) }
  claim if succeeds and is_proper { @follows(old self, is_ahead) }

  if @low == @high { return }
  middle = @low + (@high - @low) / 2
  comparisons += 1
  ahead = Int(is_ahead(middle))
  @low += ahead * (middle + 1 - @low)
  @high = middle + ahead * (@high - middle)
}

// Moves the low part of each run ahead of all the high parts.
fn separate<T: Plain>(
  edit items: [T],
  sizes: [Int],
  lows: [Int],
  edit scratch: List<T>,
  edit tally: Tally,
) {
  spec both = parts(old items, sizes, lows, sizes.size)
  spec is_proper = are_sizes(sizes, items.size) and are_lows(lows, sizes) and sizes.size > 0

  claim if is_proper { identical(items, both.lows + both.highs) }
  claim if is_proper { tally.inversions == old tally.inversions + both.passes }

  // The last run's high part is already in its place.
  last = lows.size - 1
  scratch.clear()
  scratch.reserve_exact(sizes[..last].sum() - lows[..last].sum())

  proof if is_proper { parts_grow(items, sizes, lows, 0) }
  var from = lows[0], to = lows[0]
  for run in 1..lows.size {
    invariant if is_proper { 0 <= to <= from <= items.size and from == to + scratch.size }
    invariant if is_proper { from == offset(sizes, run - 1) + lows[run - 1] }
    invariant if is_proper {
      identical(items[..to], parts(old items, sizes, lows, run).lows)
    }

    invariant if is_proper {
      identical(scratch, parts(old items, sizes, lows, run - 1).highs)
    }

    invariant if is_proper { identical(items[from..], (old items)[from..]) }
    invariant if is_proper {
      tally.inversions == old tally.inversions + parts(old items, sizes, lows, run).passes
    }

    proof if is_proper {
      parts_grow(old items, sizes, lows, run - 1)
      parts_grow(old items, sizes, lows, run)
    }

    high = sizes[run - 1] - lows[run - 1]
    prove if is_proper {
      identical(items[from..from + high], (old items)[from..from + high])
    }

    scratch.extend(items[from..from + high])
    from += high
    spec gathered = if is_proper { items[..to] + (old items)[from..from + lows[run]] } else { [] }
    items.copy_items(from, to, lows[run])
    tally.add_passes(lows[run], scratch.size)
    (from, to) = (from + lows[run], to + lows[run])
    prove if is_proper { identical(items[..to], gathered) }
  }

  proof if is_proper { parts_grow(old items, sizes, lows, last) }
  items[to..from].copy_from(scratch)
  prove if is_proper {
    identical(items, both.lows + (scratch + (old items)[from..]))
  }
}
