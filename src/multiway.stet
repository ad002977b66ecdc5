// Merges many long runs together, a cacheful at a time.
//
// Merging them in pairs would fetch every item from memory once for each round, which takes far
// longer than comparing it. So we cut every run at the same item, and bring the low parts together
// ahead of the high ones. When the parts fit in the cache, they go through all their rounds at
// once.

import ./merge { Merger, are_mingled }
import ./scale { All }
import ./tally { Tally }

// Merges runs of the given sizes, which lie end to end. An earlier one wins ties. `fetch` is told
// of items that will soon be compared.
pub fn merge_all<T: Plain, E>(
  edit items: [T],
  sizes: [Int],
  cacheful: Size,
  edit merger: Merger<T>,
  edit tally: Tally,
  fetch: fn(T),
  all: All<T>,
  before: fn(T, T) -> Bool fails E,
) fails E {
  decreases items.size + sizes.size

  if sizes.size < 2 { return }
  if items.size <= cacheful {
    for item in items { fetch(item) }
    merge_in_pairs(edit items, sizes, edit merger, edit tally, all, before)
    return
  }

  if sizes.size == 2
      and not are_mingled(items[..sizes[0]], items[sizes[0]..], edit tally.comparisons, before) {
    merger.merge_long(edit items, sizes[0], edit tally, fetch, all, before)
    return
  }

  lows = cut(items, sizes, edit tally.comparisons, before)
  low_total = lows.sum()
  if min(low_total, items.size - low_total) >= max(items.size / 4, 1) {
    highs = List.filled_by(sizes.size, run => sizes[run] - lows[run])
    separate(edit items, lows, highs, edit merger.scratch, edit tally)

    // allow(deep-input): each level sheds a quarter of the items, or some of the few dozen runs.
    merge_all(
      edit items[..low_total],
      lows.filter(size => size > 0),
      cacheful,
      edit merger,
      edit tally,
      fetch,
      all,
      before,
    )
    merge_all(
      edit items[low_total..],
      highs.filter(size => size > 0),
      cacheful,
      edit merger,
      edit tally,
      fetch,
      all,
      before,
    )
  } else {
    // The runs are unalike, so cutting them gets nowhere.
    (count, middle) = halve(sizes, items.size)
    merge_all(
      edit items[..middle],
      sizes[..count],
      cacheful,
      edit merger,
      edit tally,
      fetch,
      all,
      before,
    )
    merge_all(
      edit items[middle..],
      sizes[count..],
      cacheful,
      edit merger,
      edit tally,
      fetch,
      all,
      before,
    )
    merger.merge_long(edit items, middle, edit tally, fetch, all, before)
  }
}

fn merge_in_pairs<T: Plain, E>(
  edit items: [T],
  sizes: [Int],
  edit merger: Merger<T>,
  edit tally: Tally,
  all: All<T>,
  before: fn(T, T) -> Bool fails E,
) fails E {
  decreases sizes.size

  if sizes.size < 2 { return }
  (count, middle) = halve(sizes, items.size)

  // allow(deep-input): there are only a few dozen runs.
  merge_in_pairs(edit items[..middle], sizes[..count], edit merger, edit tally, all, before)
  merge_in_pairs(edit items[middle..], sizes[count..], edit merger, edit tally, all, before)
  merger.merge(edit items, middle, edit tally, all, before)
}

// Finds the boundary that's nearest to the middle. Returns the numbers of runs and items below it.
fn halve(sizes: [Int], total: Size) -> (Int, Int) {
  require sizes.size >= 2
  claim 0 < result.0 < sizes.size

  var count = 1, below = sizes[0]
  while count + 1 < sizes.size and 2 * below + sizes[count] < total {
    below += sizes[count]
    count += 1
  }

  (count, below)
}

test halve {
  [5, 5], 10             => (1, 5)
  [5, 5, 5, 5], 20       => (2, 10)
  [1, 1, 1, 1, 9], 13    => (4, 4)
  [9, 1, 1, 1, 1], 13    => (1, 9)
  [4, 3, 1, 1, 1, 2], 12 => (2, 7)
}

// Where a search has narrowed to, in one run.
data Search { low: Int, high: Int }

// Returns how many items of each run belong ahead of the longest run's middle one.
fn cut<T: Plain, E>(
  items: [T],
  sizes: [Int],
  edit comparisons: Int,
  before: fn(T, T) -> Bool fails E,
) -> List<Int> fails E {
  claim if succeeds { result.size <= sizes.size }

  longest = sizes.find_max_by(size => size) else return []
  var searches = List<Search>(), start = 0
  searches.reserve_exact(sizes.size)
  for size in sizes {
    searches.push(Search { low: start, high: start + size })
    start += size
  }

  middle = searches[longest].low + sizes[longest] / 2
  searches[longest] = Search { low: middle, high: middle }
  pivot = items[middle]

  // The searches go in step, so that they wait for memory at the same time.
  for _ in 0..u64(sizes[longest]).bit_width() {
    for edit search in searches[..longest] {
      search.narrow(edit comparisons, at => not before(pivot, items[at]))
    }

    for edit search in searches[longest + 1..] {
      search.narrow(edit comparisons, at => before(items[at], pivot))
    }
  }

  start = 0
  List.filled_by(sizes.size, run => {
    start += sizes[run]
    searches[run].low - (start - sizes[run])
  })
}

inline fn Search.narrow<E>(edit self, edit comparisons: Int, is_ahead: fn(Int) -> Bool fails E)
    fails E {
  if @low == @high { return }
  middle = @low + (@high - @low) / 2
  comparisons += 1
  ahead = Int(is_ahead(middle))
  @low += ahead * (middle + 1 - @low)
  @high = middle + ahead * (@high - middle)
}

// Moves the low part of each run ahead of all the high parts.
fn separate<T: Plain>(
  edit items: [T],
  lows: [Int],
  highs: [Int],
  edit scratch: List<T>,
  edit tally: Tally,
) {
  // The last run's high part is already in its place.
  last = lows.size - 1
  scratch.clear()
  scratch.reserve_exact(highs[..last].sum())

  var from = lows[0], to = lows[0]
  for run in 1..=last {
    scratch.extend(items[from..from + highs[run - 1]])
    from += highs[run - 1]
    items.copy_items(from, to, lows[run])
    tally.add_passes(lows[run], scratch.size)
    (from, to) = (from + lows[run], to + lows[run])
  }

  items[to..from].copy_from(scratch)
}
