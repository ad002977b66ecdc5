// Finds where each of a few sorted items belongs in a long sorted run.
//
// Its probes land far apart, so nearly all of them wait for memory. We place the middle item first,
// then those halfway between the ones that are placed, and so on. The searches of each such level
// don't depend on each other, so they go in step, and wait at the same time.

// This many searches go in step.
const batch = 64

// A search for one item's place, which is in low..=high. It will next look at `probe`.
data Search { item: Int, low: Int, high: Int, probe: Int }

// Returns, for each of `count` items, how many of the run's `size` items are ahead of it. Whatever
// `is_ahead` says, the answers never fall.
//
// `locate` is given an index in the run, and returns what `is_ahead` needs to find the item there.
// It should also ask for that item's memory.
pub fn find_places<E>(
  count: Size,
  size: Size,
  edit comparisons: Int,
  locate: fn(Int) -> Int,
  is_ahead: fn(located: Int, item: Int) -> Bool fails E,
) -> List<Int> fails E {
  claim if succeeds { result.size == count }

  var places = List.filled(count, 0), searches = List<Search>()
  searches.reserve_exact(min(batch, count))
  for level in reverse 0..u64(count).bit_width() {
    gap = 1 << level
    for first in gap - 1..count by 2 * gap * batch {
      for item in first..min(first + 2 * gap * batch, count) by 2 * gap {
        low = if item < gap { 0 } else { places[item - gap] }
        high = if item + gap < count { places[item + gap] } else { size }
        places[item] = low
        if low < high {
          searches.push(Search { item, low, high, probe: locate((low + high) / 2) })
        }
      }

      // Each pass at least halves every search.
      for _ in 0..u64(size).bit_width() {
        if searches.is_empty() { break }
        comparisons += searches.size
        var open = 0
        for at in 0..searches.size {
          Search { item, low, high, probe } = searches[at]
          middle = (low + high) / 2
          ahead = Int(is_ahead(probe, item))
          (new_low, new_high) = (low + ahead * (middle + 1 - low), middle + ahead * (high - middle))
          places[item] = new_low
          searches[open] = Search { item, low: new_low, high: new_high, probe }
          open += Int(new_low < new_high)
        }

        searches.truncate(open)
        for edit search in searches { search.probe = locate((search.low + search.high) / 2) }
      }
    }
  }

  places
}
