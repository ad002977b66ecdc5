// Finds where each of a few sorted items belongs in a long sorted run.
//
// Its probes land far apart, so nearly all of them wait for memory. We place the middle item first,
// then those halfway between the ones that are placed, and so on. The searches of each such level
// don't depend on each other, so they go in step, and wait at the same time.

part places_lemmas

import ../plan/rank_lemmas { are_ranks }
import ./tally { counted, no_calls }

// This many searches go in step.
const batch = 64

// A search for one item's place, which is in low..=high. It will next look at `probe`.
data Search { item: Int, low: Int, high: Int, probe: Int }

// The items of one level are `gap` from their placed neighbors, whose places are in `earlier`.
data Level { gap: Size, size: Size, earlier: ProofOnly<List<Int>> }

// Returns, for each of `count` items, how many of the run's `size` items are ahead of it. Whatever
// `is_ahead` says, the answers never fall.
//
// `locate` is given an index in the run, and returns what `is_ahead` needs to find the item there.
// It should also ask for that item's memory.
pub fn find_places<E>(
  count: Size,
  size: Size,
  edit comparisons: Int,
  locate: fn(Int) -> Int,
  is_ahead: fn(located: Int, item: Int) -> Bool fails E,
) -> List<Int> fails E {
  spec is_ready = cannot_fail(is_ahead) and are_in_order(count, size, locate, is_ahead)

  claim if succeeds { result.size == count and are_ranks(result, size) }
  claim if succeeds and is_ready {
    every item, place in result { is_place(item, place, size, locate, is_ahead) }
  }

  var places = List.filled(count, 0), searches = List<Search>()
  searches.reserve_exact(min(batch, count))
  for level in reverse 0..u64(count).bit_width() {
    invariant places.size == count and are_placed(places, 1 << level, size)
    invariant if is_ready { are_found(places, 1 << level, size, locate, is_ahead) }

    place_level(edit places, 1 << level, size, edit searches, edit comparisons, locate, is_ahead)
  }

  proof all_placed(places, size)
  places
}

// Places each item that's halfway between two placed ones, `gap` items from each.
inline fn place_level<E>(
  edit places: [Int],
  gap: Size,
  size: Size,
  edit searches: List<Search>,
  edit comparisons: Int,
  locate: fn(Int) -> Int,
  is_ahead: fn(located: Int, item: Int) -> Bool fails E,
) fails E {
  spec is_proper = are_placed(old places, 2 * gap, size)
  spec is_ready = is_proper
    and cannot_fail(is_ahead)
    and are_in_order(places.size, size, locate, is_ahead)
    and are_found(old places, 2 * gap, size, locate, is_ahead)

  require 0 < gap <= places.size
  claim if succeeds and is_proper { are_placed(places, gap, size) }
  claim if succeeds and is_ready { are_found(places, gap, size, locate, is_ahead) }

  level = Level { gap, size, earlier: proof_only(places) }
  var item = gap - 1
  proof first_is_due(gap)
  while item < places.size {
    invariant if is_proper { is_due(item, gap) and level.has_placed(places, item) }
    invariant if is_ready {
      every other in 0..min(item, places.size) {
        not is_due(other, gap) or is_place(other, places[other], size, locate, is_ahead)
      }
    }

    decreases max(places.size - item, 0)

    spec first = item
    end = min(item + 2 * gap * batch, places.size)
    searches.clear()
    while item < end {
      invariant if is_proper {
        first <= item and is_due(item, gap) and level.has_placed(places, item)
      }

      invariant if is_proper {
        every search in searches { level.allows(search) }
      }

      invariant if is_ready {
        (every search in searches { search.is_open(size, locate, is_ahead) })
          and every other in 0..min(item, places.size) {
            not is_due(other, gap)
              or is_place(other, places[other], size, locate, is_ahead)
              or any search in searches { search.item == other }
          }
      }

      proof if is_proper { neighbors_are_placed(level, item) }
      low = if item < gap { 0 } else { places[item - gap] }
      high = if item + gap < places.size { places[item + gap] } else { size }
      prove if is_ready { brackets(item, low, high, size, locate, is_ahead) }
      places[item] = low
      if low < high {
        searches.push(Search { item, low, high, probe: locate((low + high) / 2) })
      }

      item += 2 * gap
    }

    finish_searches(edit places, level, edit searches, edit comparisons, locate, is_ahead)
  }

  proof if is_proper { level_is_placed(level, places, item) }
}

// Narrows all the searches in step, and writes down where each one ends.
inline fn finish_searches<E>(
  edit places: [Int],
  level: Level,
  edit searches: List<Search>,
  edit comparisons: Int,
  locate: fn(Int) -> Int,
  is_ahead: fn(located: Int, item: Int) -> Bool fails E,
) fails E {
  spec size = level.size
  spec is_proper = level.earlier.size == places.size
    and every search in old searches { level.allows(search) }
  spec is_ready = is_proper
    and cannot_fail(is_ahead)
    and every search in old searches { search.is_open(size, locate, is_ahead) }

  claim if succeeds and is_proper { level.has_moved(places, old places) }
  claim if succeeds and is_ready {
    is_heading(places, [], old places, old searches, size, locate, is_ahead)
  }

  // Each pass at least halves every search.
  for left in reverse 0..u64(level.size).bit_width() {
    invariant if is_proper { level.has_moved(places, old places) }
    invariant if is_proper {
      every search in searches {
        level.allows(search) and search.high - search.low < 1 << left
      }
    }

    invariant if is_ready {
      (every search in searches { search.is_open(size, locate, is_ahead) })
        and is_heading(places, searches, old places, old searches, size, locate, is_ahead)
    }

    if searches.is_empty() { break }
    halve_searches(
      edit places,
      level,
      proof_only(1 << left),
      edit searches,
      edit comparisons,
      locate,
      is_ahead,
    )
  }

  proof if is_proper {
    prove searches.is_empty() by {
      if not searches.is_empty() { prove searches[0].low < searches[0].high }
    }
  }
}

// Halves each search, and drops those that have ended.
inline fn halve_searches<E>(
  edit places: [Int],
  level: Level,
  limit: ProofOnly<Int>,
  edit searches: List<Search>,
  edit comparisons: Int,
  locate: fn(Int) -> Int,
  is_ahead: fn(located: Int, item: Int) -> Bool fails E,
) fails E {
  spec size = level.size
  spec is_proper = level.earlier.size == places.size and every search in old searches {
    level.allows(search) and search.high - search.low < 2 * limit
  }

  spec is_ready = is_proper
    and cannot_fail(is_ahead)
    and every search in old searches { search.is_open(size, locate, is_ahead) }

  claim if succeeds and is_proper { level.has_moved(places, old places) }
  claim if succeeds and is_proper {
    every search in searches { level.allows(search) and search.high - search.low < limit }
  }

  claim if succeeds and is_ready {
    (every search in searches { search.is_open(size, locate, is_ahead) })
      and is_heading(places, searches, old places, old searches, size, locate, is_ahead)
  }

  comparisons += searches.size
  var open = 0, calls = no_calls()
  for at in 0..searches.size {
    invariant calls.count == at
    invariant 0 <= open <= at and searches.size == (old searches).size
    invariant if is_proper {
      every later in at..searches.size { identical(searches[later], (old searches)[later]) }
    }

    invariant if is_proper { level.has_moved(places, old places) }
    invariant if is_proper {
      every search in searches[..open] { level.allows(search) and search.high - search.low < limit }
    }

    invariant if is_ready {
      (every search in searches[..open] {
        brackets(search.item, search.low, search.high, size, locate, is_ahead)
      })
        and is_heading(
          places,
          searches[..open],
          old places,
          (old searches)[..at],
          size,
          locate,
          is_ahead,
        )
    }

    spec kept = searches[..open]
    Search { item, low, high, probe } = searches[at]
    middle = (low + high) / 2
    ahead = Int(counted(is_ahead(probe, item), edit calls))
    (new_low, new_high) = (low + ahead * (middle + 1 - low), middle + ahead * (high - middle))
    prove (new_low, new_high) == if ahead == 1 { (middle + 1, high) } else { (low, middle) }
    prove if is_ready { brackets(item, new_low, new_high, size, locate, is_ahead) }
    places[item] = new_low
    searches[open] = Search { item, low: new_low, high: new_high, probe }
    open += Int(new_low < new_high)
    prove if is_proper {
      every i in 0..kept.size { identical(searches[..open][i], kept[i]) }
    }

    prove if is_proper and new_low < new_high { searches[..open][open - 1].item == item }
  }

  prove comparisons == old comparisons + calls.count  // The sum is the number of calls.
  searches.truncate(open)
  spec narrowed = searches
  for at, edit search in searches {
    invariant searches.size == narrowed.size
    invariant if is_proper {
      every i, other in narrowed { searches[i] == Search { ..other, probe: searches[i].probe } }
    }

    invariant if is_ready {
      every i in 0..at { searches[i].is_open(size, locate, is_ahead) }
    }

    search.probe = locate((search.low + search.high) / 2)
  }
}
