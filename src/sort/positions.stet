// Sorts items of any type by way of their positions. Positions are cheap to merge however large the
// items are, and the items stay where they were until the last comparison has been made.

part positions_lemmas

import ../spec/scale { All, Weights, scale_for }
import ../spec/stable { goes_first, has_neighbors_in_order, is_order, is_stable_sort }
import ./indirect_lemmas { indexes, weighs_items }
import ./powersort { Sorter }
import ./runs { Run, first_run }
import ./slice_lemmas
import ./tally { Tally }

// How many steps ahead `rearrange` asks for the memory that it will need.
const lookahead = 24

// `rearrange` passes over this many items at once if they're all in place.
const stride = 16

// A way to store a position. A u32 halves the memory, and an Int serves for any list.
pub trait Position: Plain {
  at(index: Size) -> Self
    claim result.index() == index

  index(self) -> Int
}

pub u32 is Position {
  fn at(index: Size) -> u32 { u32(index) }
  fn index(self) -> Int { self }
}

pub Int is Position {
  fn at(index: Size) -> Int { index }
  fn index(self) -> Int { self }
}

pub fn fit_u32(size: Size) -> Bool { size <= 1 << 32 }

// The positions of a list's items, as they're being sorted. At the end, `order` has the position of
// the item that belongs first, then of the one that belongs second, and so on.
pub data Ranking<P: Position> { order: List<P>, sorter: Sorter<P>, unsorted: All<P> }

pub fn Ranking.new(size: Size) -> Ranking<P> {
  claim result.is_new(size)

  order = List.filled_by(size, index => P.at(index))
  Ranking { unsorted: proof_only(order), order, sorter: Sorter.new() }
}

pub inline fn is_before_at<P: Position, T, E>(
  items: [T],
  a: P,
  b: P,
  before: fn(T, T) -> Bool fails E,
) -> Bool fails E {
  before(items[a.index()], items[b.index()])
}

// Whether a stable sort puts the item at position a ahead of the one at b. It takes one comparison,
// since the positions say who wins a tie.
pub inline fn precedes<T, E>(items: [T], a: Int, b: Int, before: fn(T, T) -> Bool fails E) -> Bool
    fails E {
  claim if succeeds and a != b { result == goes_first(items, a, b, before) }

  before(items[max(a, b)], items[min(a, b)]) == (b < a)
}

// Takes in the run of items that starts at `sorter.end`.
pub fn Ranking.add<P: Position, T, E>(
  edit self,
  items: [T],
  run: Run,
  edit tally: Tally,
  before: fn(T, T) -> Bool fails E,
) fails E {
  spec scale = scale_for(old @unsorted, (a, b) => is_before_at(items, a, b, before))
  spec is_proper = (old self).is_valid(items.size) and 0 < run.size <= items.size - old @sorter.end
  spec is_ready = is_proper
    and is_strict_weak_order(items, before)
    and (old @sorter).has_sorted(scale, old @order)
    and run.starts(items[old @sorter.end..], before)

  claim if succeeds { @sorter.end > old @sorter.end }
  claim if succeeds and is_proper { @is_valid(items.size) }
  claim identical(@unsorted, old @unsorted)
  claim if succeeds and is_ready {
    scale.advances(@order, old @order, tally.inversions - old tally.inversions)
      and @sorter.has_sorted(scale, @order)
  }

  proof if is_ready { indirect_lemmas.positions_fit(@unsorted, items, before) }
  prove if is_ready {
    run.starts(@order[@sorter.end..], (a, b) => is_before_at(items, a, b, before))
  }

  @sorter.add(
    edit @order,
    run,
    edit tally,
    position => items.prefetch(position.index()),
    @unsorted,
    (a, b) => is_before_at(items, a, b, before),
  )
}

// Frees the sorter's scratch list.
fn Ranking.into_order(take self) -> List<P> { take @order }

// Sorts the items, given their first run and a new ranking.
pub fn sort<P: Position, T, E>(
  edit items: [T],
  take ranking: Ranking<P>,
  first: Run,
  edit tally: Tally,
  before: fn(T, T) -> Bool fails E,
) fails E {
  spec unsorted = (old ranking).unsorted
  spec scale = scale_for(unsorted, (a, b) => is_before_at(old items, a, b, before))
  spec is_proper =
    (old ranking).is_new(items.size) and min(items.size, 1) <= first.size <= items.size
  spec is_ready =
    is_proper and is_strict_weak_order(old items, before) and first.starts(old items, before)

  claim if is_proper { is_permutation(items, old items) }
  claim if fails { identical(items, old items) }
  claim if succeeds and is_ready { is_stable_sort(items, old items, before) }

  proof if is_proper { indirect_lemmas.positions_fit(unsorted, items, before) }
  proof if is_ready {
    powersort.sorter_starts(ranking.sorter, scale, ranking.order)
  }

  var run = first
  while ranking.sorter.end < items.size {
    invariant if is_proper {
      ranking.is_valid(items.size) and identical(ranking.unsorted, unsorted)
    }

    invariant if is_proper {
      min(items.size - ranking.sorter.end, 1) <= run.size <= items.size - ranking.sorter.end
    }

    invariant if is_ready {
      ranking.has_sorted(scale, tally.inversions - old tally.inversions)
        and run.starts(items[ranking.sorter.end..], before)
    }

    decreases items.size - ranking.sorter.end

    ranking.add(items, run, edit tally, before)
    run = first_run(items[ranking.sorter.end..], edit tally.comparisons, before)
  }

  spec order = indexes(ranking.order)
  proof if is_proper { ranking_is_order(ranking, items.size) }
  proof if is_ready { ranking_is_done(ranking, scale, items, before) }
  rearrange(edit items, ranking.into_order())
  proof if is_ready { stable.order_sorts(items, old items, order, before) }
}

// Moves the item at order[i] to position i, for every i.
//
// It fills the positions from left to right. Following the permutation's cycles would save the
// second list, but jumps around in memory, and is several times slower on a long list.
pub fn rearrange<P: Position, T>(edit items: [T], take order: List<P>) {
  spec wanted = indexes(old order)
  spec is_proper = is_order(indexes(old order), items.size)

  require order.size == items.size
  claim if is_proper { is_permutation(items, old items) }
  claim if is_proper {
    every at in 0..items.size { identical(items[at], (old items)[wanted[at]]) }
  }

  var destinations = List.filled(items.size, P.at(0)), start = 0
  proof if is_proper { stable.order_has_each_once(wanted) }
  while start < items.size {
    invariant 0 <= start <= items.size and (start % stride == 0 or start == items.size)
    invariant if is_proper {
      destinations.size == items.size and are_noted(destinations, wanted, start)
    }

    end = min(start + stride, items.size)
    if not is_in_place(order[start..end], start) {
      for to in start..end {
        invariant if is_proper {
          destinations.size == items.size and are_noted(destinations, wanted, to)
        }

        destinations[order[to].index()] = P.at(to)
      }
    } else {
      proof if is_proper { stride_stays(wanted, start, end) }
    }

    start = end
  }

  // The positions below `to` are done. From there on, the two lists are each other's inverse.
  proof if is_proper { noted_are_inverse(order, destinations, wanted) }
  start = 0
  while start < items.size {
    invariant 0 <= start <= items.size and (start % stride == 0 or start == items.size)
    invariant if is_proper {
      is_permutation(items, old items) and are_inverse(order, destinations, wanted, start)
    }

    invariant if is_proper { are_waiting(items, old items, order, wanted, start) }

    end = min(start + stride, items.size)
    if not is_in_place(order[start..end], start) {
      proof if is_proper { stride_moves(order, destinations, wanted, start, end) }
      for to in start..end {
        invariant if is_proper {
          is_permutation(items, old items) and are_inverse(order, destinations, wanted, to)
        }

        invariant if is_proper { are_waiting(items, old items, order, wanted, to) }

        if to + lookahead < items.size { items.prefetch(order[to + lookahead].index()) }

        // The item that was in the way now waits where the wanted one was.
        (from, destination) = (order[to], destinations[to])
        items.swap(to, from.index())
        destinations[from.index()] = destination
        order[destination.index()] = from
      }
    } else {
      prove if is_proper {
        every at in start..end {
          order[start..end][at - start].index() == order[at].index() == at
        }
      }
    }

    start = end
  }
}

inline fn is_in_place<P: Position>(order: [P], start: Size) -> Bool {
  claim result == every at, position in order { position.index() == start + at }

  for at, position in order {
    if position.index() != start + at { return false }
  }

  true
}
