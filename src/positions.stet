// Sorts items of any type by way of their positions. Positions are cheap to merge however large the
// items are, and the items stay where they were until the last comparison has been made.

import ./powersort { Sorter }
import ./runs { Run, first_run }
import ./scale { All }
import ./stable { is_order }
import ./tally { Tally }

// How many steps ahead `rearrange` asks for the memory that it will need.
const lookahead = 24

// `rearrange` passes over this many items at once if they're all in place.
const stride = 16

// A way to store a position. A u32 halves the memory, and an Int serves for any list.
pub trait Position: Plain {
  at(index: Size) -> Self
  index(self) -> Int
}

pub u32 is Position {
  fn at(index: Size) -> u32 { u32(index) }
  fn index(self) -> Int { self }
}

pub Int is Position {
  fn at(index: Size) -> Int { index }
  fn index(self) -> Int { self }
}

pub fn fit_u32(size: Size) -> Bool { size <= 1 << 32 }

// The positions of a list's items, as they're being sorted. At the end, `order` has the position of
// the item that belongs first, then of the one that belongs second, and so on.
pub data Ranking<P: Position> { order: List<P>, sorter: Sorter<P>, unsorted: All<P> }

pub fn Ranking.new(size: Size) -> Ranking<P> {
  order = List.filled_by(size, index => P.at(index))
  Ranking { unsorted: proof_only(order), order, sorter: Sorter.new() }
}

// Takes in the run of items that starts at `sorter.end`.
pub fn Ranking.add<P: Position, T, E>(
  edit self,
  items: [T],
  run: Run,
  edit tally: Tally,
  before: fn(T, T) -> Bool fails E,
) fails E {
  claim if succeeds { @sorter.end > old @sorter.end }

  @sorter.add(
    edit @order,
    run,
    edit tally,
    position => items.prefetch(position.index()),
    @unsorted,
    (a, b) => before(items[a.index()], items[b.index()]),
  )
}

// Frees the sorter's scratch list.
fn Ranking.into_order(take self) -> List<P> { take @order }

// Sorts the items, given their first run and a new ranking.
pub fn sort<P: Position, T, E>(
  edit items: [T],
  take ranking: Ranking<P>,
  first: Run,
  edit tally: Tally,
  before: fn(T, T) -> Bool fails E,
) fails E {
  claim is_permutation(items, old items)
  claim if fails { identical(items, old items) }

  var run = first
  while ranking.sorter.end < items.size {
    decreases items.size - ranking.sorter.end

    ranking.add(items, run, edit tally, before)
    run = first_run(items[ranking.sorter.end..], edit tally.comparisons, before)
  }

  rearrange(edit items, ranking.into_order())
}

// Moves the item at order[i] to position i, for every i.
//
// It fills the positions from left to right. Following the permutation's cycles would save the
// second list, but jumps around in memory, and is several times slower on a long list.
pub fn rearrange<P: Position, T>(edit items: [T], take order: List<P>) {
  require order.size == items.size
  claim is_permutation(items, old items)
  tested claim if is_order(order.map(position => position.index()), items.size) {
    every at in 0..items.size { identical(items[at], (old items)[order[at].index()]) }
  }

  var destinations = List.filled(items.size, P.at(0))
  for start in 0..items.size by stride {
    end = min(start + stride, items.size)
    if is_in_place(order[start..end], start) { continue }
    for to in start..end { destinations[order[to].index()] = P.at(to) }
  }

  // The positions below `to` are done. From there on, the two lists are each other's inverse.
  for start in 0..items.size by stride {
    end = min(start + stride, items.size)
    if is_in_place(order[start..end], start) { continue }
    for to in start..end {
      if to + lookahead < items.size { items.prefetch(order[to + lookahead].index()) }

      // The item that was in the way now waits where the wanted one was.
      (from, destination) = (order[to], destinations[to])
      items.swap(to, from.index())
      destinations[from.index()] = destination
      order[destination.index()] = from
    }
  }
}

inline fn is_in_place<P: Position>(order: [P], start: Size) -> Bool {
  for at, position in order {
    if position.index() != start + at { return false }
  }

  true
}
