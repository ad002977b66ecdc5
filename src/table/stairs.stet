// How a table looks to the comparison that it's about to be turned by.
//
// The rows that tie in the reversed keys are in order already, and make a *step*. Each step belongs
// wholly before the one that it follows, so the steps go down like *stairs*. To sort them, it's
// enough to find where the rows fall, and take the steps from the back.

part stairs_lemmas

import ../plan/rank_lemmas { are_positions }
import ../spec/stable { has_neighbors_in_order }

// The first `size` rows of a list make stairs. If there are more, the next step doesn't fit.
pub data Stairs {
  size: Size = 0,
  // Where each row's step starts, up to the end of the one that doesn't fit.
  starts: List<Int> = [],
}

// What a turn knows about a table's rows without comparing them.
pub data Known {
  pending: [Bool],            // The rows that aren't pending are trusted to make stairs.
  front: Stairs = Stairs {},  // The stairs at the front of the whole table, once they're found.
}

// Finds the stairs at the front of the rows at these positions. It doesn't ask what's `known`, or
// whether the first `rising` of these rows are in order.
pub fn first_stairs<T, E>(
  rows: [T],
  positions: [Int],
  known: Known,
  edit comparisons: Int,
  before: fn(T, T) -> Bool fails E,
  rising: Int = 0,
) -> Stairs fails E {
  spec are_trusted = every position in positions { known.pending.get(position) == false }
  spec is_informed = are_positions(positions, rows.size) and known.front.are_true(rows, before)
  spec never_fall = is_informed and is_run_at(rows, positions, 0, positions.size, false, before)
  spec always_fall =
    is_informed and rising == 0 and is_run_at(rows, positions, 0, positions.size, true, before)
  spec is_ready = is_informed
    and is_strict_weak_order(rows, before)
    and are_stairs_except(rows, known.pending, before)
    and is_run_at(rows, positions, 0, rising, false, before)
  spec pairs = max(positions.size - 1, 0)

  require rising <= positions.size
  claim if succeeds {
    result.is_valid(positions.size) and result.size >= min(positions.size, 1)
  }

  claim if succeeds and is_ready {
    are_steps(result.starts[..result.size], rows, positions, before)
      and is_run_at(rows, positions, result.size, result.starts.size, false, before)
  }

  claim if succeeds and is_informed {
    ends_step(rows, positions, result.size, before)
      and ends_step(rows, positions, result.starts.size, before)
  }

  claim if succeeds and are_trusted {
    result.size == positions.size and comparisons - old comparisons <= pairs
  }

  claim if succeeds and (never_fall or always_fall) {
    result.size == positions.size and comparisons - old comparisons <= pairs
  }

  var starts = List<Int>()
  while starts.size < positions.size {
    invariant starts.size <= positions.size and are_starts(starts)
    invariant starts.is_empty() or rising <= starts.size
    invariant if are_trusted { comparisons - old comparisons <= min(starts.size, pairs) }
    invariant if is_ready { are_steps(starts, rows, positions, before) }
    invariant if is_informed { ends_step(rows, positions, starts.size, before) }

    invariant if always_fall {
      starts.is_empty() or starts[starts.size - 1] == starts.size - 1
    }

    invariant if never_fall or always_fall {
      comparisons - old comparisons <= min(starts.size, pairs)
    }

    decreases positions.size - starts.size

    spec earlier = starts
    (above, start) = (starts.last() else 0, starts.size)
    end = next_fall(rows, positions, max(start + 1, rising), known.front, edit comparisons, before)
    starts.grow_to(end, start)

    // The step fits if its last row belongs before the first of the step above. The rows fall where
    // the two steps meet, which decides it if each has just one row. It also does if the four rows
    // at the steps' ends aren't pending: those make stairs, so if the inner two fall, so do the
    // outer two. The rows inside a step don't matter, since they're in order between its ends.
    (first, last) = (positions[above], positions[end - 1])
    is_in_doubt = start > 0
      and end - above > 2
      and (known.pending[first]
        or known.pending[positions[start - 1]]
        or known.pending[positions[start]]
        or known.pending[last])
    if is_in_doubt and not falls(rows, first, last, known.front, edit comparisons, before) {
      return Stairs { size: start, starts }
    }

    proof if is_ready { positions_rise(positions, rows.size) }
    proof if is_ready {
      prove start == 0 or is_fall(rows, positions, above, end - 1, before)
      step_fits(starts, earlier, rows, positions, before)
    }
  }

  Stairs { size: starts.size, starts }
}

// Returns the first index from `from` on whose row belongs before the one that it follows.
inline fn next_fall<T, E>(
  rows: [T],
  positions: [Int],
  from: Int,
  front: Stairs,
  edit comparisons: Int,
  before: fn(T, T) -> Bool fails E,
) -> Int fails E {
  spec is_informed = are_positions(positions, rows.size) and front.are_true(rows, before)

  require 0 < from <= positions.size
  claim if succeeds {
    from <= result <= positions.size
      and comparisons - old comparisons <= min(result + 1, positions.size) - from
  }

  claim if succeeds and is_informed {
    is_run_at(rows, positions, from - 1, result, false, before)
      and ends_step(rows, positions, result, before)
  }

  for at in from..positions.size {
    invariant comparisons - old comparisons <= at - from
    invariant if is_informed { is_run_at(rows, positions, from - 1, at, false, before) }

    if falls(rows, positions[at - 1], positions[at], front, edit comparisons, before) { return at }
  }

  positions.size
}

// Whether the row at b belongs before the earlier one at a. They're only compared if that isn't
// known from the stairs at the `front` of the table.
pub inline fn falls<T, E>(
  rows: [T],
  a: Int,
  b: Int,
  front: Stairs,
  edit comparisons: Int,
  before: fn(T, T) -> Bool fails E,
) -> Bool fails E {
  claim comparisons - old comparisons <= 1
  claim if succeeds and 0 <= a < b < rows.size and front.are_true(rows, before) {
    result == before(rows[b], rows[a])
  }

  if front.starts.get(b) is some(start) and (b < front.size or a >= start) { return a < start }
  if b == a + 1 and (b == front.size or b == front.starts.size) { return true }

  comparisons += 1
  before(rows[b], rows[a])
}

// Returns the positions that make the stairs, in the order of their rows.
pub fn Stairs.sorted(self, positions: [Int]) -> List<Int> {
  spec is_proper = @is_valid(positions.size)

  claim if is_proper { is_permutation(result, positions[..@size]) }
  claim if is_proper { result == from_the_back(@starts, positions, @size) }

  var order = List<Int>(), end = @size
  for start in reverse 0..@size {
    invariant start <= end <= @size
    invariant if is_proper {
      start == end or (start > 0 and @starts[start - 1] == @starts[end - 1])
    }

    invariant if is_proper { is_permutation(order, positions[end..@size]) }
    invariant if is_proper {
      order + from_the_back(@starts, positions, end) == from_the_back(@starts, positions, @size)
    }

    if @starts[start] == start {
      order.extend(positions[start..end])
      end = start
    }
  }

  order
}
