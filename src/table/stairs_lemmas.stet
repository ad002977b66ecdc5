// What it means for rows to make stairs, and the lemmas for the proof that they can be sorted.

part of stairs

// The rows that aren't pending make stairs: if any two fall, so do any two that span them.
pub spec fn are_stairs_except<T: Exact>(
  rows: [T],
  pending: [Bool],
  before: fn(T, T) -> Bool,
) -> Bool {
  pending.size == rows.size and every k in 0..rows.size {
    every j in 0..k {
      every i in 0..j {
        if before(rows[j], rows[i]) or before(rows[k], rows[j]) {
          pending[i] or pending[j] or pending[k] or before(rows[k], rows[i])
        }
      }
    }
  }
}

// The row at the jth position belongs before the one at the ith.
pub spec fn is_fall<T: Exact>(
  rows: [T],
  positions: [Int],
  i: Int,
  j: Int,
  before: fn(T, T) -> Bool,
) -> Bool {
  0 <= i < j < positions.size
    and 0 <= positions[i] < rows.size
    and 0 <= positions[j] < rows.size
    and before(rows[positions[j]], rows[positions[i]])
}

spec fn ends_step<T: Exact>(
  rows: [T],
  positions: [Int],
  end: Int,
  before: fn(T, T) -> Bool,
) -> Bool {
  end == 0 or end == positions.size or is_fall(rows, positions, end - 1, end, before)
}

pub spec fn is_run_at<T: Exact>(
  rows: [T],
  positions: [Int],
  from: Int,
  to: Int,
  is_falling: Bool,
  before: fn(T, T) -> Bool,
) -> Bool {
  every at in from + 1..to { is_fall(rows, positions, at - 1, at, before) == is_falling }
}

// Each row starts a step, or is on that of the row before it.
spec fn are_starts(starts: [Int]) -> Bool {
  every at, start in starts {
    0 <= start <= at and starts[start] == start and (start == at or start == starts[at - 1])
  }
}

// The rows fall from each step to any later one, and never within a step.
pub spec fn are_steps<T: Exact>(
  starts: [Int],
  rows: [T],
  positions: [Int],
  before: fn(T, T) -> Bool,
) -> Bool {
  every j in 0..starts.size {
    every i in 0..j { is_fall(rows, positions, i, j, before) == (i < starts[j]) }
  }
}

// They could be at the front of a list of this size.
pub spec fn Stairs.is_valid(self, size: Int) -> Bool {
  @size <= @starts.size <= size
    and are_starts(@starts)
    and every at in @size..@starts.size { @starts[at] == @size }
}

// They give `falls` the right answers about these rows.
pub spec fn Stairs.are_true<T: Exact>(self, rows: [T], before: fn(T, T) -> Bool) -> Bool {
  @starts.size <= rows.size
    and (every b in 1..rows.size {
      if b == @size or b == @starts.size { before(rows[b], rows[b - 1]) }
    })
    and every b in 0..@starts.size {
      every a in 0..b {
        if b < @size or a >= @starts[b] { before(rows[b], rows[a]) == (a < @starts[b]) }
      }
    }
}

// The steps below `end`, with the last one first.
pub spec fn from_the_back(starts: [Int], positions: [Int], end: Int) -> [Int] {
  decreases max(end, 0)

  if not (0 < end <= starts.size <= positions.size and 0 <= starts[end - 1] < end) { return [] }
  positions[starts[end - 1]..end] + from_the_back(starts, positions, starts[end - 1])
}

pub proof fn positions_rise(positions: [Int], size: Int) {
  require are_positions(positions, size)
  claim every j in 0..positions.size {
    every i in 0..j { positions[i] < positions[j] }
  }
}

pub proof fn falls_in_rest<T: Exact>(
  rows: [T],
  positions: [Int],
  start: Int,
  before: fn(T, T) -> Bool,
) {
  spec rest = positions[start..]

  require 0 <= start <= positions.size, are_positions(positions, rows.size)

  claim are_positions(rest, rows.size)
  claim every at in 1..rest.size {
    is_fall(rows, rest, at - 1, at, before)
      == is_fall(rows, positions, start + at - 1, start + at, before)
  }
}

proof fn step_rises<T: Exact>(
  rows: [T],
  positions: [Int],
  i: Int,
  j: Int,
  before: fn(T, T) -> Bool,
) {
  require is_strict_weak_order(rows, before), are_positions(positions, rows.size)
  require 0 <= i <= j < positions.size, is_run_at(rows, positions, i, j + 1, false, before)
  decreases j
  claim not is_fall(rows, positions, i, j, before)

  if i < j - 1 {
    step_rises(rows, positions, i, j - 1, before)
    falls_are_consistent(rows, positions, i, j - 1, j, before)
  }
}

proof fn falls_are_consistent<T: Exact>(
  rows: [T],
  positions: [Int],
  i: Int,
  j: Int,
  k: Int,
  before: fn(T, T) -> Bool,
) {
  spec (first, second) =
    (is_fall(rows, positions, i, j, before), is_fall(rows, positions, j, k, before))

  require is_strict_weak_order(rows, before), are_positions(positions, rows.size)
  require 0 <= i <= j <= k < positions.size

  claim if first == second { is_fall(rows, positions, i, k, before) == first }
}

proof fn step_fits<T: Exact>(
  starts: [Int],
  earlier: [Int],
  rows: [T],
  positions: [Int],
  before: fn(T, T) -> Bool,
) {
  spec (above, start, end) = (earlier.last() else 0, earlier.size, starts.size)

  require is_strict_weak_order(rows, before), are_positions(positions, rows.size)
  require start < end <= positions.size, are_starts(earlier)
  require every at in 0..end {
    starts[at] == if at < start { earlier[at] } else { start }
  }

  require are_steps(earlier, rows, positions, before)
  require is_run_at(rows, positions, start, end, false, before)
  require start == 0 or is_fall(rows, positions, above, end - 1, before)

  claim are_steps(starts, rows, positions, before)

  prove every j in start..end {
    every i in start..j { not is_fall(rows, positions, i, j, before) }
  } by {
    step_rises(rows, positions, i, j, before)
  }

  prove every i in 0..above { is_fall(rows, positions, i, end - 1, before) } by {
    prove earlier[above] == above and is_fall(rows, positions, i, above, before)
    falls_are_consistent(rows, positions, i, above, end - 1, before)
  }

  prove every i in above..start { is_fall(rows, positions, i, end - 1, before) } by {
    step_is_whole(earlier, i, start - 1)
    falls_are_consistent(rows, positions, above, i, end - 1, before)
  }

  prove every j in start..end {
    every i in 0..start { is_fall(rows, positions, i, j, before) }
  } by {
    falls_are_consistent(rows, positions, i, j, end - 1, before)
  }
}

// What was found at the front of the whole table can be relied on later.
pub proof fn front_is_true<T: Exact>(
  front: Stairs,
  rows: [T],
  all: [Int],
  before: fn(T, T) -> Bool,
) {
  require is_strict_weak_order(rows, before), all == range_list(0, rows.size)
  require front.is_valid(rows.size), are_steps(front.starts[..front.size], rows, all, before)
  require is_run_at(rows, all, front.size, front.starts.size, false, before)
  require ends_step(rows, all, front.size, before), ends_step(rows, all, front.starts.size, before)
  claim front.are_true(rows, before)

  prove every b in 0..front.size {
    every a in 0..b { before(rows[b], rows[a]) == (a < front.starts[b]) }
  } by {
    prove is_fall(rows, all, a, b, before) == (a < front.starts[..front.size][b])
  }

  prove every b in front.size..front.starts.size {
    every a in front.size..b { not before(rows[b], rows[a]) }
  } by {
    step_rises(rows, all, a, b, before)
  }
}

// Taking the steps from the back sorts them, and ends with the last row of the first step.
pub proof fn stairs_sort<T: Exact>(
  starts: [Int],
  end: Int,
  rows: [T],
  positions: [Int],
  before: fn(T, T) -> Bool,
) {
  spec order = from_the_back(starts, positions, end)

  require 0 <= end <= starts.size <= positions.size, are_starts(starts)
  require are_positions(positions, rows.size), are_steps(starts[..end], rows, positions, before)
  decreases end

  claim order.size == end and (end == 0 or order[0] == positions[starts[end - 1]])
  claim has_neighbors_in_order(order, rows, before)

  if end > 0 {
    start = starts[end - 1]
    positions_rise(positions, rows.size)
    stairs_sort(starts, start, rows, positions, before)
    prove every at in start..end { starts[at] == start } by { step_is_whole(starts, at, end - 1) }
    prove is_run_at(rows, positions, start, end, false, before)
    prove has_neighbors_in_order(positions[start..end], rows, before)
    prove start == 0 or is_fall(rows, positions, starts[start - 1], end - 1, before)
  }
}

proof fn step_is_whole(starts: [Int], at: Int, last: Int) {
  require are_starts(starts), 0 <= last < starts.size, starts[last] <= at <= last
  decreases last
  claim starts[at] == starts[last]

  if at < last { step_is_whole(starts, at, last - 1) }
}
