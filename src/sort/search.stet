// Searches that count their comparisons. Each looks in from..to for the first position that isn't
// ahead, and returns `to` if they all are. Whatever `is_ahead` says, the answer is in from..=to.

// A leap that passes fewer items than this saves no comparisons.
const useful_leap = 4

const max_patience = 32

// How many positions a scan tries one by one before it leaps.
pub type Patience = Int where 0 <= it <= max_patience

// The position just below `at` is ahead, and `at` isn't, as far as they're in the range.
pub spec fn is_boundary(at: Int, from: Int, to: Int, is_ahead: fn(Int) -> Bool) -> Bool {
  (at == from or is_ahead(at - 1)) and (at == to or not is_ahead(at))
}

pub inline fn bisect<E>(
  from: Size,
  to: Size,
  edit comparisons: Int,
  is_ahead: fn(Int) -> Bool fails E,
) -> Int fails E {
  require from <= to
  claim if succeeds { from <= result <= to }
  claim if succeeds { is_boundary(result, from, to, is_ahead) }

  var low = from, high = to
  while low < high {
    invariant from <= low <= high <= to
    invariant (low == from or is_ahead(low - 1)) and (high == to or not is_ahead(high))

    middle = low + (high - low) / 2
    comparisons += 1
    if is_ahead(middle) { low = middle + 1 } else { high = middle }
  }

  low
}

// Leaps up from the start, twice as far each time, so an answer near there is found quickly.
pub inline fn leap_up<E>(
  from: Size,
  to: Size,
  edit comparisons: Int,
  is_ahead: fn(Int) -> Bool fails E,
) -> Int fails E {
  require from <= to
  claim if succeeds { from <= result <= to }
  claim if succeeds { is_boundary(result, from, to, is_ahead) }

  var low = from, probe = from
  while probe < to {
    invariant from <= low <= to and low <= probe
    invariant low == from or is_ahead(low - 1)

    comparisons += 1
    if not is_ahead(probe) { break }
    low = probe + 1
    probe += low - from
  }

  bisect(low, min(probe, to), edit comparisons, is_ahead)
}

// Leaps down from the end in the same way.
pub inline fn leap_down<E>(
  from: Size,
  to: Size,
  edit comparisons: Int,
  is_ahead: fn(Int) -> Bool fails E,
) -> Int fails E {
  require from <= to
  claim if succeeds { from <= result <= to }
  claim if succeeds { is_boundary(result, from, to, is_ahead) }
  claim if succeeds and result < to { not is_ahead(to - 1) }

  var high = to, probe = to - 1
  while probe >= from {
    invariant from <= high <= to and probe < high
    invariant if high == to { probe == to - 1 } else { not is_ahead(high) and not is_ahead(to - 1) }

    comparisons += 1
    if is_ahead(probe) { break }
    high = probe
    probe -= to - high
  }

  bisect(max(probe + 1, from), high, edit comparisons, is_ahead)
}

// Steps up from the start, and leaps when its patience runs out.
pub inline fn scan_up<E>(
  from: Size,
  to: Size,
  edit patience: Patience,
  edit comparisons: Int,
  is_ahead: fn(Int) -> Bool fails E,
) -> Int fails E {
  require from <= to
  claim if succeeds { from <= result <= to }
  claim if succeeds { is_boundary(result, from, to, is_ahead) }

  limit = min(from + patience, to)
  for at in from..limit {
    comparisons += 1
    if not is_ahead(at) { return at }
  }

  if limit == to { return to }
  found = leap_up(limit, to, edit comparisons, is_ahead)
  patience = after_leap(patience, found - limit)
  found
}

// Steps down from the end in the same way.
pub inline fn scan_down<E>(
  from: Size,
  to: Size,
  edit patience: Patience,
  edit comparisons: Int,
  is_ahead: fn(Int) -> Bool fails E,
) -> Int fails E {
  require from <= to
  claim if succeeds { from <= result <= to }
  claim if succeeds { is_boundary(result, from, to, is_ahead) }

  limit = max(to - patience, from)
  for at in reverse limit..to {
    comparisons += 1
    if is_ahead(at) { return at + 1 }
  }

  if limit == from { return from }
  found = leap_down(from, limit, edit comparisons, is_ahead)
  patience = after_leap(patience, limit - found)
  found
}

// Leaps come sooner while they pay, and later while they don't.
fn after_leap(patience: Patience, distance: Int) -> Patience {
  if distance >= useful_leap { patience / 2 } else { min(patience + 1, max_patience) }
}
