// Searches that count their comparisons. Each looks in from..to for the first position that isn't
// ahead, and returns `to` if they all are. Whatever `is_ahead` says, the answer is in from..=to.

pub fn bisect<E>(
  from: Int,
  to: Int,
  edit comparisons: Int,
  is_ahead: fn(Int) -> Bool fails E,
) -> Int fails E {
  var low = from, high = to
  while low < high {
    middle = low + (high - low) / 2
    comparisons += 1
    if is_ahead(middle) { low = middle + 1 } else { high = middle }
  }

  low
}

// Leaps up from the start, twice as far each time, so an answer near there is found quickly.
pub fn leap_up<E>(
  from: Int,
  to: Int,
  edit comparisons: Int,
  is_ahead: fn(Int) -> Bool fails E,
) -> Int fails E {
  var low = from, probe = from
  while probe < to {
    comparisons += 1
    if not is_ahead(probe) { break }
    low = probe + 1
    probe += low - from
  }

  bisect(low, min(probe, to), edit comparisons, is_ahead)
}

// Leaps down from the end in the same way.
pub fn leap_down<E>(
  from: Int,
  to: Int,
  edit comparisons: Int,
  is_ahead: fn(Int) -> Bool fails E,
) -> Int fails E {
  var high = to, probe = to - 1
  while probe >= from {
    comparisons += 1
    if is_ahead(probe) { break }
    high = probe
    probe -= to - high
  }

  bisect(max(probe + 1, from), high, edit comparisons, is_ahead)
}
