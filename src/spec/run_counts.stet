// What a list's runs are, in terms of which of its steps fall, and lemmas for counting them.

// The whole list is one rising run, which may have ties.
pub spec fn never_falls<T: Exact>(items: [T], before: fn(T, T) -> Bool) -> Bool {
  every at in 1..items.size { not before(items[at], items[at - 1]) }
}

// The whole list is one falling run.
pub spec fn always_falls<T: Exact>(items: [T], before: fn(T, T) -> Bool) -> Bool {
  every at in 1..items.size { before(items[at], items[at - 1]) }
}

// For each item, whether it belongs before the one on its left.
pub spec fn falls_in<T: Exact>(items: [T], before: fn(T, T) -> Bool) -> [Bool] {
  opaque

  claim result.size == items.size

  range_list(0, items.size).map(at => 0 < at < items.size and before(items[at], items[at - 1]))
}

// A run's first step sets its direction. The next run starts at the first item that goes against
// it.
pub spec fn starts_run(falls: [Bool], at: Int) -> Bool {
  decreases max(at, 0)

  at == 0 or (2 <= at < falls.size and falls[at] != falls[at - 1] and not starts_run(falls, at - 1))
}

pub spec fn starts_falling(falls: [Bool], at: Int) -> Bool {
  starts_run(falls, at) and 0 <= at + 1 < falls.size and falls[at + 1]
}

// This many runs start below `end`, and this many of them fall.
pub spec fn are_counts(falls: [Bool], end: Int, total: Int, falling: Int) -> Bool {
  opaque
  total == range_list(0, end).count(at => starts_run(falls, at))
    and falling == range_list(0, end).count(at => starts_falling(falls, at))
}

// All the steps up to the items in from..to go this way, and the next one doesn't.
pub spec fn goes_on(falls: [Bool], from: Int, to: Int, is_falling: Bool) -> Bool {
  0 <= from <= to <= falls.size
    and (every at in from..to { falls[at] == is_falling })
    and (to == falls.size or falls[to] != is_falling)
}

pub proof fn falls_are<T: Exact>(items: [T], before: fn(T, T) -> Bool) {
  claim every at in 1..items.size {
    falls_in(items, before)[at] == before(items[at], items[at - 1])
  }

  unfold falls_in(items, before)
}

pub proof fn none_counted(falls: [Bool]) { claim are_counts(falls, 0, 0, 0) }

pub proof fn item_counted(falls: [Bool], at: Int, total: Int, falling: Int) {
  require at >= 0, are_counts(falls, at, total, falling)
  claim are_counts(
    falls,
    at + 1,
    total + Int(starts_run(falls, at)),
    falling + Int(starts_falling(falls, at)),
  )

  prove range_list(0, at + 1) == range_list(0, at) + [at]
}

// No run starts in the rest of one that's under way at `at`.
pub proof fn rest_counted(falls: [Bool], at: Int, end: Int, total: Int, falling: Int) {
  require 0 < at < end,
    not starts_run(falls, at),
    at < falls.size,
    goes_on(falls, at, end, falls[at])
  require are_counts(falls, at, total, falling)
  decreases end - at
  claim are_counts(falls, end, total, falling) and (end == falls.size or starts_run(falls, end))

  item_counted(falls, at, total, falling)
  if at + 1 < end { rest_counted(falls, at + 1, end, total, falling) }
}

pub proof fn run_counted(
  falls: [Bool],
  start: Int,
  end: Int,
  is_falling: Bool,
  total: Int,
  falling: Int,
) {
  require start >= 0, starts_run(falls, start), goes_on(falls, start + 1, end, is_falling)
  require end > start + 1 or (end == falls.size and not is_falling)
  require are_counts(falls, start, total, falling)
  claim are_counts(falls, end, total + 1, falling + Int(is_falling))
  claim end == falls.size or starts_run(falls, end)

  item_counted(falls, start, total, falling)
  if end > start + 1 {
    rest_counted(falls, start + 1, end, total + 1, falling + Int(is_falling))
  }
}
