// Finds the stretches of a list that are already in order, or in the opposite order.

pub data Run { size: Size, is_falling: Bool }

// Returns the longest stretch at the front that never falls, or else that strictly falls. A falling
// run can't include a tie, because reversing it would swap the tied items.
pub fn first_run<T, E>(items: [T], edit comparisons: Int, before: fn(T, T) -> Bool fails E) -> Run
    fails E {
  if items.size < 2 { return Run { size: items.size, is_falling: false } }

  is_falling = before(items[1], items[0])
  var size = 2
  while size < items.size and before(items[size], items[size - 1]) == is_falling { size += 1 }

  // Each pair inside the run was compared, and so was the pair that ended it, if one did.
  comparisons += min(size, items.size - 1)
  Run { size, is_falling }
}

// Puts a stretch at the front in order, and returns its size, which is 0 only for an empty list.
pub fn sort_front<T: Plain, E>(
  edit items: [T],
  edit comparisons: Int,
  before: fn(T, T) -> Bool fails E,
) -> Size fails E {
  run = first_run(items, edit comparisons, before)
  if run.is_falling { items[..run.size].reverse() }
  run.size
}
