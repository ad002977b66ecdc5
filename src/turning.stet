// Plans how to settle a table the other way round. The rows are settled in their old order, and
// then taken from the back. Tied rows are taken together, so that they stay as they stood.

import ./repair { Plan }
import ./runs { Run, first_run }
import ./settling
import ./tally { Tally }

// `before` is the opposite of the comparison that the rows which aren't `pending` are in order by.
// The plan moves every row.
pub fn plan_for<T, E>(
  rows: [T],
  pending: [Int],
  edit tally: Tally,
  before: fn(T, T) -> Bool fails E,
) -> Plan fails E {
  // Rows that are one run needn't be settled first. With none pending, that's free anyway.
  run = if pending.is_empty() {
    Run { size: 0, is_falling: false }
  } else {
    first_run(rows, edit tally.comparisons, before)
  }

  var order = List.filled_by(rows.size, position => position)
  if run.size < rows.size {
    settling.plan_for(rows, pending, edit tally, (a, b) => before(b, a)).apply(edit order)
    order = reversed_but_for_ties(rows, order, run, edit tally.comparisons, before)
  } else if run.is_falling {
    order.reverse()
  }

  moving_all(order)
}

// Turns the positions of the rows in their old order into those in the new.
fn reversed_but_for_ties<T, E>(
  rows: [T],
  old_order: [Int],
  known: Run,
  edit comparisons: Int,
  before: fn(T, T) -> Bool fails E,
) -> List<Int> fails E {
  var order = List<Int>(), end = old_order.size
  for start in reverse 1..old_order.size {
    if differ(rows, old_order[start - 1], old_order[start], known, edit comparisons, before) {
      order.extend(old_order[start..end])
      end = start
    }
  }

  order.extend(old_order[..end])
  order
}

// Whether the rows at a and b, which the old order has one after the other, aren't tied. The rows
// at the front are `known` to make a run, so they aren't compared again.
inline fn differ<T, E>(
  rows: [T],
  a: Int,
  b: Int,
  known: Run,
  edit comparisons: Int,
  before: fn(T, T) -> Bool fails E,
) -> Bool fails E {
  if b < a { return true }  // Settling wouldn't have swapped a tie.
  if b < known.size { return known.is_falling }

  comparisons += 1
  before(rows[b], rows[a])
}

// No row is kept, so the order can be any.
fn moving_all(take order: List<Int>) -> Plan {
  zeros = List.filled(order.size, 0)
  Plan { kept: 0, order, old_ranks: zeros, new_ranks: zeros }
}
