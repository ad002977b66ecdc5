// Plans how to settle a table the other way round. The rows are settled in their old order, and
// then taken from the back. Tied rows are taken together, so that they stay as they stood.

import ./repair { Plan }
import ./settling
import ./tally { Tally }

// `before` is the opposite of the comparison that the rows which aren't `pending` are in order by.
// The plan moves every row.
pub fn plan_for<T, E>(
  rows: [T],
  pending: [Int],
  edit tally: Tally,
  before: fn(T, T) -> Bool fails E,
) -> Plan fails E {
  var old_order = List.filled_by(rows.size, position => position)
  settling.plan_for(rows, pending, edit tally, (a, b) => before(b, a)).apply(edit old_order)
  moving_all(reversed_but_for_ties(rows, old_order, edit tally.comparisons, before))
}

// Turns the positions of the rows in their old order into those in the new.
fn reversed_but_for_ties<T, E>(
  rows: [T],
  old_order: [Int],
  edit comparisons: Int,
  before: fn(T, T) -> Bool fails E,
) -> List<Int> fails E {
  var order = List<Int>(), end = old_order.size
  for start in reverse 1..old_order.size {
    comparisons += 1
    if before(rows[old_order[start]], rows[old_order[start - 1]]) {
      order.extend(old_order[start..end])
      end = start
    }
  }

  order.extend(old_order[..end])
  order
}

// No row is kept, so the order can be any.
fn moving_all(take order: List<Int>) -> Plan {
  zeros = List.filled(order.size, 0)
  Plan { kept: 0, order, old_ranks: zeros, new_ranks: zeros }
}
