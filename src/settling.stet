// Plans how to settle a table. That's a repair, which first looks whether the rows are one run
// already. If they aren't, the pending rows that it has passed needn't be compared again.

import ./repair { Plan }
import ./runs { Run, first_run }
import ./tally { Tally }

// `pending` has the positions of the pending rows, in order and with no repeats.
pub fn plan_for<T, E>(
  rows: [T],
  pending: [Int],
  edit tally: Tally,
  before: fn(T, T) -> Bool fails E,
) -> Plan fails E {
  // Rows that aren't pending are in order, so with two of those the table can't strictly descend.
  run = if rows.size - pending.size < 2 {
    first_run(rows, edit tally.comparisons, before)
  } else {
    Run { size: rising_size(rows, pending, edit tally.comparisons, before), is_falling: false }
  }

  if run.size < rows.size {
    known = Run { ..run, size: pending.partition_point(position => position < run.size) }
    repair.plan_for(rows, pending, known, edit tally, before)
  } else if run.is_falling {
    reversing(pending, rows.size)
  } else {
    staying(pending, rows.size)
  }
}

// Returns how many rows at the front never fall. It compares just the neighbors of which one is
// pending, and each pair once.
fn rising_size<T, E>(
  rows: [T],
  pending: [Int],
  edit comparisons: Int,
  before: fn(T, T) -> Bool fails E,
) -> Size fails E {
  var size = 1
  for position in pending {
    for at in max(position, size)..min(position + 2, rows.size) {
      comparisons += 1
      if before(rows[at], rows[at - 1]) { return at }
    }

    size = position + 2
  }

  rows.size
}

fn staying(pending: [Int], size: Size) -> Plan {
  old_ranks = repair.ranks_of(pending)
  Plan { kept: size - pending.size, order: pending, old_ranks, new_ranks: old_ranks }
}

// At most one row may be kept, since the kept rows stay in their order.
fn reversing(pending: [Int], size: Size) -> Plan {
  kept = size - pending.size
  old_ranks = repair.ranks_of(pending)
  new_ranks = old_ranks.reversed().map(rank => kept - rank)
  Plan { kept, order: pending.reversed(), old_ranks, new_ranks }
}
