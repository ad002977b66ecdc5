// This file is only here for its proofs. A function that takes a comparison is proved for the ones
// that the package gives it, so these give it comparisons that can stand for any other.
import ./nearsort { Table }

pub data Row { id: Int, name: Text }

// Any comparison that always gives the same answer for the same rows can be written as an `order`,
// which lists the pairs of ids that it says yes to.
pub fn is_listed(order: Set<(Int, Int)>, a: Row, b: Row) -> Bool { order.has((a.id, b.id)) }

// If the order is consistent, the result is the one that the standard library's stable sort gives.
pub fn sort_both_ways(rows: [Row], order: Set<(Int, Int)>) -> (List<Row>, List<Row>) {
  claim result.0.size == rows.size
  claim if is_strict_weak_order(rows, (a, b) => is_listed(order, a, b)) {
    identical(result.0, result.1)
  }

  ours = nearsort.sorted(copy rows, (a, b) => is_listed(order, a, b)).items
  var standard = copy rows
  standard.sort_with((a, b) => is_listed(order, a, b))
  proof if is_strict_weak_order(rows, (a, b) => is_listed(order, a, b)) {
    stable_sorts_agree(ours, standard, rows, (a, b) => is_listed(order, a, b))
  }

  (ours, standard)
}

// The next three need no claims. Making the calls is what has the callees' claims proved for any
// order.
pub fn sort_plain_by_order(edit numbers: [Int], order: Set<(Int, Int)>) {
  nearsort.sort_plain(edit numbers, (a, b) => order.has((a, b)))
}

pub fn repair_by_order(edit rows: [Row], changed: [Int], order: Set<(Int, Int)>) {
  nearsort.repair(edit rows, changed, (a, b) => is_listed(order, a, b))
}

pub fn measure_by_order(rows: [Row], order: Set<(Int, Int)>) -> (nearsort.Runs, nearsort.Disorder) {
  runs = nearsort.count_runs(rows, (a, b) => is_listed(order, a, b))
  (runs, nearsort.measure(rows, (a, b) => is_listed(order, a, b)))
}

pub data OutOfAnswers {}

// This comparison ignores the rows, and may give any answers in any order, or fail at any point.
pub fn sort_by_script(edit rows: [Row], edit answers: List<Bool>) {
  claim terminates
  claim is_permutation(rows, old rows)
  claim if fails { identical(rows, old rows) }

  nearsort.sort(edit rows, (_, _) => answers.pop() else fail OutOfAnswers {})
}

pub fn sorted_by_script(rows: [Row], edit answers: List<Bool>) -> List<Row> {
  claim terminates
  claim if succeeds { is_permutation(result, rows) }

  nearsort.sorted(copy rows, (_, _) => answers.pop() else fail OutOfAnswers {}).items
}

pub fn sort_plain_by_script(edit numbers: [Int], edit answers: List<Bool>) {
  claim terminates
  claim is_permutation(numbers, old numbers)

  nearsort.sort_plain(edit numbers, (_, _) => answers.pop() else false)
}

pub fn repair_by_script(edit rows: [Row], changed: [Int], edit answers: List<Bool>) {
  claim terminates
  claim is_permutation(rows, old rows)
  claim if fails { identical(rows, old rows) }

  nearsort.repair(edit rows, changed, (_, _) => answers.pop() else fail OutOfAnswers {})
}

pub fn measure_by_script(rows: [Row], edit answers: List<Bool>) -> nearsort.Disorder {
  claim terminates

  nearsort.measure(rows, (_, _) => answers.pop() else fail OutOfAnswers {})
}

pub fn count_runs_by_script(rows: [Row], edit answers: List<Bool>) -> nearsort.Runs {
  claim terminates

  nearsort.count_runs(rows, (_, _) => answers.pop() else fail OutOfAnswers {})
}

pub type Edit = replace(Int, Row) | insert(Int, Row) | push(Row) | remove(Int)

// No edit, even one that's refused, can leave a row out of order and not pending.
pub fn make_edit(edit table: Table<Row>, change: Edit, order: Set<(Int, Int)>) {
  claim if is_sound(old table, order) { is_sound(table, order) }

  match change {
    :replace(position, row) => table.replace(position, row)
    :insert(position, row) => table.insert(position, row)
    :push(row) => table.push(row)
    :remove(position) => table.remove(position)
  }
}

pub spec fn is_sound(table: Table<Row>, order: Set<(Int, Int)>) -> Bool {
  table.is_valid() and table.is_in_order((a, b) => is_listed(order, a, b))
}

// A table's whole life: any rows, and any edits before each settling. As long as the comparison is
// consistent, each settling gives what the standard library's stable sort does.
pub fn settles_as_sort(
  rows: [Row],
  rounds: [List<Edit>],
  order: Set<(Int, Int)>,
) -> ProofOnly<Bool> {
  claim result

  var table = Table.new(copy rows)
  spec var was_consistent = true
  spec var has_agreed = true
  for edits in rounds {
    invariant if was_consistent { is_sound(table, order) and has_agreed }

    for change in edits {
      make_edit(edit table, change, order) catch _ {}  // A refused edit is passed over.
    }

    spec edited = table.rows
    spec was_consistent =
      was_consistent and is_strict_weak_order(edited, (a, b) => is_listed(order, a, b))
    var standard = copy table.rows
    standard.sort_with((a, b) => is_listed(order, a, b))
    table.settle((a, b) => is_listed(order, a, b))
    proof if was_consistent {
      stable_sorts_agree(table.rows, standard, edited, (a, b) => is_listed(order, a, b))
    }

    spec has_agreed = has_agreed and identical(table.rows, standard)
  }

  proof_only(not was_consistent or has_agreed)
}

// `leading` compares rows by some of their first keys. Where those differ, they decide `order`, and
// `turned` says the opposite. Where they tie, `turned` says what `order` does.
pub spec fn reverses_keys(
  rows: [Row],
  order: Set<(Int, Int)>,
  leading: Set<(Int, Int)>,
  turned: Set<(Int, Int)>,
) -> Bool {
  is_strict_weak_order(rows, (a, b) => is_listed(leading, a, b)) and every a in rows {
    every b in rows {
      if is_listed(leading, a, b) or is_listed(leading, b, a) {
        is_listed(order, a, b) == is_listed(leading, a, b)
          and is_listed(turned, a, b) == is_listed(leading, b, a)
      } else {
        is_listed(turned, a, b) == is_listed(order, a, b)
      }
    }
  }
}

// A turn gives what the standard library's stable sort does too, whether it reverses all the keys
// or just the leading ones. It leaves the table sound in its new order, so edits, settlings and
// turns can go on from there.
pub fn turn_as_sort(
  edit table: Table<Row>,
  order: Set<(Int, Int)>,
  leading: Set<(Int, Int)>,
  turned: Set<(Int, Int)>,
) -> List<Row> {
  spec rows = (old table).rows
  spec is_opposite = every a in rows {
    every b in rows { is_listed(turned, a, b) == is_listed(order, b, a) }
  }

  spec is_ready = is_sound(old table, order)
    and is_strict_weak_order(rows, (a, b) => is_listed(turned, a, b))
    and (is_opposite or reverses_keys(rows, order, leading, turned))

  claim if is_ready { identical(table.rows, result) and is_sound(table, turned) }

  proof if is_ready and not is_opposite { reversed_keys_can_turn(table, order, leading, turned) }
  prove if is_ready { table.can_turn((a, b) => is_listed(turned, a, b)) }
  var standard = copy table.rows
  standard.sort_with((a, b) => is_listed(turned, a, b))
  table.turn((a, b) => is_listed(turned, a, b))
  proof if is_ready {
    stable_sorts_agree(table.rows, standard, rows, (a, b) => is_listed(turned, a, b))
  }

  standard
}

proof fn reversed_keys_can_turn(
  table: Table<Row>,
  order: Set<(Int, Int)>,
  leading: Set<(Int, Int)>,
  turned: Set<(Int, Int)>,
) {
  spec (rows, pending) = (table.rows, table.pending())

  require is_sound(table, order), reverses_keys(rows, order, leading, turned)

  claim table.can_turn((a, b) => is_listed(turned, a, b))

  // Two rows that aren't pending fall just if their leading keys differ.
  prove every j in 0..rows.size {
    every i in 0..j {
      if not (pending[i] or pending[j]) {
        not is_listed(leading, rows[j], rows[i])
          and is_listed(turned, rows[j], rows[i]) == is_listed(leading, rows[i], rows[j])
      }
    }
  }
}

pub fn settle_by_script(edit table: Table<Row>, edit answers: List<Bool>) -> Int {
  claim terminates
  claim if (old table).is_valid() {
    table.is_valid() and is_permutation(table.rows, (old table).rows)
  }

  claim if fails { identical(table, old table) }
  claim if (old table).is_valid() and (old table).pending_count() == 0 { succeeds and result == 0 }

  table.settle((_, _) => answers.pop() else fail OutOfAnswers {}).comparisons
}

// Whatever the answers, the moves are true: a copy of the rows that they rearrange is the settled
// table, and the row at any position is where they say that it went.
pub fn moves_by_script(
  edit table: Table<Row>,
  position: Int,
  edit answers: List<Bool>,
) -> (List<Row>, Int) {
  spec is_proper = (old table).is_valid() and 0 <= position < (old table).rows.size

  claim if is_proper { succeeds or fails OutOfAnswers }
  claim if succeeds and is_proper {
    identical(result.0, table.rows) and identical(table.rows[result.1], (old table).rows[position])
  }

  var column = copy table.rows
  moves = table.settle((_, _) => answers.pop() else fail OutOfAnswers {}).moves
  moves.rearrange(edit column)
  (column, moves.destination(position))
}

// Whatever the answers, a turn loses no row, its moves are true, and its failure changes nothing.
pub fn turn_by_script(
  edit table: Table<Row>,
  position: Int,
  edit answers: List<Bool>,
) -> (List<Row>, Int) {
  spec is_proper = (old table).is_valid() and 0 <= position < (old table).rows.size

  claim terminates
  claim if (old table).is_valid() {
    table.is_valid() and is_permutation(table.rows, (old table).rows)
  }

  claim if is_proper {
    succeeds or (fails OutOfAnswers and identical(table, old table))
  }

  claim if succeeds and is_proper {
    identical(result.0, table.rows) and identical(table.rows[result.1], (old table).rows[position])
  }

  var column = copy table.rows
  moves = table.turn((_, _) => answers.pop() else fail OutOfAnswers {}).moves
  moves.rearrange(edit column)
  (column, moves.destination(position))
}
