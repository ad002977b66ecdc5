// The words and lemmas for the proof of a settling's plan.

part of settle

// Below `end`, the rows don't fall on either side of a pending one.
spec fn rises_around<T: Exact>(
  rows: [T],
  pending: [Int],
  end: Int,
  before: fn(T, T) -> Bool,
) -> Bool {
  every at in 1..min(end, rows.size) {
    not (pending.has(at - 1) or pending.has(at)) or not before(rows[at], rows[at - 1])
  }
}

proof fn run_is_ordered<T: Exact>(
  rows: [T],
  is_falling: Bool,
  i: Int,
  j: Int,
  before: fn(T, T) -> Bool,
) {
  require is_strict_weak_order(rows, before), 0 <= i < j < rows.size
  require every at in i + 1..j + 1 { before(rows[at], rows[at - 1]) == is_falling }
  decreases j
  claim before(rows[j], rows[i]) == is_falling

  if i < j - 1 { run_is_ordered(rows, is_falling, i, j - 1, before) }
}

proof fn few_are_kept<T>(rows: [T], pending: [Int], before: fn(T, T) -> Bool) {
  spec kept = rows.size - pending.size

  require are_positions(pending, rows.size), is_sorted_except(rows, pending, before)
  require is_strict_weak_order(rows, before), always_falls(rows, before)

  claim kept < 2

  if kept >= 2 {
    old_ranks = range_list(0, pending.size).map(at => pending[at] - at)
    rank_lemmas.kept_are_unchanged(pending, old_ranks, kept)
    run_is_ordered(rows, true, place_of(0, old_ranks), place_of(1, old_ranks), before)
  }
}
