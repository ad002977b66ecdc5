// A table that remembers its own edits.

part of nearsort

// A list whose replaced and inserted rows are pending until it's next settled. Positions count from
// 0 in the table as it stands, and an edit at one that's outside changes nothing.
pub type Table<T> { pub readonly rows: List<T>, marks: Marks }

// The rows may be in any order, and all of them start pending.
pub fn Table.new(take rows: List<T>) -> Table<T> {
  claim result.is_valid() and identical(result.rows, rows)
  claim result.pending().all(is_pending => is_pending)

  marks = Marks.new(rows.size)
  Table { rows, marks }
}

pub fn Table.size(self) -> Size { @rows.size }

pub fn Table.pending_count(self) -> Int {
  claim if @is_valid() { result == @pending().count(is_pending => is_pending) }

  @marks.count
}

// Gives back the rows as they stand.
pub fn Table.into_list(take self) -> List<T> { take @rows }

pub fn Table.replace(edit self, position: Int, take row: T) fails NoSuchPosition {
  claim fails == (position < 0 or position >= old @rows.size)
  claim if fails { identical(self, old self) }
  claim if succeeds and (old self).is_valid() {
    @is_valid()
      and identical(@rows, (old @rows).with_item_at(position, row))
      and @pending() == (old self).pending().with_item_at(position, true)
  }

  check_position(position, @rows.size)
  @rows[position] = row
  @marks.mark(position)
}

// Inserts the row before the one at this position, or at the end if that's the table's size.
pub fn Table.insert(edit self, position: Int, take row: T) fails NoSuchPosition {
  claim fails == (position < 0 or position > old @rows.size)
  claim if fails { identical(self, old self) }
  claim if succeeds and (old self).is_valid() {
    @is_valid()
      and identical(@rows, (old @rows)[..position] + [row] + (old @rows)[position..])
      and @pending() == (old self).pending()[..position] + [true] + (old self).pending()[position..]
  }

  if position != @rows.size { check_position(position, @rows.size) }
  @rows.insert(position, row)
  @marks.insert(position)
}

// Inserts the row at the end.
pub fn Table.push(edit self, take row: T) {
  claim if (old self).is_valid() {
    @is_valid()
      and identical(@rows, old @rows + [row])
      and @pending() == (old self).pending() + [true]
  }

  @marks.insert(@rows.size)
  @rows.push(row)
}

pub fn Table.remove(edit self, position: Int) -> ignorable T fails NoSuchPosition {
  claim fails == (position < 0 or position >= old @rows.size)
  claim if fails { identical(self, old self) }
  claim if succeeds and (old self).is_valid() {
    @is_valid()
      and identical(result, (old @rows)[position])
      and identical(@rows, (old @rows).without(position))
      and @pending() == (old self).pending().without(position)
  }

  check_position(position, @rows.size)
  @marks.remove(position)
  @rows.remove(position)
}

pub data Settled { comparisons: Int, moves: Moves }

// Puts the rows in order, with ties as they stood, and leaves none pending. If `before` fails, the
// table is as it was.
//
// Give a table the same comparison each time, until you turn it, since the rows that aren't pending
// are trusted to be in its order.
pub fn Table.settle<T: Copy, E>(edit self, before: fn(T, T) -> Bool fails E) -> ignorable Settled
    fails E {
  spec is_proper = (old self).is_valid()
  spec is_ready =
    is_proper and is_strict_weak_order(old @rows, before) and (old self).is_in_order(before)
  spec waiting = (old self).pending_count()
  spec pairs = max(old @rows.size - 1, 0)

  claim terminates
  claim if fails { identical(self, old self) }
  claim if is_proper { is_permutation(@rows, old @rows) }
  claim if succeeds and is_proper { @is_valid() and @pending().all(is_pending => not is_pending) }
  claim if succeeds and is_proper {
    result.moves.is_valid()
      and result.moves.turn(old @rows, @rows)
      and are_set(result.moves.list.map(move => move.from), (old self).pending())
  }

  // Keep this above the claim of a stable sort, though the other costs are below it. When it was
  // down there, the last release in slow/own_claims.sh failed with "Stet can't say why". We don't
  // know the cause, so run that script if you reorder any of these claims.
  claim if succeeds and is_proper and never_falls(old @rows, before) {
    result.comparisons <= min(2 * waiting, pairs)
  }

  // The lemma isn't provable for every comparison that might panic, so only this claim may see it.
  claim if succeeds and is_ready { is_stable_sort(@rows, old @rows, before) } by {
    stable.order_sorts(@rows, old @rows, result.moves.plan.sources(), before)
  }

  claim if is_proper and waiting == 0 { succeeds and result.comparisons == 0 }
  claim if succeeds and is_ready and always_falls(old @rows, before) { result.comparisons <= pairs }

  var tally = Tally {}
  pending = @marks.positions()
  prove if is_ready { is_sorted_except(@rows, pending, before) }
  plan = settle.plan_for(@rows, pending, edit tally, before)

  // The comparisons are done, so nothing can fail from here on.
  plan.apply(edit @rows)
  @marks.clear(pending)
  Settled { comparisons: tally.comparisons, moves: Moves.new(plan, proof_only(pending)) }
}

// Settles the table in a new order, with ties as they stood. The moves list every row. If `before`
// fails, the table is as it was, in its old order.
//
// `before` takes the place of the table's comparison. It's trusted to reverse any number of that
// one's leading keys, from none to all, and to leave the later keys as they were. With any other,
// the order of the rows is unspecified.
pub fn Table.turn<T: Copy, E>(edit self, before: fn(T, T) -> Bool fails E) -> ignorable Settled
    fails E {
  spec is_proper = (old self).is_valid()
  spec is_ready =
    is_proper and is_strict_weak_order(old @rows, before) and (old self).can_turn(before)
  spec pairs = max(old @rows.size - 1, 0)

  claim terminates
  claim if fails { identical(self, old self) }
  claim if is_proper { is_permutation(@rows, old @rows) }
  claim if succeeds and is_proper { @is_valid() and @pending().all(is_pending => not is_pending) }
  claim if succeeds and is_proper {
    result.moves.is_valid()
      and result.moves.turn(old @rows, @rows)
      and result.moves.list.map(move => move.from) == range_list(0, @rows.size)
  }

  // The lemma isn't provable for every comparison that might panic, so only this claim may see it.
  claim if succeeds and is_ready { is_stable_sort(@rows, old @rows, before) } by {
    stable.order_sorts(@rows, old @rows, result.moves.plan.sources(), before)
  }

  claim if succeeds and is_proper and (old self).pending_count() == 0 {
    result.comparisons <= pairs
  }

  claim if succeeds and is_one_run(old @rows, before) { result.comparisons <= pairs }

  var tally = Tally {}
  plan = turn.plan_for(@rows, @marks.flags, edit tally, before)

  // The comparisons are done, so nothing can fail from here on.
  plan.apply(edit @rows)
  @marks.clear(@marks.positions())
  moves = Moves.new(plan, proof_only(range_list(0, @rows.size)))
  Settled { comparisons: tally.comparisons, moves }
}

// A row's position just before settling and just after, which may be the same.
pub data Move { from: Int, to: Int }

// What a settling did. The rows that aren't listed kept their order, and filled the places left.
pub type Moves {
  pub readonly list: List<Move>,  // Each pending row's, or every row's for a turn, by `from`.
  plan: Plan,
}

fn Moves.new(take plan: Plan, pending: ProofOnly<List<Int>>) -> Moves {
  spec size = (old plan).kept + (old plan).order.size
  spec is_proper = are_positions(pending, size) and (old plan).is_for(pending, size)

  claim identical(result.plan, plan)
  claim if is_proper {
    result.is_valid() and result.list.map(move => move.from) == pending
  }

  var list = List.filled_by(plan.order.size, at => {
    Move { from: plan.order[at], to: plan.new_ranks[at] + at }
  })

  spec unsorted = list
  list.sort_by_int(move => move.from)
  proof if is_proper {
    places = kept_places(plan.kept, plan.old_ranks)
    rank_lemmas.woven_places(places, plan.order, plan.new_ranks)
    rank_lemmas.woven_rises(places, plan.order, plan.new_ranks)
    prove unsorted.map(move => move.from) == plan.order
    permutation_map(list, unsorted, move => move.from)
    listed = list.map(move => move.from)
    prove listed.sorted((a, b) => a < b) and pending.sorted((a, b) => a < b)
    permutation_sorted(listed, pending, (a, b) => a < b)
  }

  Moves { list, plan }
}

// A list can't follow a table's moves unless it has an item for each row.
pub data WrongSize { size: Int, expected: Int }

WrongSize is Shown {
  fn text(self) -> Text {
    "the moves are for a list of size {@expected}, and not {@size}"
  }
}

// Moves another list's items as the table's rows were moved. It copies just the listed ones.
pub fn Moves.rearrange<T: Copy>(self, edit items: [T]) fails WrongSize {
  claim terminates
  claim fails == (items.size != @size())
  claim if fails { identical(items, old items) }
  claim if succeeds and @is_valid() { @turn(old items, items) }

  if items.size != @plan.size() { fail WrongSize { size: items.size, expected: @plan.size() } }
  @plan.apply(edit items)
}

// Returns where the row that was at this position went, whether it was pending or not.
pub fn Moves.destination(self, position: Int) -> Int fails NoSuchPosition {
  claim terminates
  claim fails == (position < 0 or position >= @size())
  claim if succeeds and @is_valid() { @carry(position, result) }

  check_position(position, @plan.size())
  ahead = @list.partition_point(move => move.from < position)
  if @list.get(ahead) is some(move) and move.from == position { return move.to }
  proof if @is_valid() {
    rank_lemmas.place_behind(position - ahead, @plan.old_ranks, @plan.kept, ahead)
    rank_lemmas.woven_places(kept_places(@plan.kept, @plan.old_ranks), @plan.order, @plan.new_ranks)
  }

  kept_position(position - ahead, @plan.new_ranks)
}

// The rest are the words for the claims above.

// Whether each row is pending.
pub spec fn Table.pending(self) -> [Bool] { @marks.flags }

// Every table is valid, since each call keeps it so.
pub spec fn Table.is_valid(self) -> Bool { @marks.is_valid() and @marks.flags.size == @rows.size }

// The rows that aren't pending are in order.
pub spec fn Table.is_in_order(self, before: fn(T, T) -> Bool) -> Bool {
  @pending().size == @rows.size and every j in 0..@rows.size {
    every i in 0..j {
      @pending()[i] or @pending()[j] or not before(@rows[j], @rows[i])
    }
  }
}

// The rows that aren't pending make stairs (stairs.stet). That's so if they're in order by some
// keys, and `before` reverses any number of the leading ones (proved.stet).
pub spec fn Table.can_turn(self, before: fn(T, T) -> Bool) -> Bool {
  are_stairs_except(@rows, @pending(), before)
}

// The size of the table that was settled.
pub spec fn Moves.size(self) -> Int { @plan.kept + @plan.order.size }

// They take the row at the one position to the other.
pub spec fn Moves.carry(self, from: Int, to: Int) -> Bool {
  0 <= to < @plan.sources().size and @plan.sources()[to] == from
}

// They rearrange the one list into the other. That has nothing to do with turning a table, but the
// name has to stay, since users' claims mention it.
pub spec fn Moves.turn<T: Exact>(self, original: [T], items: [T]) -> Bool {
  original.size == items.size == @size() == @plan.sources().size
    and every at in 0..items.size { came_from(items, at, original, @plan.sources()[at]) }
}

// The listed moves are true, and the other rows keep their order. That holds of all the moves that
// a settling returns.
pub spec fn Moves.is_valid(self) -> Bool {
  pending = @list.map(move => move.from)
  are_positions(pending, @size())
    and @plan.is_for(pending, @size())
    and (every move in @list { @carry(move.from, move.to) })
    and rise_except(@plan.sources(), pending)
}
