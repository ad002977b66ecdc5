// Remembers which of a table's rows are pending.
//
// Each row has a flag, which moves along with it. Reading all the flags would make a long table
// slow to settle, so the pending positions are listed too. An insert or a removal would have to
// renumber that list, so it only notes where the list stops being right. Settling reads the flags
// from there on, which are no more than the rows that were shifted or added.

import ../plan/rank_lemmas { are_positions }

pub type Marks {
  pub readonly flags: List<Bool>,
  pub readonly count: Int,  // How many of the flags are set.
  listed: List<Int> = [],   // In no order. Those from `listed_below` on mean nothing.
  listed_below: Int = 0,
}

pub spec fn Marks.is_valid(self) -> Bool {
  0 <= @listed_below <= @flags.size
    and @count == @flags.count(is_set => is_set)
    and @listed.all_distinct(position => position)
    and (every position in @listed { position >= 0 })
    and every position in 0..@listed_below { @flags[position] == @listed.has(position) }
}

// These are the positions of the flags that are set, in order.
pub spec fn are_set(positions: [Int], flags: [Bool]) -> Bool {
  are_positions(positions, flags.size)
    and every position in 0..flags.size { flags[position] == positions.has(position) }
}

// Every row starts pending.
pub fn Marks.new(size: Size) -> Marks {
  claim result.is_valid() and result.flags.size == size and result.flags.all(is_set => is_set)

  Marks { flags: List.filled(size, true), count: size }
}

pub fn Marks.mark(edit self, position: Int) {
  claim if (old self).is_valid() { @is_valid() }
  claim @flags == (old @flags).with_item_at(position, true)

  if @flags[position] { return }
  @flags[position] = true
  @count += 1
  if position < @listed_below { @listed.push(position) }
}

// The new row is pending.
pub fn Marks.insert(edit self, position: Int) {
  claim if (old self).is_valid() { @is_valid() }
  claim @flags == (old @flags)[..position] + [true] + (old @flags)[position..]

  @flags.insert(position, true)
  @count += 1
  @listed_below = min(@listed_below, position)
}

pub fn Marks.remove(edit self, position: Int) {
  claim if (old self).is_valid() { @is_valid() }
  claim @flags == (old @flags).without(position)

  if @flags.remove(position) { @count -= 1 }
  @listed_below = min(@listed_below, position)
}

// Returns the pending positions, in order.
pub fn Marks.positions(self) -> List<Int> {
  claim if @is_valid() { are_set(result, @flags) and result.size == @count }

  var found = @listed.filter(position => position < @listed_below)
  found.sort()
  var start = @listed_below
  while @flags[start..].find(true) is some(offset) {
    invariant if @is_valid() {
      0 <= start <= @flags.size and are_set(found, @flags[..start])
    }

    decreases @flags.size - start

    found.push(start + offset)
    start += offset + 1
  }

  proof if @is_valid() { set_are_counted(found, @flags) }
  found
}

// Leaves no row pending, given the positions of those that are.
pub fn Marks.clear(edit self, positions: [Int]) {
  claim @flags.size == (old @flags).size and @count == 0
  claim if are_set(positions, old @flags) { @is_valid() and @flags.all(is_set => not is_set) }

  for done, position in positions {
    invariant every at in 0..@flags.size {
      @flags[at] == ((old @flags)[at] and not positions[..done].has(at))
    }

    @flags[position] = false
  }

  @listed.clear()
  (@count, @listed_below) = (0, @flags.size)
}

proof fn set_are_counted(positions: [Int], flags: [Bool]) {
  require are_set(positions, flags)
  decreases flags.size
  claim positions.size == flags.count(is_set => is_set)

  if flags.last() is some(is_set) {
    set_are_counted(positions[..positions.size - Int(is_set)], flags[..flags.size - 1])
  }
}
