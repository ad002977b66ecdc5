// Remembers which of a table's rows are pending.
//
// Each row has a flag, which moves along with it. Reading all the flags would make a long table
// slow to settle, so the pending positions are listed too. An insert or a removal would have to
// renumber that list, so it only notes where the list stops being right. Settling reads the flags
// from there on, which are no more than the rows that were shifted or added.

pub type Marks {
  pub readonly flags: List<Bool>,
  pub readonly count: Int,  // How many of the flags are set.
  listed: List<Int> = [],   // In no order. Those from `listed_below` on mean nothing.
  listed_below: Int = 0,
}

// Every row starts pending.
pub fn Marks.new(size: Size) -> Marks { Marks { flags: List.filled(size, true), count: size } }

pub fn Marks.mark(edit self, position: Int) {
  if @flags[position] { return }
  @flags[position] = true
  @count += 1
  if position < @listed_below { @listed.push(position) }
}

// The new row is pending.
pub fn Marks.insert(edit self, position: Int) {
  @flags.insert(position, true)
  @count += 1
  @listed_below = min(@listed_below, position)
}

pub fn Marks.remove(edit self, position: Int) {
  if @flags.remove(position) { @count -= 1 }
  @listed_below = min(@listed_below, position)
}

// Returns the pending positions, in order.
pub fn Marks.positions(self) -> List<Int> {
  var found = @listed.filter(position => position < @listed_below)
  found.sort()
  var start = @listed_below
  while @flags[start..].find(true) is some(offset) {
    found.push(start + offset)
    start += offset + 1
  }

  found
}

// Leaves no row pending, given the positions of those that are.
pub fn Marks.clear(edit self, positions: [Int]) {
  for position in positions { @flags[position] = false }
  @listed.clear()
  (@count, @listed_below) = (0, @flags.size)
}
