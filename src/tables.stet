// A table that remembers its own edits.

part of nearsort

// A list whose replaced and inserted rows are pending until it's next settled. Positions count from
// 0 in the table as it stands, and an edit at one that's outside changes nothing.
pub type Table<T> { pub readonly rows: List<T>, marks: Marks }

// The rows may be in any order, and all of them start pending.
pub fn Table.new(take rows: List<T>) -> Table<T> {
  marks = Marks.new(rows.size)
  Table { rows, marks }
}

pub fn Table.size(self) -> Size { @rows.size }

pub fn Table.pending_count(self) -> Int { @marks.count }

// Gives back the rows as they stand.
pub fn Table.into_list(take self) -> List<T> { take @rows }

pub fn Table.replace(edit self, position: Int, take row: T) fails NoSuchPosition {
  check_position(position, @rows.size)
  @rows[position] = row
  @marks.mark(position)
}

// Inserts the row before the one at this position, or at the end if that's the table's size.
pub fn Table.insert(edit self, position: Int, take row: T) fails NoSuchPosition {
  if position != @rows.size { check_position(position, @rows.size) }
  @rows.insert(position, row)
  @marks.insert(position)
}

// Inserts the row at the end.
pub fn Table.push(edit self, take row: T) {
  @marks.insert(@rows.size)
  @rows.push(row)
}

pub fn Table.remove(edit self, position: Int) -> ignorable T fails NoSuchPosition {
  check_position(position, @rows.size)
  @marks.remove(position)
  @rows.remove(position)
}
