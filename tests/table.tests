import nearsort { NoSuchPosition, Table }

// Rows are compared by their number alone, and the letter tells ties apart.
data Row { number: Int, letter: Text }

fn row(text: Str) -> Row {
  number = text[..text.size - 1].to_int() else panic("a row is a number and a letter")
  Row { number, letter: text[text.size - 1..] }
}

fn rows(text: Str) -> List<Row> { text.words().map(row) }

test "a new table's rows are all pending, and edits reorder nothing" {
  var table = Table.new(rows("30a 10b 20c"))
  expect table.size() == 3 and table.pending_count() == 3

  table.replace(1, row("50x"))
  table.insert(0, row("40y"))
  table.push(row("5z"))
  expect table.remove(1) == row("30a")
  expect table.size() == 4 and table.pending_count() == 4
  expect table.rows == rows("40y 50x 20c 5z")
  expect table.into_list() == rows("40y 50x 20c 5z")
}

test "an edit outside the table is refused, and changes nothing" {
  var table = Table.new(rows("30a 10b"))
  position = each(-1, 2, 3, Int.min_value(), Int.max_value())
  refusal = NoSuchPosition { position, size: 2 }
  expect table.replace(position, row("1x")) fails NoSuchPosition(e) and e == refusal
  expect table.remove(position) fails NoSuchPosition(e) and e == refusal
  if position != 2 {
    expect table.insert(position, row("1x")) fails NoSuchPosition(e) and e == refusal
  }

  expect table.rows == rows("30a 10b") and table.pending_count() == 2
}
