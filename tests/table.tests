import nearsort { Moves, NoSuchPosition, Table, WrongSize }

// Rows are compared by their number alone, and the letter tells ties apart.
data Row { number: Int, letter: Text }

fn row(text: Str) -> Row {
  number = text[..text.size - 1].to_int() else panic("a row is a number and a letter")
  Row { number, letter: text[text.size - 1..] }
}

fn rows(text: Str) -> List<Row> { text.words().map(row) }

fn by_number(a: Row, b: Row) -> Bool { a.number < b.number }

fn settled(text: Str) -> Table<Row> {
  var table = Table.new(rows(text))
  table.settle(by_number)
  table
}

fn shown(moves: Moves) -> Text { moves.list.map(move => "{move.from}→{move.to}").join(" ") }

// A settled table that has had an edit of each kind.
fn edited() -> Table<Row> {
  var table = settled("10a 20b 30c 40d 50e")
  table.replace(3, row("5x"))
  table.insert(0, row("45y"))
  expect table.remove(2) == row("20b")
  table.push(row("30z"))
  table
}

test "a new table's rows are all pending, and edits reorder nothing" {
  var table = Table.new(rows("30a 10b 20c"))
  expect table.size() == 3 and table.pending_count() == 3

  table.replace(1, row("50x"))
  table.insert(0, row("40y"))
  table.push(row("5z"))
  expect table.remove(1) == row("30a")
  expect table.size() == 4 and table.pending_count() == 4
  expect table.rows == rows("40y 50x 20c 5z")
  expect table.into_list() == rows("40y 50x 20c 5z")
}

test "an edit outside the table is refused, and changes nothing" {
  var table = Table.new(rows("30a 10b"))
  position = each(-1, 2, 3, Int.min_value(), Int.max_value())
  refusal = NoSuchPosition { position, size: 2 }
  expect table.replace(position, row("1x")) fails NoSuchPosition(e) and e == refusal
  expect table.remove(position) fails NoSuchPosition(e) and e == refusal
  if position != 2 {
    expect table.insert(position, row("1x")) fails NoSuchPosition(e) and e == refusal
  }

  expect table.rows == rows("30a 10b") and table.pending_count() == 2
}

test "the first settling sorts every row" {
  var table = Table.new(rows("30a 10b 20c 10d"))
  expect table.pending_count() == 4
  expect shown(table.settle(by_number).moves) == "0→3 1→0 2→2 3→1"
  expect table.rows == rows("10b 10d 20c 30a") and table.pending_count() == 0
}

test "with nothing pending, settling makes no comparison and no move" {
  var table = each(settled("30a 10b 20c 10d"), Table.new(List<Row>()))
  result = table.settle(by_number)
  expect result.comparisons == 0 and result.moves.list.is_empty()
}

test "a row stays pending as others come and go" {
  var table = edited()
  expect table.rows == rows("45y 10a 30c 5x 50e 30z") and table.pending_count() == 3
  expect shown(table.settle(by_number).moves) == "0→4 3→0 5→3"
  expect table.rows == rows("5x 10a 30c 30z 45y 50e")
}

test "the moves rearrange another list, and say where any row went" {
  var table = edited(), column = "p q r s t u".words().list()
  moves = table.settle(by_number).moves
  moves.rearrange(edit column)
  expect column == ["s", "q", "r", "u", "p", "t"]
  expect List.filled_by(6, position => moves.destination(position)) == [4, 1, 2, 0, 5, 3]
}

test "the moves refuse a list of another size" {
  var table = edited()
  moves = table.settle(by_number).moves
  size = each(0, 5, 7)
  var column = List.filled_by(size, at => at)
  expect moves.rearrange(edit column) fails WrongSize(e) and e == WrongSize { size, expected: 6 }
  expect column == List.filled_by(size, at => at)
}

expect "{WrongSize { size: 5, expected: 6 }}" == "the moves are for a list of size 6, and not 5"

test "the moves refuse a position that's outside" {
  var table = edited()
  moves = table.settle(by_number).moves
  position = each(6, -1, Int.min_value(), Int.max_value())
  expect moves.destination(position) fails NoSuchPosition(e)
    and e == NoSuchPosition { position, size: 6 }
}

test "ties keep the order that they stood in" {
  var table = settled("10a 20b 20c 30d")
  table.insert(0, row("20x"))
  table.replace(4, row("20y"))
  table.insert(3, row("20z"))
  expect shown(table.settle(by_number).moves) == "0→1 3→3 5→5"
  expect table.rows == rows("10a 20x 20b 20z 20c 20y")
}

test "descending rows cost a comparison for each pair, though one of them isn't pending" {
  var table = settled("10a 20b 30c")
  table.replace(0, row("40x"))
  table.replace(1, row("35y"))
  result = table.settle(by_number)
  expect table.rows == rows("30c 35y 40x") and result.comparisons <= 2
  expect shown(result.moves) == "0→2 1→1" and result.moves.destination(2) == 0
}

test "a row is pending once however often it's replaced, and not once it's removed" {
  var table = settled("10a 20b 30c")
  table.replace(1, row("99x"))
  table.replace(1, row("98y"))
  expect table.pending_count() == 1
  expect table.remove(1) == row("98y") and table.pending_count() == 0

  expect table.replace(2, row("1x")) fails NoSuchPosition { position: 2, size: 2 }
  expect table.remove(-1) fails NoSuchPosition { position: -1, size: 2 }
  expect table.insert(3, row("1x")) fails NoSuchPosition { position: 3, size: 2 }
  expect table.settle(by_number).comparisons == 0

  table.insert(2, row("1x"))
  expect table.rows == rows("10a 30c 1x")
}

data Refused {}

test "if the comparison fails, the table is as it was, and can be settled again" {
  var table = edited(), calls = 0
  expect table.settle((a, b) => {
    calls += 1
    if calls == 2 { fail Refused {} }
    by_number(a, b)
  }) fails Refused {}

  expect table.rows == rows("45y 10a 30c 5x 50e 30z") and table.pending_count() == 3
  expect shown(table.settle(by_number).moves) == "0→4 3→0 5→3"
  expect table.rows == rows("5x 10a 30c 30z 45y 50e")
}

test "a table's rows may borrow" {
  var table = Table.new("pear fig apple".words().list())
  table.settle((a, b) => a < b)
  table.replace(0, "quince")
  table.settle((a, b) => a < b)
  expect table.rows == ["fig", "pear", "quince"]
}
