import nearsort { Moves, NoSuchPosition, Table, WrongSize }
import ./helpers { Refused, refusing }

// Rows are compared by their number alone, and the letter tells ties apart.
data Row { number: Int, letter: Text }

fn row(text: Str) -> Row {
  number = text[..text.size - 1].to_int() else panic("a row is a number and a letter")
  Row { number, letter: text[text.size - 1..] }
}

fn rows(text: Str) -> List<Row> { text.words().map(row) }

fn by_number(a: Row, b: Row) -> Bool { a.number < b.number }

fn settled(text: Str) -> Table<Row> {
  var table = Table.new(rows(text))
  table.settle(by_number)
  table
}

fn shown(moves: Moves) -> Text { moves.list.map(move => "{move.from}→{move.to}").join(" ") }

// A settled table that has had an edit of each kind.
fn edited() -> Table<Row> {
  var table = settled("10a 20b 30c 40d 50e")
  table.replace(3, row("5x"))
  table.insert(0, row("45y"))
  expect table.remove(2) == row("20b")
  table.push(row("30z"))
  table
}

test "a new table's rows are all pending, and edits reorder nothing" {
  var table = Table.new(rows("30a 10b 20c"))
  expect table.size() == 3 and table.pending_count() == 3

  table.replace(1, row("50x"))
  table.insert(0, row("40y"))
  table.push(row("5z"))
  expect table.remove(1) == row("30a")
  expect table.size() == 4 and table.pending_count() == 4
  expect table.rows == rows("40y 50x 20c 5z")
  expect table.into_list() == rows("40y 50x 20c 5z")
}

test "an edit outside the table is refused, and changes nothing" {
  var table = Table.new(rows("30a 10b"))
  position = each(-1, 2, 3, Int.min_value(), Int.max_value())
  refusal = NoSuchPosition { position, size: 2 }
  expect table.replace(position, row("1x")) fails NoSuchPosition(e) and e == refusal
  expect table.remove(position) fails NoSuchPosition(e) and e == refusal
  if position != 2 {
    expect table.insert(position, row("1x")) fails NoSuchPosition(e) and e == refusal
  }

  expect table.rows == rows("30a 10b") and table.pending_count() == 2
}

test "the first settling sorts every row" {
  var table = Table.new(rows("30a 10b 20c 10d"))
  expect table.pending_count() == 4
  expect shown(table.settle(by_number).moves) == "0→3 1→0 2→2 3→1"
  expect table.rows == rows("10b 10d 20c 30a") and table.pending_count() == 0
}

test "with nothing pending, settling makes no comparison and no move" {
  var table = each(settled("30a 10b 20c 10d"), Table.new(List<Row>()))
  result = table.settle(by_number)
  expect result.comparisons == 0 and result.moves.list.is_empty()
}

test "a row stays pending as others come and go" {
  var table = edited()
  expect table.rows == rows("45y 10a 30c 5x 50e 30z") and table.pending_count() == 3
  expect shown(table.settle(by_number).moves) == "0→4 3→0 5→3"
  expect table.rows == rows("5x 10a 30c 30z 45y 50e")
}

test "the moves rearrange another list, and say where any row went" {
  var table = edited(), column = "p q r s t u".words().list()
  moves = table.settle(by_number).moves
  moves.rearrange(edit column)
  expect column == ["s", "q", "r", "u", "p", "t"]
  expect List.filled_by(6, position => moves.destination(position)) == [4, 1, 2, 0, 5, 3]
}

test "the moves refuse a list of another size" {
  var table = edited()
  moves = table.settle(by_number).moves
  size = each(0, 5, 7)
  var column = List.filled_by(size, at => at)
  expect moves.rearrange(edit column) fails WrongSize(e) and e == WrongSize { size, expected: 6 }
  expect column == List.filled_by(size, at => at)
}

expect "{WrongSize { size: 5, expected: 6 }}" == "the moves are for a list of size 6, and not 5"

test "the moves refuse a position that's outside" {
  var table = edited()
  moves = table.settle(by_number).moves
  position = each(6, -1, Int.min_value(), Int.max_value())
  expect moves.destination(position) fails NoSuchPosition(e)
    and e == NoSuchPosition { position, size: 6 }
}

test "ties keep the order that they stood in" {
  var table = settled("10a 20b 20c 30d")
  table.insert(0, row("20x"))
  table.replace(4, row("20y"))
  table.insert(3, row("20z"))
  expect shown(table.settle(by_number).moves) == "0→1 3→3 5→5"
  expect table.rows == rows("10a 20x 20b 20z 20c 20y")
}

test "descending rows cost a comparison for each pair, though one of them isn't pending" {
  var table = settled("10a 20b 30c")
  table.replace(0, row("40x"))
  table.replace(1, row("35y"))
  result = table.settle(by_number)
  expect table.rows == rows("30c 35y 40x") and result.comparisons <= 2
  expect shown(result.moves) == "0→2 1→1" and result.moves.destination(2) == 0
}

test "a row is pending once however often it's replaced, and not once it's removed" {
  var table = settled("10a 20b 30c")
  table.replace(1, row("99x"))
  table.replace(1, row("98y"))
  expect table.pending_count() == 1
  expect table.remove(1) == row("98y") and table.pending_count() == 0

  expect table.replace(2, row("1x")) fails NoSuchPosition { position: 2, size: 2 }
  expect table.remove(-1) fails NoSuchPosition { position: -1, size: 2 }
  expect table.insert(3, row("1x")) fails NoSuchPosition { position: 3, size: 2 }
  expect table.settle(by_number).comparisons == 0

  table.insert(2, row("1x"))
  expect table.rows == rows("10a 30c 1x")
}

test "if the comparison fails, the table is as it was, and can be settled again" {
  var table = edited(), calls = 0
  expect table.settle((a, b) => refusing(1, by_number(a, b), edit calls)) fails Refused(_)

  expect table.rows == rows("45y 10a 30c 5x 50e 30z") and table.pending_count() == 3
  expect shown(table.settle(by_number).moves) == "0→4 3→0 5→3"
  expect table.rows == rows("5x 10a 30c 30z 45y 50e")
}

fn highest_first(a: Row, b: Row) -> Bool { a.number > b.number }

test "turning a settled table reverses it, and turning it back restores it" {
  var table = settled("10a 20b 30c 40d"), column = "p q r s".words().list()
  result = table.turn(highest_first)
  expect table.rows == rows("40d 30c 20b 10a") and result.comparisons <= 3
  expect shown(result.moves) == "0→3 1→2 2→1 3→0" and result.moves.destination(1) == 2
  result.moves.rearrange(edit column)
  expect column == ["s", "r", "q", "p"]

  again = table.settle(highest_first)
  expect again.comparisons == 0 and again.moves.list.is_empty()

  table.turn(by_number)
  expect table.rows == rows("10a 20b 30c 40d")
}

test "a turned table is edited and settled in its new order" {
  var table = settled("10a 20b 30c 40d")
  table.turn(highest_first)
  table.push(row("25x"))
  table.replace(0, row("5y"))
  expect table.rows == rows("5y 30c 20b 10a 25x") and table.pending_count() == 2
  expect shown(table.settle(highest_first).moves) == "0→4 4→1"
  expect table.rows == rows("30c 25x 20b 10a 5y")
}

fn with_two_pending() -> Table<Row> {
  var table = settled("10a 20b 30c 40d 50e")
  table.replace(1, row("45x"))
  table.insert(0, row("35y"))
  expect table.rows == rows("35y 10a 45x 30c 40d 50e")
  table
}

test "turning puts the pending rows in their places, and lists every row's move" {
  var table = with_two_pending()
  expect shown(table.turn(highest_first).moves) == "0→3 1→5 2→1 3→4 4→2 5→0"
  expect table.rows == rows("50e 45x 40d 35y 30c 10a") and table.pending_count() == 0
}

test "if a turn's comparison fails, the table is as it was, in its old order" {
  var table = with_two_pending(), calls = 0
  expect table.turn((a, b) => refusing(1, highest_first(a, b), edit calls)) fails Refused(_)

  expect table.rows == rows("35y 10a 45x 30c 40d 50e") and table.pending_count() == 2
  expect shown(table.settle(by_number).moves) == "0→2 2→4"
  expect table.rows == rows("10a 30c 35y 40d 45x 50e")
}

test "turning a table of no rows or one makes no comparison" {
  (text, moves) = each(("", ""), ("7a", "0→0"))
  var table = each(settled(text), Table.new(rows(text)))
  result = table.turn(highest_first)
  expect result.comparisons == 0 and shown(result.moves) == moves
  expect table.rows == rows(text) and table.pending_count() == 0
}

test "a table that was never settled can be turned" {
  var table = Table.new(rows("20a 30b 10c"))
  expect shown(table.turn(highest_first).moves) == "0→1 1→0 2→2"
  expect table.rows == rows("30b 20a 10c")
}

test "turning leaves ties as they stood, pending or not" {
  var table = settled("10a 10b 20c 30d 30e")
  expect shown(table.turn(highest_first).moves) == "0→3 1→4 2→2 3→0 4→1"
  expect table.rows == rows("30d 30e 20c 10a 10b")

  table.insert(0, row("10x"))
  table.push(row("30y"))
  table.turn(by_number)
  expect table.rows == rows("10x 10a 10b 20c 30d 30e 30y")
}

data Player { name: Text, score: Int }

fn low_scores_first(a: Player, b: Player) -> Bool { (a.score, a.name) < (b.score, b.name) }

fn high_scores_first(a: Player, b: Player) -> Bool { (b.score, a.name) < (a.score, b.name) }

fn names(board: Table<Player>) -> Text { board.rows.map(player => player.name).join(" ") }

fn leaderboard() -> Table<Player> {
  players = [("Al", 10), ("Bo", 20), ("Cy", 20), ("Ed", 20), ("Fi", 30)]
  var board = Table.new(players.map(((name, score)) => Player { name, score }))
  board.settle(low_scores_first)
  board
}

test "a turn of just the first key puts a pending row in its place by the second" {
  var board = leaderboard()
  board.push(Player { name: "Di", score: 20 })
  moves = board.turn(high_scores_first).moves
  expect names(board) == "Fi Bo Cy Di Ed Al" and board.pending_count() == 0
  expect shown(moves) == "0→5 1→1 2→2 3→4 4→0 5→3"

  board.push(Player { name: "Ab", score: 20 })
  expect shown(board.turn(low_scores_first).moves) == "0→6 1→2 2→3 3→4 4→5 5→0 6→1"
  expect names(board) == "Al Ab Bo Cy Di Ed Fi"
}

test "a turn of just the first key leaves ties as they stood, and changes nothing if it fails" {
  var board = leaderboard(), calls = 0
  board.replace(2, Player { name: "Cy", score: 50 })
  board.insert(0, Player { name: "Ed", score: 20 })
  expect board.turn((a, b) => refusing(2, high_scores_first(a, b), edit calls)) fails Refused(_)

  expect names(board) == "Ed Al Bo Cy Ed Fi" and board.pending_count() == 2
  expect shown(board.turn(high_scores_first).moves) == "0→3 1→5 2→2 3→0 4→4 5→1"
  expect names(board) == "Cy Fi Bo Ed Ed Al"
}

test "a turn that reverses no key settles the table" {
  var table = settled("10a 20b 30c 40d")
  table.push(row("25x"))
  moves = table.turn(by_number).moves
  expect table.rows == rows("10a 20b 25x 30c 40d") and shown(moves) == "0→0 1→1 2→3 3→4 4→2"
}

test "a table's rows may borrow" {
  var table = Table.new("pear fig apple".words().list())
  table.settle((a, b) => a < b)
  table.replace(0, "quince")
  table.settle((a, b) => a < b)
  expect table.rows == ["fig", "pear", "quince"]
  table.turn((a, b) => a > b)
  expect table.rows == ["quince", "pear", "fig"]
}

test "moves outlast later settlings" {
  var table = Table.new(rows("30a 10b 20c")), column = "p q r".words().list()
  first = table.settle(by_number).moves
  table.replace(0, row("40x"))
  second = table.settle(by_number).moves
  expect table.rows == rows("20c 30a 40x")

  first.rearrange(edit column)
  expect column == ["q", "r", "p"]
  second.rearrange(edit column)
  expect column == ["r", "p", "q"] and first.destination(0) == 2
}

test "a copy has its own rows and pending marks" {
  var table = settled("10a 20b 30c")
  table.push(row("15x"))
  var other = copy table
  other.turn(highest_first)
  expect other.rows == rows("30c 20b 15x 10a")

  expect table.rows == rows("10a 20b 30c 15x") and table.pending_count() == 1
  expect shown(table.settle(by_number).moves) == "3→1"
  expect table.rows == rows("10a 15x 20b 30c")
}

test "a table of three keys is turned by two of them, and then by one" {
  // Each row has a league, a score and a name.
  var board = Table<(Int, Int, Text)>.new([
    (1, 10, "Al"),
    (1, 20, "Bo"),
    (1, 20, "Di"),
    (2, 10, "Ed"),
    (2, 30, "Fi"),
  ])
  board.settle((a, b) => a < b)
  board.push((1, 20, "Cy"))
  moves = board.turn((a, b) => (b.0, b.1, a.2) < (a.0, a.1, b.2)).moves
  expect board.rows.map(player => player.2).join(" ") == "Fi Ed Bo Cy Di Al"
  expect shown(moves) == "0→5 1→2 2→4 3→1 4→0 5→3"

  expect board.turn((a, b) => (a.0, b.1, a.2) < (b.0, a.1, b.2)).comparisons == 5
  expect board.rows.map(player => player.2).join(" ") == "Bo Cy Di Al Fi Ed"
}

test "a table that has been emptied can be settled, and filled again" {
  var table = settled("10a 20b"), column = List<Int>()
  table.replace(1, row("5x"))
  for _ in 0..2 { table.remove(0) }
  result = table.settle(by_number)
  expect result.comparisons == 0 and result.moves.list.is_empty()
  expect result.moves.rearrange(edit column) succeeds
  expect result.moves.destination(0) fails NoSuchPosition(e)
    and "{e}" == "there is no position 0 in a list of size 0"

  table.push(row("7y"))
  table.push(row("3z"))
  expect shown(table.settle(by_number).moves) == "0→1 1→0"
  expect table.rows == rows("3z 7y")
}

test "a score that changes outside the table isn't seen until its row is replaced" {
  var table = Table.new([0, 1, 2].list()), scores = [30, 20, 10]
  table.settle((a, b) => scores[a] > scores[b])
  scores[2] = 99
  expect table.settle((a, b) => scores[a] > scores[b]).comparisons == 0
  expect table.rows == [0, 1, 2]

  table.replace(2, 2)
  expect shown(table.settle((a, b) => scores[a] > scores[b]).moves) == "2→0"
  expect table.rows == [2, 0, 1]
}
