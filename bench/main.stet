// Times the package beside the standard library's sort, and checks that their answers agree.
// The only argument is the number of items, which is a million by default.
import nearsort
import random

type Shape = sorted | reversed | ten_edits | one_percent_edited | jittered | shuffled

data Row { name: Text, price: Int, stock: Int }

fn keys_for(shape: Shape, size: Int) -> List<Int> {
  var keys = List.filled_by(size, at => at), rng = random.new(1)
  match shape {
    :sorted => {}
    :reversed => keys.reverse()
    :ten_edits => for _ in 0..10 { keys[rng.below(size)] = rng.below(size) }
    :one_percent_edited => for _ in 0..size / 100 { keys[rng.below(size)] = rng.below(size) }
    :jittered => for edit key in keys { key += rng.below(10) }
    :shuffled => rng.shuffle(edit keys)
  }

  keys
}

fn row_for(key: Int) -> Row { Row { name: "part {key.zero_pad(9)}", price: key, stock: 0 } }

// Returns how long the work takes, as a column of the table.
fn time<E>(work: fn() fails E) -> Text fails E {
  start = Clock.monotonic()
  work()
  "{(Clock.monotonic() - start).ms()} ms".pad_start(12)
}

// Returns the columns for the two sorts that take any item.
fn compare<T: Copy + Equal>(items: [T], before: fn(T, T) -> Bool) -> Text {
  var expected = copy items, actual = copy items, comparisons = 0
  standard = time(() => expected.sort_with(before))
  ours = time(() => comparisons = nearsort.sort(edit actual, before))
  if actual != expected { panic("sort gave another answer") }

  per_item = (F64(comparisons) / F64(items.size)).to_fixed(2)
  "{per_item.pad_start(12)}{standard}{ours}"
}

fn print_heading(title: Str, columns: [Str]) {
  Console.print("\n{title.pad_end(20)}{columns.map(name => name.pad_start(12)).join("")}")
}

fn time_numbers(size: Int) {
  print_heading("Numbers", ["calls/item", "sort_with", "sort", "sort_plain"])
  for shape in Shape.all {
    keys = keys_for(shape, size)
    var actual = copy keys
    plain = time(() => nearsort.sort_plain(edit actual, (a, b) => a < b))
    if actual != keys.sorted() { panic("sort_plain gave another answer") }
    Console.print("{shape.name.pad_end(20)}{compare(keys, (a, b) => a < b)}{plain}")
  }
}

fn time_rows(size: Int) {
  print_heading("Rows by name", ["calls/item", "sort_with", "sort"])
  for shape in Shape.all {
    rows = keys_for(shape, size).map(row_for)
    Console.print("{shape.name.pad_end(20)}{compare(rows, (a, b) => a.name < b.name)}")
  }
}

fn time_repairs(size: Int) {
  print_heading("Rows edited", ["repair calls", "sort calls", "repair", "sort"])
  for edits in [1, 10, 1000, 100_000] {
    var rows = List.filled_by(size, row_for), rng = random.new(1)
    changed = List.filled_by(edits, _ => rng.below(size))
    for at in changed { rows[at] = row_for(rng.below(size)) }

    var expected = copy rows, repair_calls = 0, sort_calls = 0
    repair =
      time(() => repair_calls = nearsort.repair(edit rows, changed, (a, b) => a.name < b.name))
    sort = time(() => sort_calls = nearsort.sort(edit expected, (a, b) => a.name < b.name))
    if rows != expected { panic("repair gave another answer") }

    calls = [repair_calls, sort_calls].map(count => count.with_commas().pad_start(12)).join("")
    Console.print("{edits.with_commas().pad_end(20)}{calls}{repair}{sort}")
  }
}

fn main() -> u8 {
  size = match Env.args() {
    [] => 1_000_000
    [arg] => arg.to_int() else 0
    else => 0
  }

  if size < 1 {
    Log.line("usage: bench [NUMBER OF ITEMS]")
    return 2
  }

  time_numbers(size)
  time_rows(size)
  time_repairs(size)
  0
}
