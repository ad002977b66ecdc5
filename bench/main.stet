// Times the package beside the standard library's sort, and checks that their answers agree. It
// shows the best time for each call, in milliseconds.
//
// The only argument is the number of items, which is a million by default.
import nearsort
import ./shapes { Shape, arrival, edited }
import ./timing { best_time, print_row }

const rounds = 3

data Row { name: Text, price: Int, stock: Int }

fn row_for(key: Int) -> Row { Row { name: "part {key.zero_pad(9)}", price: key, stock: 0 } }

fn by_name(a: Row, b: Row) -> Bool { a.name < b.name }

// Returns the columns for the two sorts that take any item.
fn compare<T: Copy + Equal>(items: [T], expected: [T], before: fn(T, T) -> Bool) -> List<Text> {
  (standard, _) = best_time(items, expected, rounds, (edit list) => list.sort_with(before))
  (ours, calls) =
    best_time(items, expected, rounds, (edit list) => nearsort.sort(edit list, before))
  [F64(calls) / F64(items.size), standard, ours].map(figure => figure.to_fixed(2))
}

fn time_numbers(size: Int) {
  print_row("Numbers", ["calls/item", "sort_with", "sort", "sort_plain"])
  for shape in Shape.all {
    keys = arrival(shape, size).ranks
    expected = keys.sorted()
    (plain, _) = best_time(
      keys,
      expected,
      rounds,
      (edit list) => nearsort.sort_plain(edit list, (a, b) => a < b),
    )
    print_row("  {shape.name}", compare(keys, expected, (a, b) => a < b) + [plain.to_fixed(2)])
  }
}

fn time_rows(size: Int) {
  print_row("Rows by name", ["calls/item", "sort_with", "sort"])
  for shape in Shape.all {
    keys = arrival(shape, size).ranks
    print_row("  {shape.name}", compare(keys.map(row_for), keys.sorted().map(row_for), by_name))
  }
}

fn time_repairs(size: Int) {
  print_row("Rows edited", ["repair calls", "sort calls", "repair", "sort"])
  for edits in [1, 10, 1000, 100_000] {
    keys = edited(size, edits)
    changed = keys.changed else panic("an edited list has its changed positions")
    (rows, expected) = (keys.ranks.map(row_for), keys.ranks.sorted().map(row_for))
    (repairing, repair_calls) =
      best_time(rows, expected, rounds, (edit list) => nearsort.repair(edit list, changed, by_name))
    (sorting, sort_calls) =
      best_time(rows, expected, rounds, (edit list) => nearsort.sort(edit list, by_name))
    print_row("  {edits.with_commas()}", [
      repair_calls.with_commas(),
      sort_calls.with_commas(),
      repairing.to_fixed(2),
      sorting.to_fixed(2),
    ])
  }
}

fn main() -> u8 {
  size = match Env.args() {
    [] => 1_000_000
    [arg] => arg.to_int() else 0
    else => 0
  }

  if size < 1 {
    Log.line("usage: bench [NUMBER OF ITEMS]")
    return 2
  }

  time_numbers(size)
  time_rows(size)
  time_repairs(size)
  0
}
