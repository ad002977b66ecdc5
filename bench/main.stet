// Times the package beside the standard library's sort, and checks that their answers agree.
// The only argument is the number of items, which is a million by default.
import nearsort
import random

type Shape = sorted | reversed | ten_edits | one_percent_edited | jittered | shuffled

data Row { name: Text, price: Int, stock: Int }

fn keys_for(shape: Shape, size: Int) -> List<Int> {
  var keys = List.filled_by(size, at => at), rng = random.new(1)
  match shape {
    :sorted => {}
    :reversed => keys.reverse()
    :ten_edits => for _ in 0..10 { keys[rng.below(size)] = rng.below(size) }
    :one_percent_edited => for _ in 0..size / 100 { keys[rng.below(size)] = rng.below(size) }
    :jittered => for edit key in keys { key += rng.below(10) }
    :shuffled => rng.shuffle(edit keys)
  }

  keys
}

fn row_for(key: Int) -> Row { Row { name: "part {key.zero_pad(9)}", price: key, stock: 0 } }

// Returns how long the work takes, as a column of the table.
fn time(work: fn()) -> Text {
  start = Clock.monotonic()
  work()
  "{(Clock.monotonic() - start).ms()} ms".pad_start(12)
}

fn compare<T: Copy + Equal>(shape: Shape, items: [T], before: fn(T, T) -> Bool) {
  var expected = copy items, actual = copy items, comparisons = 0
  standard = time(() => expected.sort_with(before))
  ours = time(() => comparisons = nearsort.sort(edit actual, before))
  if actual != expected { panic("the sorts disagree") }

  per_item = (F64(comparisons) / F64(items.size)).to_fixed(2)
  Console.print("{shape.name.pad_end(20)}{standard}{ours}{per_item.pad_start(12)}")
}

fn print_heading(title: Str) {
  columns = ["sort_with", "sort", "calls/item"].map(name => name.pad_start(12))
  Console.print("\n{title.pad_end(20)}{columns.join("")}")
}

fn main() -> u8 {
  size = match Env.args() {
    [] => 1_000_000
    [arg] => arg.to_int() else 0
    else => 0
  }

  if size < 1 {
    Log.line("usage: bench [NUMBER OF ITEMS]")
    return 2
  }

  print_heading("Numbers")
  for shape in Shape.all { compare(shape, keys_for(shape, size), (a, b) => a < b) }

  print_heading("Rows by name")
  for shape in Shape.all {
    compare(shape, keys_for(shape, size).map(row_for), (a, b) => a.name < b.name)
  }

  0
}
