// A daily re-sort of three kinds of table, which arrive in nine shapes. Each is measured and
// sorted, and repaired too if its changed positions are known. Every list is checked.
//
// The arguments are the number of rounds and the number of items, and a table shows the best time
// for each call, in milliseconds.
import nearsort
import random
import ./shapes { Arrival, Shape, arrival }
import ./timing { best_time, print_row }

data Score { points: Int, id: Int }
data Part { name: Text, price: Int, stock: Int }

// Returns this many names in order, each of 6 to 21 letters.
fn sorted_names(size: Int) -> List<Text> {
  var rng = random.new(2)
  names = List.filled_by(size, _ => {
    var name = ""
    for _ in 0..6 + rng.below(16) { name.push_char(Char(u8(97 + rng.below(26)))) }
    name
  })

  names.sorted()
}

// Prints the times for one kind of table, and returns their sum. Only some items suit `sort_plain`.
fn time_table<T: Copy + Equal>(
  title: Str,
  size: Int,
  rounds: Int,
  item_for: fn(rank: Int, position: Int) -> T,
  before: fn(T, T) -> Bool,
  is_plain: Bool,
  sort_plain: fn(edit [T]) -> Int,
) -> F64 {
  print_row(title, [
    "measure", "sort", "sort_plain", "repair", "calls/item", "runs", "inversions", "farthest",
  ])
  var total = 0.0
  for shape in Shape.all {
    Arrival { ranks, changed } = arrival(shape, size)
    items = List.filled_by(size, at => item_for(ranks[at], at))
    var expected = copy items
    expected.sort_with(before)

    (measuring, disorder) =
      best_time(items, items, rounds, (edit table) => nearsort.measure(table, before))
    (sorting, calls) =
      best_time(items, expected, rounds, (edit table) => nearsort.sort(edit table, before))
    plain: F64? = if is_plain { best_time(items, expected, rounds, sort_plain).0 } else { none }
    repairing = changed.map(positions => {
      best_time(
        items,
        expected,
        rounds,
        (edit table) => nearsort.repair(edit table, positions, before),
      ).0
    })

    times: [F64?; 4] = [measuring, sorting, plain, repairing]
    total += times.sum(time => time else 0.0)
    print_row(
      "  {shape.name}",
      times.map(time => time.map(ms => ms.to_fixed(2)) else "")
        + [(F64(calls) / F64(size)).to_fixed(2)]
        + [disorder.runs.total(), disorder.inversions, disorder.farthest_move].map(n => "{n}"),
    )
  }

  total
}

fn main() -> u8 {
  numbers = Env.args().map(arg => arg.to_int() else 0)
  rounds = numbers.get(0) else 3
  size = numbers.get(1) else 1_000_000
  if rounds < 1 or size < 1 or numbers.size > 2 {
    Log.line("usage: daily [ROUNDS [NUMBER OF ITEMS]]")
    return 2
  }

  names = sorted_names(size)
  total = time_table(
    "Numbers",
    size,
    rounds,
    (rank, _) => 3 * rank,
    (a, b) => a < b,
    true,
    (edit table) => nearsort.sort_plain(edit table, (a, b) => a < b),
  )
    + time_table(
      "Rows with ties",
      size,
      rounds,
      (rank, id) => Score { points: rank / 100, id },
      (a, b) => a.points < b.points,
      true,
      (edit table) => nearsort.sort_plain(edit table, (a, b) => a.points < b.points),
    )
    + time_table(
      "Rows by name",
      size,
      rounds,
      (rank, price) => Part { name: names[rank], price, stock: 0 },
      (a, b) => a.name < b.name,
      false,
      (edit _) => 0,
    )

  Console.print("All calls: {total.to_fixed(0)} ms")
  0
}
