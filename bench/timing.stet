// Times a call, and prints the benchmarks' results.

// Does the work on new copies of the items, which must end up as expected. Returns its best time in
// milliseconds, and its answer.
pub fn best_time<T: Copy + Equal, R, E>(
  items: [T],
  expected: [T],
  rounds: Int,
  work: fn(edit [T]) -> R fails E,
) -> (F64, R) fails E {
  var best = F64.infinity(), done = 0
  loop {
    var table = copy items
    start = Clock.monotonic()
    answer = work(edit table)
    best = min(best, 1000.0 * (Clock.monotonic() - start).float_seconds())
    if table != expected { panic("a call left the wrong list") }

    done += 1
    if done == rounds { return (best, answer) }
  }
}

pub fn print_row<Cell: Shown>(title: Str, cells: [Cell]) {
  Console.print("{title.pad_end(20)}{cells.map(cell => "{cell}".pad_start(13)).join("")}")
}
