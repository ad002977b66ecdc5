import system { FakeLog, FakeStdout }

test "the sort and the repair print the same table" {
  var stdout = FakeStdout.new()
  code = with Console = edit stdout, Log = FakeLog.new() { main() }
  expect code == 0

  table = "Otters 31, Herons 29, Badgers 29, Foxes 28, Wrens 22, Newts 22, Hares 20, Moles 12"
  expect stdout.out.utf8_lossy().lines()[1..] == [
    "  3 runs and 2 pairs out of order",
    "  the farthest move is 1 place",
    "Sorted:   {table}",
    "  10 comparisons",
    "Repaired: {table}",
    "  7 comparisons",
  ]
}
