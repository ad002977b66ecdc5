fn sorted_by_way_of<P: Position>(keys: [u8]) -> List<u8> {
  var items = copy keys, tally = Tally {}
  first = first_run(items, edit tally.comparisons, (a, b) => a < b)
  sort(edit items, Ranking<P>.new(items.size), first, edit tally, (a, b) => a < b)
  items
}

// No test can afford a list that needs the wide positions, so they're tried on short ones.
test "narrow and wide positions both sort a list" (keys: List<u8>) {
  expect sorted_by_way_of<u32>(keys) == keys.sorted()
  expect sorted_by_way_of<Int>(keys) == keys.sorted()
}

test "any two items can trade places among others that stay" {
  for i in 0..40 {
    for j in 0..i {
      var order = List.filled_by(40, at => at), items = copy order
      order.swap(i, j)
      rearrange(edit items, order)
      expect items == order
    }
  }
}

expect fit_u32(1 << 32) and not fit_u32((1 << 32) + 1)
