import /tests/helpers { ListSize, Shape, by_key, plain_inversions, shaped }

// No test can afford a list that needs the wide positions, so they're tried on short ones.
test "wide positions give the same measures as plain counting" (
  shape: Shape,
  size: ListSize,
  seed: u32,
) {
  cards = shaped(shape, size, seed)
  var counter = RunCounter {}, tally = Tally {}
  first = counter.run_at(cards, 0, by_key)
  if first.size == size { return }  // `measure` doesn't rank a list that's one run.

  ranking = Ranking<Int>.new(size)
  farthest = farthest_move(cards, ranking, first, edit counter, edit tally, by_key)

  in_order = cards.sorted_by(card => card.key)
  expect List.filled_by(size, at => (at - in_order[at].id).abs()).max() == farthest
  expect tally.inversions == plain_inversions(cards.map(card => card.key))
}
