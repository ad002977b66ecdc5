import random
import /tests/helpers

test "each item is placed behind all the smaller ones of the run" (count: u8, size: u8, seed: u32) {
  var rng = random.new(seed), comparisons = 0, calls = 0
  run = List.filled_by(size, _ => rng.below(300)).sorted()
  items = List.filled_by(2 * Int(count), _ => rng.below(300)).sorted()
  places = find_places(
    items.size,
    run.size,
    edit comparisons,
    at => run[at],
    (key, item) => helpers.counted(key < items[item], edit calls),
  )

  expect places == items.map(item => run.count(key => key < item))
  expect comparisons == calls
}

test "random answers give places that never fall" (count: u8, size: u16, seed: u32) {
  var rng = random.new(seed), comparisons = 0
  places = find_places(count, size, edit comparisons, at => at, (_, _) => rng.below(2) == 0)
  expect places.size == count and places.is_sorted() and places.all(place => 0 <= place <= size)
}
