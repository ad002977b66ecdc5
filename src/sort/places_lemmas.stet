// The words and lemmas for the proof of `find_places`.

part of places

// A claim that passes a function here only covers the calls in which that function can't fail. It's
// needed by one that asks a question which the code didn't.
pub spec fn cannot_fail<T>(_function: fn(T, T) -> Bool) -> Bool { true }

// The run's item at this index is ahead of the given one.
//
// A spec's numbers have no limit, but `locate` and `is_ahead` are code, so their arguments must fit
// an Int. No list has over 2^56 items, so these bounds leave out no real index.
spec fn is_passed(
  at: Int,
  item: Int,
  locate: fn(Int) -> Int,
  is_ahead: fn(Int, Int) -> Bool,
) -> Bool {
  0 <= at < 1 << 56 and 0 <= item < 1 << 56 and is_ahead(locate(at), item)
}

// Whatever is ahead of one item is ahead of the later ones too.
pub spec fn are_in_order(
  count: Int,
  size: Int,
  locate: fn(Int) -> Int,
  is_ahead: fn(Int, Int) -> Bool,
) -> Bool {
  every at in 0..size {
    every j in 0..count {
      every i in 0..j {
        not is_passed(at, i, locate, is_ahead) or is_passed(at, j, locate, is_ahead)
      }
    }
  }
}

// The item belongs somewhere in low..=high.
spec fn brackets(
  item: Int,
  low: Int,
  high: Int,
  size: Int,
  locate: fn(Int) -> Int,
  is_ahead: fn(Int, Int) -> Bool,
) -> Bool {
  (low == 0 or is_passed(low - 1, item, locate, is_ahead))
    and (high == size or not is_passed(high, item, locate, is_ahead))
}

pub spec fn is_place(
  item: Int,
  place: Int,
  size: Int,
  locate: fn(Int) -> Int,
  is_ahead: fn(Int, Int) -> Bool,
) -> Bool {
  brackets(item, place, place, size, locate, is_ahead)
}

spec fn Search.is_open(
  self,
  size: Int,
  locate: fn(Int) -> Int,
  is_ahead: fn(Int, Int) -> Bool,
) -> Bool {
  brackets(@item, @low, @high, size, locate, is_ahead) and @probe == locate((@low + @high) / 2)
}

// Each item that had a place or a search still has one or the other.
spec fn is_heading(
  places: [Int],
  searches: [Search],
  old_places: [Int],
  old_searches: [Search],
  size: Int,
  locate: fn(Int) -> Int,
  is_ahead: fn(Int, Int) -> Bool,
) -> Bool {
  places.size == old_places.size and every item in 0..places.size {
    is_place(item, places[item], size, locate, is_ahead)
      or (any search in searches { search.item == item })
      or (places[item] == old_places[item] and every search in old_searches { search.item != item })
  }
}

// The item is placed by the time that the placed ones are this far apart.
spec fn is_on(item: Int, stride: Int) -> Bool {
  opaque
  stride > 0 and (item + 1) % stride == 0
}

// It's placed in the level that has this gap.
spec fn is_due(item: Int, gap: Int) -> Bool {
  item >= 0 and is_on(item, gap) and not is_on(item, 2 * gap)
}

spec fn are_placed(places: [Int], stride: Int, size: Int) -> Bool {
  every item in 0..places.size {
    not is_on(item, stride)
      or (0 <= places[item] <= size and (item < stride or places[item - stride] <= places[item]))
  }
}

spec fn are_found(
  places: [Int],
  stride: Int,
  size: Int,
  locate: fn(Int) -> Int,
  is_ahead: fn(Int, Int) -> Bool,
) -> Bool {
  every item in 0..places.size {
    not is_on(item, stride) or is_place(item, places[item], size, locate, is_ahead)
  }
}

// The place is between those of the item's neighbors.
spec fn Level.fits(self, item: Int, place: Int) -> Bool {
  0 <= item < @earlier.size
    and is_due(item, @gap)
    and 0 <= place <= @size
    and (item < @gap or @earlier[item - @gap] <= place)
    and (item + @gap >= @earlier.size or place <= @earlier[item + @gap])
}

spec fn Level.allows(self, search: Search) -> Bool {
  search.low < search.high and @fits(search.item, search.low) and @fits(search.item, search.high)
}

spec fn Level.has_moved(self, places: [Int], old_places: [Int]) -> Bool {
  places.size == old_places.size and every item in 0..places.size {
    places[item] == old_places[item] or @fits(item, places[item])
  }
}

// The level's items below `end` have places that fit, and no other level's have changed.
spec fn Level.has_placed(self, places: [Int], end: Int) -> Bool {
  places.size == @earlier.size and every item in 0..places.size {
    if is_due(item, @gap) {
      item >= end or @fits(item, places[item])
    } else {
      places[item] == @earlier[item]
    }
  }
}

proof fn step_along(item: Int, stride: Int) {
  require stride > 0, item >= -1, is_on(item, stride)
  claim is_on(item + stride, stride) and (item < stride - 1 or is_on(item - stride, stride))
  claim item == -1 or item >= stride - 1
  claim every other in item + 1..item + stride { not is_on(other, stride) }
}

// Every other item that's on a stride is on its double.
proof fn alternate(item: Int, gap: Int) {
  require gap > 0, item >= -1
  claim if is_on(item, 2 * gap) { is_on(item, gap) }
  claim if is_on(item, gap) { is_on(item, 2 * gap) != is_on(item + gap, 2 * gap) }

  strides = (item + 1) / gap
  if is_on(item, 2 * gap) { prove item + 1 == 2 * ((item + 1) / (2 * gap)) * gap }
  if is_on(item, gap) {
    prove item + 1 == strides / 2 * (2 * gap) + strides % 2 * gap
    if strides % 2 == 0 {
      prove (item + 1) % (2 * gap) == 0
      step_along(item, 2 * gap)
    } else {
      prove item + gap + 1 == (strides / 2 + 1) * (2 * gap)
      prove (item + 1) % (2 * gap) == gap
    }
  }
}

proof fn first_is_due(gap: Int) {
  require gap > 0
  claim is_due(gap - 1, gap) and every item in 0..gap - 1 { not is_on(item, gap) }

  step_along(-1, gap)
  step_along(-1, 2 * gap)
}

proof fn neighbors_are_placed(level: Level, item: Int) {
  spec (gap, earlier) = (level.gap, level.earlier)

  require gap > 0, is_due(item, gap), item < earlier.size, are_placed(earlier, 2 * gap, level.size)

  claim is_on(item + gap, 2 * gap) and (item < gap or is_on(item - gap, 2 * gap))
  claim is_due(item + 2 * gap, gap)
    and every other in item + 1..item + 2 * gap { not is_due(other, gap) }
  claim level.fits(item, if item < gap { 0 } else { earlier[item - gap] })
  claim level.fits(item, if item + gap < earlier.size { earlier[item + gap] } else { level.size })

  step_along(item, gap)
  step_along(item + gap, gap)
  alternate(item, gap)
  alternate(item + gap, gap)
  alternate(item - gap, gap)
}

proof fn level_is_placed(level: Level, places: [Int], end: Int) {
  spec gap = level.gap

  require gap > 0, end >= places.size, level.has_placed(places, end)
  require are_placed(level.earlier, 2 * gap, level.size)

  claim are_placed(places, gap, level.size)

  prove every item in 0..places.size {
    if is_on(item, gap) {
      0 <= places[item] <= level.size and (item < gap or places[item - gap] <= places[item])
    }
  } by {
    step_along(item, gap)
    alternate(item - gap, gap)
  }
}

proof fn all_placed(places: [Int], size: Int) {
  require are_placed(places, 1, size)
  claim every item in 0..places.size { is_on(item, 1) }
  claim are_ranks(places, size)

  prove every item in 0..places.size { is_on(item, 1) }
  prove every item in 1..places.size { places[item - 1] <= places[item] }
}
