// Puts a few changed items back among the others, which are still in order. Those are called the
// kept items, and one's rank is the number of kept items that are ahead of it.

import ./positions { precedes }
import ./powersort
import ./runs
import ./search { bisect }

// Kept items that are neighbors both before and after the repair.
data Block { from: Int, to: Int, size: Int }

// `changed` has the positions of the changed items, in order and with no repeats.
pub fn repair<T: Copy, E>(
  edit items: [T],
  changed: [Int],
  edit comparisons: Int,
  before: fn(T, T) -> Bool fails E,
) fails E {
  if changed.is_empty() { return }

  var order = copy changed
  first = runs.first_run(order, edit comparisons, (a, b) => precedes(items, a, b, before))
  powersort.sort(edit order, first, edit comparisons, (a, b) => precedes(items, a, b, before))

  // How many kept items are ahead of each changed one, now and after the repair.
  old_ranks = List.filled_by(changed.size, at => changed[at] - at)
  new_ranks = find_ranks(items, order, old_ranks, edit comparisons, before)

  // The comparisons are done, so nothing can fail while the changed items are set aside.
  set_aside = order.map(position => copy items[position])
  shift(edit items, blocks(old_ranks, new_ranks, items.size - changed.size))
  for at, item in take set_aside { items[new_ranks[at] + at] = item }
}

// Finds how many kept items belong ahead of each changed one. Each search starts where the last one
// ended, so the ranks never fall, whatever the comparison says.
fn find_ranks<T, E>(
  items: [T],
  order: [Int],
  old_ranks: [Int],
  edit comparisons: Int,
  before: fn(T, T) -> Bool fails E,
) -> List<Int> fails E {
  // Strides of the average gap take k steps in all for k items, and leave little to bisect.
  kept = items.size - order.size
  stride = kept / order.size + 1

  var ranks = List<Int>(), low = 0
  for position in order {
    while low + stride <= kept {
      comparisons += 1
      if not precedes(items, kept_position(low + stride - 1, old_ranks), position, before) { break }
      low += stride
    }

    low = bisect(low, min(low + stride - 1, kept), edit comparisons, rank => {
      precedes(items, kept_position(rank, old_ranks), position, before)
    })

    ranks.push(low)
  }

  ranks
}

// The position of the kept item with this rank, if the changed items have the given ranks.
fn kept_position(rank: Int, changed_ranks: [Int]) -> Int {
  rank + changed_ranks.partition_point(changed_rank => changed_rank <= rank)
}

// Cuts the kept items wherever a changed item leaves or arrives.
fn blocks(old_ranks: [Int], new_ranks: [Int], kept: Int) -> List<Block> {
  var found = List<Block>(), start = 0, left = 0, arrived = 0
  while start < kept {
    while left < old_ranks.size and old_ranks[left] <= start { left += 1 }
    while arrived < new_ranks.size and new_ranks[arrived] <= start { arrived += 1 }
    end = min(old_ranks.get(left) else kept, new_ranks.get(arrived) else kept)
    found.push(Block { from: start + left, to: start + arrived, size: end - start })
    start = end
  }

  found
}

// Moves each block to its place, and doesn't touch one that's already there. Each pass goes against
// the way that its blocks move, so only changed items are ever in the way.
fn shift<T>(edit items: [T], blocks: [Block]) {
  for Block { from, to, size } in blocks {
    if to < from {
      for at in 0..size { items.swap(to + at, from + at) }
    }
  }

  for Block { from, to, size } in reverse blocks {
    if to > from {
      for at in reverse 0..size { items.swap(to + at, from + at) }
    }
  }
}
