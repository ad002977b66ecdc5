// Puts a few changed items back among the others, which are still in order. Those are called the
// kept items, and one's rank is the number of kept items that are ahead of it.

import ./places { find_places }
import ./powersort
import ./ranks { are_positions, are_ranks, came_from, place_behind, place_of }
import ./runs
import ./search { bisect }
import ./stable { is_sorted_except, is_stable_sort }
import ./tally { Tally }

// Up to this many are placed one by one, which takes nothing to set up.
const few_changes = 16

// Kept items that are neighbors both before and after the repair.
data Block { from: Int, to: Int, size: Int }

// `changed` has the positions of the changed items, in order and with no repeats.
pub fn repair<T: Copy, E>(
  edit items: [T],
  changed: [Int],
  edit tally: Tally,
  before: fn(T, T) -> Bool fails E,
) fails E {
  proved require are_positions(changed, items.size)
  tested claim is_permutation(items, old items)
  claim if fails { identical(items, old items) }
  tested claim if succeeds
      and is_strict_weak_order(old items, before)
      and is_sorted_except(old items, changed, before) {
    is_stable_sort(items, old items, before)
  }

  if changed.is_empty() { return }

  var order = copy changed
  for position in order { items.prefetch(position) }
  first = runs.first_run(order, edit tally.comparisons, (a, b) => before(items[a], items[b]))
  powersort.sort(
    edit order,
    first,
    edit tally,
    position => items.prefetch(position),
    proof_only(changed),
    (a, b) => before(items[a], items[b]),
  )

  // How many kept items are ahead of each changed one, now and after the repair.
  old_ranks = List.filled_by(changed.size, at => changed[at] - at)
  new_ranks = if changed.size <= few_changes {
    find_few_ranks(items, order, old_ranks, edit tally.comparisons, before)
  } else {
    find_ranks(items, order, old_ranks, edit tally.comparisons, before)
  }

  // The comparisons are done, so nothing can fail while the changed items are set aside.
  set_aside = order.map(position => copy items[position])
  shift(edit items, blocks(old_ranks, new_ranks, items.size - changed.size))
  for at, item in take set_aside { items[new_ranks[at] + at] = item }
}

// Finds how many kept items belong ahead of each changed one. Each search starts where the last one
// ended, so the ranks never fall, whatever the comparison says.
fn find_few_ranks<T, E>(
  items: [T],
  order: [Int],
  old_ranks: [Int],
  edit comparisons: Int,
  before: fn(T, T) -> Bool fails E,
) -> List<Int> fails E {
  claim if succeeds { result.size == order.size }

  // Strides of the average gap take k steps in all for k items, and leave little to bisect.
  kept = items.size - order.size
  stride = kept / order.size + 1

  var found = List<Int>(), low = 0
  for position in order {
    while low + stride <= kept {
      comparisons += 1
      if not precedes(items, kept_position(low + stride - 1, old_ranks), position, before) { break }
      low += stride
    }

    low = bisect(low, min(low + stride - 1, kept), edit comparisons, rank => {
      precedes(items, kept_position(rank, old_ranks), position, before)
    })

    found.push(low)
  }

  found
}

// The position of the kept item with this rank, if the changed items have the given ranks.
inline fn kept_position(rank: Int, changed_ranks: [Int]) -> Int {
  claim if changed_ranks.sorted((a, b) => a < b) { result == place_of(rank, changed_ranks) }

  rank + changed_ranks.partition_point(changed_rank => changed_rank <= rank)
}

// Finds the same ranks as `find_few_ranks`, by searches that go in step.
fn find_ranks<T, E>(
  items: [T],
  order: [Int],
  old_ranks: [Int],
  edit comparisons: Int,
  before: fn(T, T) -> Bool fails E,
) -> List<Int> fails E {
  claim if succeeds { result.size == order.size }

  kept = items.size - order.size
  index = RankIndex.new(old_ranks, kept)
  find_places(
    order.size,
    kept,
    edit comparisons,
    rank => {
      position = index.position_of(rank)
      items.prefetch(position)
      position
    },
    (position, at) => precedes(items, position, order[at], before),
  )
}

// Whether a stable sort puts the item at position a ahead of the one at b. It takes one comparison,
// since the positions say who wins a tie.
inline fn precedes<T, E>(items: [T], a: Int, b: Int, before: fn(T, T) -> Bool fails E) -> Bool
    fails E {
  before(items[max(a, b)], items[min(a, b)]) == (b < a)
}

// Finds a kept item's position from its rank. The ranks are cut into stretches of 2^shift, with few
// changed items in each, and `starts` has the number of changed items below each stretch.
data RankIndex { changed_ranks: [Int], shift: Int, starts: List<Int> }

fn RankIndex.new(changed_ranks: [Int], kept: Size) -> RankIndex {
  require changed_ranks.size > 0

  shift = Int(u64(kept / changed_ranks.size / 2).bit_width())
  var starts = List.filled((kept >> shift) + 2, 0)
  for rank in changed_ranks { starts[(rank >> shift) + 1] += 1 }
  for at in 1..starts.size { starts[at] += starts[at - 1] }
  RankIndex { changed_ranks, shift, starts }
}

inline fn RankIndex.position_of(self, rank: Int) -> Int {
  (start, end) = (@starts[rank >> @shift], @starts[(rank >> @shift) + 1])
  start + kept_position(rank, @changed_ranks[start..end])
}

// Cuts the kept items wherever a changed item leaves or arrives.
fn blocks(old_ranks: [Int], new_ranks: [Int], kept: Int) -> List<Block> {
  require kept >= 0, rise_within(old_ranks, kept), rise_within(new_ranks, kept)
  claim are_apart(result, kept + old_ranks.size, kept + new_ranks.size)
  claim every rank in 0..kept {
    carries(result, place_of(rank, old_ranks), place_of(rank, new_ranks))
  }

  var found = List<Block>(), start = 0, left = 0, arrived = 0
  while start < kept {
    // The blocks so far take each kept item below `start` from its old place to its new one.
    invariant every rank in 0..start {
      carries(found, place_of(rank, old_ranks), place_of(rank, new_ranks))
    }

    invariant (left == 0 or old_ranks[left - 1] <= start)
      and (arrived == 0 or new_ranks[arrived - 1] <= start)

    while left < old_ranks.size and old_ranks[left] <= start { left += 1 }
    while arrived < new_ranks.size and new_ranks[arrived] <= start { arrived += 1 }
    end = min(old_ranks.get(left) else kept, new_ranks.get(arrived) else kept)
    found.push(Block { from: start + left, to: start + arrived, size: end - start })
    prove every rank in start..end {
      found[found.size - 1].carries(place_of(rank, old_ranks), place_of(rank, new_ranks))
    } by {
      place_behind(rank, old_ranks, kept, left)
      place_behind(rank, new_ranks, kept, arrived)
    }

    start = end
  }

  found
}

fn rise_within(ranks: [Int], kept: Int) -> Bool {
  ranks.is_sorted() and ranks.all(rank => 0 <= rank <= kept)
}

// Moves each block to its place, and doesn't touch one that's already there. Each pass goes against
// the way that its blocks move, so only changed items are ever in the way.
fn shift<T>(edit items: [T], blocks: [Block]) {
  proved require are_apart(blocks, items.size, items.size)
  claim every block in blocks { block.is_at(block.to, items, old items) }

  for done, block in blocks {
    invariant every at, other in blocks {
      other.is_at(if at < done { min(other.from, other.to) } else { other.from }, items, old items)
    }

    if block.to < block.from { move_down(edit items, block) }
  }

  for left, block in reverse blocks {
    invariant every at, other in blocks {
      other.is_at(if at < left { min(other.from, other.to) } else { other.to }, items, old items)
    }

    if block.to > block.from { move_up(edit items, block) }
  }
}

fn move_down<T>(edit items: [T], block: Block) {
  proved require 0 <= block.to < block.from, 0 <= block.size <= items.size - block.from
  claim block.is_at(block.to, items, old items)
  claim is_same_outside(items, old items, block.to, block.from + block.size)

  for done in 0..block.size {
    // The first items have arrived, and those still to move are untouched.
    invariant every at in 0..done { came_from(items, block.to + at, old items, block.from + at) }
    invariant is_same_outside(items, old items, block.to, block.from + done)

    items.swap(block.to + done, block.from + done)
  }
}

fn move_up<T>(edit items: [T], block: Block) {
  proved require 0 <= block.from < block.to, 0 <= block.size <= items.size - block.to
  claim block.is_at(block.to, items, old items)
  claim is_same_outside(items, old items, block.from, block.to + block.size)

  for left in reverse 0..block.size {
    // The last items have arrived, and those still to move are untouched.
    invariant every at in left..block.size {
      came_from(items, block.to + at, old items, block.from + at)
    }

    invariant is_same_outside(items, old items, block.from + left, block.to + block.size)

    items.swap(block.to + left, block.from + left)
  }
}

// The rest is for the proofs above.

// The blocks are in order, don't overlap, and end by the given positions, before and after moving.
spec fn are_apart(blocks: [Block], from_end: Int, to_end: Int) -> Bool {
  every j, block in blocks {
    0 <= block.from <= block.from + block.size <= from_end
      and 0 <= block.to <= block.to + block.size <= to_end
      and every i in 0..j {
        blocks[i].from + blocks[i].size <= block.from and blocks[i].to + blocks[i].size <= block.to
      }
  }
}

spec fn Block.carries(self, from: Int, to: Int) -> Bool {
  @from <= from < @from + @size and to - @to == from - @from
}

spec fn carries(blocks: [Block], from: Int, to: Int) -> Bool {
  any block in blocks { block.carries(from, to) }
}

// The items that the block had in the original list now start at this position.
spec fn Block.is_at<T: Exact>(self, start: Int, items: [T], original: [T]) -> Bool {
  every at in 0..@size { came_from(items, start + at, original, @from + at) }
}

spec fn is_same_outside<T: Exact>(items: [T], original: [T], from: Int, to: Int) -> Bool {
  every at in 0..items.size { from <= at < to or came_from(items, at, original, at) }
}
