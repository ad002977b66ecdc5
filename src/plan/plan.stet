// Repairing, settling and turning each make a plan, which takes all of their comparisons and moves
// nothing. Applying it can't fail. A table's `Moves` keep it, to apply to other lists.
//
// A plan gives new places to some *changed* items: those that a repair is told of, a settling's
// pending rows, or all of a turn's rows. The others are *kept*, and stay in their order. An item's
// *rank* is the number of kept items that are ahead of it.

part plan_lemmas

import ../spec/stable { is_order }
import ./rank_lemmas { are_ranks, came_from, kept_places, place_of }
import ./spans { find_spans, shift }

pub data Plan {
  kept: Int,             // How many items are kept.
  order: List<Int>,      // The changed positions, in the order that their items will have.
  old_ranks: List<Int>,  // The rank that each changed item has now, by position.
  new_ranks: List<Int>,  // The rank that each one in `order` will have.
}

pub fn Plan.size(self) -> Int { @kept + @order.size }

// Rearranges the list that the plan was made for, or any other of that size.
pub fn Plan.apply<T: Copy>(self, edit items: [T]) {
  spec is_proper = @is_valid(items.size)

  claim if is_proper { is_permutation(items, old items) }
  claim if is_proper {
    every at in 0..items.size { came_from(items, at, old items, @sources()[at]) }
  }

  move_all(edit items, @order, @old_ranks, @new_ranks, @kept)
  proof if is_proper {
    rank_lemmas.woven_gathers(items, old items, kept_places(@kept, @old_ranks), @order, @new_ranks)
    stable.order_permutes(items, old items, @sources())
  }
}

// Moves the kept items to their new places, and puts the changed ones in the gaps.
inline fn move_all<T: Copy>(
  edit items: [T],
  order: [Int],
  old_ranks: [Int],
  new_ranks: [Int],
  kept: Int,
) {
  spec places = kept_places(kept, old_ranks)
  spec is_proper = kept >= 0
    and are_ranks(old_ranks, kept)
    and are_ranks(new_ranks, kept)
    and items.size == kept + order.size
    and old_ranks.size == order.size
    and new_ranks.size == order.size
    and every position in order { 0 <= position < items.size }

  claim if is_proper {
    every rank in 0..kept {
      came_from(items, place_of(rank, new_ranks), old items, places[rank])
    }
  }

  claim if is_proper {
    every at in 0..order.size { came_from(items, new_ranks[at] + at, old items, order[at]) }
  }

  set_aside = order.map(position => copy items[position])
  shift(edit items, find_spans(old_ranks, new_ranks, kept))
  for at, item in take set_aside {
    invariant if is_proper {
      every rank in 0..kept {
        came_from(items, place_of(rank, new_ranks), old items, places[rank])
      }
    }

    invariant if is_proper {
      every done in 0..at {
        came_from(items, new_ranks[done] + done, old items, order[done])
      }
    }

    proof if is_proper {
      prove every rank in 0..kept { place_of(rank, new_ranks) != new_ranks[at] + at } by {
        rank_lemmas.places_differ(rank, new_ranks, kept, at)
      }
    }

    items[new_ranks[at] + at] = item
  }
}

// How many kept items are ahead of each changed one.
pub fn ranks_of(changed: [Int]) -> List<Int> {
  claim result.size == changed.size and every at, rank in result { rank == changed[at] - at }

  List.filled_by(changed.size, at => changed[at] - at)
}

// The position of the kept item with this rank, if the changed items have the given ranks.
pub inline fn kept_position(rank: Int, changed_ranks: [Int]) -> Int {
  claim if changed_ranks.sorted((a, b) => a < b) { result == place_of(rank, changed_ranks) }

  rank + changed_ranks.partition_point(changed_rank => changed_rank <= rank)
}
