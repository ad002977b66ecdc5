// The words for the claims about a plan.

part of plan

// For each position once the plan is applied, the one that its item comes from.
pub spec fn Plan.sources(self) -> [Int] {
  if @order.size != @new_ranks.size or not are_ranks(@new_ranks, max(@kept, 0)) { return [] }
  rank_lemmas.woven(kept_places(@kept, @old_ranks), @order, @new_ranks)
}

// It rearranges a list of this size.
pub spec fn Plan.is_valid(self, size: Int) -> Bool {
  0 <= @kept == size - @order.size
    and @old_ranks.size == @new_ranks.size == @order.size
    and are_ranks(@old_ranks, @kept)
    and are_ranks(@new_ranks, @kept)
    and (every position in @order { 0 <= position < size })
    and is_order(@sources(), size)
}

pub spec fn Plan.is_for(self, changed: [Int], size: Int) -> Bool {
  @is_valid(size)
    and is_permutation(@order, changed)
    and @old_ranks.size == changed.size
    and every at, rank in @old_ranks { rank == changed[at] - at }
}
