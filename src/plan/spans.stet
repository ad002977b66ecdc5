// Moves a plan's kept items to their new places, a span at a time.

part spans_lemmas

import ../sort/slice_lemmas { is_same_outside }
import ./rank_lemmas { are_ranks, came_from, place_behind, place_of }

// Kept items that are neighbors both before and after the plan is applied.
pub data Span { from: Int, to: Int, size: Int }

// Cuts the kept items wherever a changed item leaves or arrives.
pub fn find_spans(old_ranks: [Int], new_ranks: [Int], kept: Int) -> List<Span> {
  spec is_proper = kept >= 0 and are_ranks(old_ranks, kept) and are_ranks(new_ranks, kept)

  claim if is_proper {
    are_apart(result, kept + old_ranks.size, kept + new_ranks.size)
  }

  claim if is_proper {
    every rank in 0..kept {
      carries(result, place_of(rank, old_ranks), place_of(rank, new_ranks))
    }
  }

  var found = List<Span>(), start = 0, left = 0, arrived = 0
  while start < kept {
    // The spans so far take each kept item below `start` from its old place to its new one.
    invariant if is_proper {
      every rank in 0..start {
        carries(found, place_of(rank, old_ranks), place_of(rank, new_ranks))
      }
    }

    invariant if is_proper {
      (left == 0 or old_ranks[left - 1] <= start)
        and (arrived == 0 or new_ranks[arrived - 1] <= start)
    }

    while left < old_ranks.size and old_ranks[left] <= start { left += 1 }
    while arrived < new_ranks.size and new_ranks[arrived] <= start { arrived += 1 }
    end = min(old_ranks.get(left) else kept, new_ranks.get(arrived) else kept)
    found.push(Span { from: start + left, to: start + arrived, size: end - start })
    proof if is_proper {
      prove every rank in start..end {
        found[found.size - 1].carries(place_of(rank, old_ranks), place_of(rank, new_ranks))
      } by {
        place_behind(rank, old_ranks, kept, left)
        place_behind(rank, new_ranks, kept, arrived)
      }
    }

    start = end
  }

  found
}

// Moves each span to its place, and doesn't touch one that's already there. Each pass goes against
// the way that its spans move, so only changed items are ever in the way.
pub fn shift<T>(edit items: [T], spans: [Span]) {
  spec is_proper = are_apart(spans, items.size, items.size)

  claim if is_proper {
    every span in spans { span.is_at(span.to, items, old items) }
  }

  for done, span in spans {
    invariant if is_proper {
      every at, other in spans {
        other.is_at(
          if at < done { min(other.from, other.to) } else { other.from },
          items,
          old items,
        )
      }
    }

    if span.to < span.from { move_down(edit items, span) }
  }

  for left, span in reverse spans {
    invariant if is_proper {
      every at, other in spans {
        other.is_at(if at < left { min(other.from, other.to) } else { other.to }, items, old items)
      }
    }

    if span.to > span.from { move_up(edit items, span) }
  }
}

fn move_down<T>(edit items: [T], span: Span) {
  spec is_proper = 0 <= span.to < span.from and 0 <= span.size <= items.size - span.from

  claim if is_proper { span.is_at(span.to, items, old items) }
  claim if is_proper {
    is_same_outside(items, old items, span.to, span.from + span.size)
  }

  for done in 0..span.size {
    // The first items have arrived, and those still to move are untouched.
    invariant if is_proper {
      every at in 0..done { came_from(items, span.to + at, old items, span.from + at) }
    }

    invariant if is_proper { is_same_outside(items, old items, span.to, span.from + done) }

    items.swap(span.to + done, span.from + done)
  }
}

fn move_up<T>(edit items: [T], span: Span) {
  spec is_proper = 0 <= span.from < span.to and 0 <= span.size <= items.size - span.to

  claim if is_proper { span.is_at(span.to, items, old items) }
  claim if is_proper {
    is_same_outside(items, old items, span.from, span.to + span.size)
  }

  for left in reverse 0..span.size {
    // The last items have arrived, and those still to move are untouched.
    invariant if is_proper {
      every at in left..span.size { came_from(items, span.to + at, old items, span.from + at) }
    }

    invariant if is_proper {
      is_same_outside(items, old items, span.from + left, span.to + span.size)
    }

    items.swap(span.to + left, span.from + left)
  }
}
