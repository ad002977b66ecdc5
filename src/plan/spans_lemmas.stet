// The words for the proof that each span arrives.

part of spans

// The spans are in order, don't overlap, and end by the given positions, before and after moving.
spec fn are_apart(spans: [Span], from_end: Int, to_end: Int) -> Bool {
  every j, span in spans {
    0 <= span.from <= span.from + span.size <= from_end
      and 0 <= span.to <= span.to + span.size <= to_end
      and every i in 0..j {
        spans[i].from + spans[i].size <= span.from and spans[i].to + spans[i].size <= span.to
      }
  }
}

spec fn Span.carries(self, from: Int, to: Int) -> Bool {
  @from <= from < @from + @size and to - @to == from - @from
}

spec fn carries(spans: [Span], from: Int, to: Int) -> Bool {
  any span in spans { span.carries(from, to) }
}

// The items that the span had in the original list now start at this position.
spec fn Span.is_at<T: Exact>(self, start: Int, items: [T], original: [T]) -> Bool {
  every at in 0..@size { came_from(items, start + at, original, @from + at) }
}
