// Finds the most words in a row that some limits leave room for.
import ./spans { Span }

// At most `room` of the words in `spans` may be shown.
pub data Limit { room: Size, spans: List<Span> }

spec fn common(span: Span, start: Int, end: Int) -> Int {
  max(min(span.end, end) - max(span.start, start), 0)
}

pub spec fn count_in(spans: [Span], start: Int, end: Int) -> Int {
  spans.sum(span => common(span, start, end))
}

pub spec fn are_met(limits: [Limit], start: Int, end: Int) -> Bool {
  every limit in limits { count_in(limit.spans, start, end) <= limit.room }
}

// Spans that have each marked word once, and no other, have as many words as are marked.
pub proof fn counts_marked(spans: [Span], start: Int, end: Int, is_marked: fn(Int) -> Bool) {
  require start <= end
  require every word in start..end { count_in(spans, word, word + 1) == Int(is_marked(word)) }
  claim count_in(spans, start, end) == range_list(start, end).count(is_marked)
  decreases end - start

  if start < end {
    counts_marked(spans, start, end - 1, is_marked)
    prove count_in(spans, start, end)
      == count_in(spans, start, end - 1) + count_in(spans, end - 1, end)
  }
}

// How many words of `stretch` are in `spans`.
pub fn words_in(spans: [Span], stretch: Span) -> Int {
  claim result == count_in(spans, stretch.start, stretch.end)

  spans.sum(span => max(min(span.end, stretch.end) - max(span.start, stretch.start), 0))
}

pub fn fits(limits: [Limit], stretch: Span) -> Bool {
  claim result == are_met(limits, stretch.start, stretch.end)

  limits.all(limit => words_in(limit.spans, stretch) <= limit.room)
}

// The longest stretch of `whole` that meets every limit, and the first of those. It may be empty.
pub fn longest(limits: [Limit], whole: Span) -> Span {
  claim whole.start <= result.start and result.end <= whole.end
  claim are_met(limits, result.start, result.end)
  claim every start in whole.start..whole.end {
    every end in start + result.size() + 1..=whole.end { not are_met(limits, start, end) }
  }

  var best = Span { start: whole.start, end: whole.start }
  var start = whole.start
  while start + best.size() < whole.end {
    // A stretch that doesn't fit can't be mended by adding words, so no start is tried twice.
    invariant every from in whole.start..start {
      every end in from + best.size() + 1..=whole.end { not are_met(limits, from, end) }
    }

    longer = Span { start, end: start + best.size() + 1 }
    if fits(limits, longer) { best = longer } else { start += 1 }
  }

  best
}
