import json { Json }

// The words from `start` up to, but not including, `end`, counted from 0.
pub data Span { start: Size, end: Size } where start <= end
pub Span is Json

pub fn Span.size(self) -> Size { @end - @start }

pub fn Span.has(self, word: Int) -> Bool { @start <= word < @end }

pub fn Span.has_all(self, other: Span) -> Bool { @start <= other.start and other.end <= @end }

// The words that are in both, or none if there aren't any.
pub fn Span.overlap(self, other: Span) -> Span? {
  (start, end) = (max(@start, other.start), min(@end, other.end))
  if start < end { Span { start, end } } else { none }
}

pub fn Span.moved_by(self, offset: Int) -> Span {
  Span { start: @start + offset, end: @end + offset }
}

// The words of both, and any between them.
pub fn Span.joined_with(self, other: Span) -> Span {
  Span { start: min(@start, other.start), end: max(@end, other.end) }
}

// Some words of some articles. Each article's spans are positions in it, in order, and don't touch.
pub type Marks = Map<Text, List<Span>>

// Adds words to spans that are in order and don't touch. They usually join the last one.
pub fn merge(edit spans: List<Span>, added: Span) {
  var joined = added, at = spans.size
  while at > 0 and joined.start <= spans[at - 1].end {
    at -= 1
    if spans[at].start <= joined.end { joined = joined.joined_with(spans.remove(at)) }
  }

  spans.insert(at, joined)
}

// Whether spans that are in order and don't touch have all of these words.
pub fn have_all(spans: [Span], words: Span) -> Bool {
  spans.get(spans.partition_point(span => span.end < words.end))?.has_all(words) == some(true)
}
