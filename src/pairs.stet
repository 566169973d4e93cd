// Follows a passage that two texts share outward, for the rest of it and for its pieces.
import ./passages { max_distance, passage_words }
import ./sheets { Sheet }
import ./spans { Span }

// A piece begins with this many words that match, after at most `max_skip` in each place.
pub const min_match = 3
pub const max_skip = 5

// The words at `span` in one text are in another too, `offset` words later.
pub data Run { span: Span, offset: Int }

// The way that a passage is followed outward. `step` leads from one word's position to the next.
pub table Side | step: Int {
  before       | -1
  after        | 1
}

// The position of the word on this side of the passage at `start`.
pub fn Side.next_to(self, start: Size) -> Int {
  match self {
    :before => start - 1
    :after => start + passage_words
  }
}

// Two texts that have the same ten words, which are stock in neither, and the side to follow them
// on. `here` and `there` are `next_to` those.
pub data Pair { one: read Sheet, other: read Sheet, here: Int, there: Int, side: Side }

// The rest of the passage, and its pieces. Once it has gone `at_least` words, it stops at the next
// ten that are stock in neither text, since all that's farther on is shared through those too.
pub fn Pair.shared_beyond(self, at_least: Size) -> List<Run> {
  var shared = List<Run>()
  rest = @match_from(0, 0, at_least, matched: passage_words)
  if rest.size > 0 { shared.push(@run(0, 0, rest.size)) }
  if rest.stop == :next_passage { return shared }

  // `ends` has how far the passage and each piece go, in the two texts.
  var ends: List<(Int, Int)> = [(rest.size, rest.size)], done = 0
  farthest = rest.size + max_distance
  while done < ends.size {
    (end, other_end) = ends[done]
    done += 1
    for gone in end..=min(end + max_skip, farthest) {
      for other_gone in other_end..=min(other_end + max_skip, farthest) {
        if not @matches(gone, other_gone) { continue }

        // A shorter skip has led to the same piece.
        if gone > end and other_gone > other_end and @matches(gone - 1, other_gone - 1) { continue }
        Match { size, stop } = @match_from(gone, other_gone, at_least)
        if size < min_match { continue }
        shared.push(@run(gone, other_gone, size))
        if stop == :mismatch { ends.push_unique((gone + size, other_gone + size)) }
      }
    }
  }

  shared
}

// Whether the words match that are this far from `here` and `there`.
fn Pair.matches(self, gone: Int, other_gone: Int) -> Bool {
  @one.keys.get(@here + @side.step * gone) is some(key)
    and @other.keys.get(@there + @side.step * other_gone) == some(key)
}

// A match is followed until two words differ, or until it has become a passage of its own.
type Stop = mismatch | next_passage

data Match { size: Size, stop: Stop }

// The words that match from these on. `matched` more of them come just before.
fn Pair.match_from(self, gone: Int, other_gone: Int, at_least: Size, matched: Size = 0) -> Match {
  var size = 0
  while @matches(gone + size, other_gone + size) {
    size += 1
    if matched + size < passage_words or gone + size < at_least { continue }
    last = @run(gone + size - passage_words, other_gone + size - passage_words, passage_words)
    if @one.is_free[last.span.start] and @other.is_free[last.span.start + last.offset] {
      return Match { size, stop: :next_passage }
    }
  }

  Match { size, stop: :mismatch }
}

fn Pair.run(self, gone: Int, other_gone: Int, size: Int) -> Run {
  (first, other_first) = (@here + @side.step * gone, @there + @side.step * other_gone)
  start = if @side == :before { first - size + 1 } else { first }
  Run { span: Span { start, end: start + size }, offset: other_first - first }
}
