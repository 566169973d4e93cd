// Decides what else two texts share, as a passage or as pieces of it, beyond ten words that they
// do.
import ./passages { max_distance, passage_words }
import ./spans { Span }

// A piece begins with this many words that match, after at most `max_skip` in each place.
pub const min_match = 3
pub const max_skip = 5

// The keys of an article's words. `is_free` is true where ten words start that are known to have no
// stock word.
pub data Sheet { keys: List<u64>, is_free: List<Bool> }

// The words at `span` in one text are in another too, `offset` words later.
pub data Run { span: Span, offset: Int }

// The position of the word that's next to the ten at `start`: before them if `side` is -1, and
// after them if it's 1.
pub fn next_to(start: Size, side: Int) -> Int {
  if side < 0 { start - 1 } else { start + passage_words }
}

// Two texts that have the same ten words, which are stock in neither, and the side to follow them
// on. `here` and `there` are `next_to` those.
pub data Pair { one: read Sheet, other: read Sheet, here: Int, there: Int, side: Int }

// The rest of the passage, and its pieces. Once it has gone `at_least` words, it stops at the next
// ten that are stock in neither text, since all that's farther on is shared through those too.
pub fn Pair.shared_beyond(self, at_least: Size) -> List<Run> {
  var shared = List<Run>()
  (rest, has_ended) = @match_from(0, 0, at_least, after: passage_words)
  if rest > 0 { shared.push(@run(0, 0, rest)) }
  if not has_ended { return shared }

  var ends: List<(Int, Int)> = [(rest, rest)], done = 0
  while done < ends.size {
    (end, other_end) = ends[done]
    done += 1
    for gone in end..=min(end + max_skip, rest + max_distance) {
      for other_gone in other_end..=min(other_end + max_skip, rest + max_distance) {
        if not @matches(gone, other_gone) { continue }

        // A shorter skip has led to the same piece.
        if gone > end and other_gone > other_end and @matches(gone - 1, other_gone - 1) { continue }
        (size, is_whole) = @match_from(gone, other_gone, at_least)
        if size < min_match { continue }
        shared.push(@run(gone, other_gone, size))
        if is_whole { ends.push_unique((gone + size, other_gone + size)) }
      }
    }
  }

  shared
}

// Whether the words match that are this far from `here` and `there`.
fn Pair.matches(self, gone: Int, other_gone: Int) -> Bool {
  @one.keys.get(@here + @side * gone) is some(key)
    and @other.keys.get(@there + @side * other_gone) == some(key)
}

// How many words match from these on, `after` some that do, and whether the match ends there.
fn Pair.match_from(
  self,
  gone: Int,
  other_gone: Int,
  at_least: Size,
  after: Int = 0,
) -> (Int, Bool) {
  var size = 0
  while @matches(gone + size, other_gone + size) {
    size += 1
    if after + size < passage_words or gone + size < at_least { continue }
    last = @run(gone + size - passage_words, other_gone + size - passage_words, passage_words)
    if @one.is_free[last.span.start] and @other.is_free[last.span.start + last.offset] {
      return (size, false)
    }
  }

  (size, true)
}

fn Pair.run(self, gone: Int, other_gone: Int, size: Int) -> Run {
  (first, other_first) = (@here + @side * gone, @there + @side * other_gone)
  start = if @side < 0 { first - size + 1 } else { first }
  Run { span: Span { start, end: start + size }, offset: other_first - first }
}
