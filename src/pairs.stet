// Decides which of two texts' matching words they share, as a passage or as a piece of one.
import ./passages { max_distance, min_words }
import ./spans { Span, merge }
import ./stock { Listed }
import ./words { Word }

// A piece begins with this many words that match, after at most `max_skip` in each place.
pub const min_match = 3
pub const max_skip = 5

// Positions and spans are those of `one`, and the same words are `offset` later in `other`.
pub data Pair { listed: read Listed, one: [Word], other: [Word] }

// The shared words of every match that overlaps `near`.
pub fn Pair.shared_in(self, near: Span, offset: Int) -> List<Span> {
  var shared = List<Span>(), at = near.start
  while at < near.end {
    if not @matches(at, offset) {
      at += 1
      continue
    }

    run = @match_through(at, offset)
    if @is_passage(run, offset) {
      merge(edit shared, run)
    } else {
      for side in [-1, 1] {
        if @piece_in(run, offset, side) is some(piece) { merge(edit shared, piece) }
      }
    }

    at = run.end
  }

  shared
}

fn Pair.matches(self, at: Int, offset: Int) -> Bool {
  @one.get(at) is some(word) and @other.get(at + offset)?.key == some(word.key)
}

// A word that matches, with all that do before and after it.
fn Pair.match_through(self, at: Size, offset: Int) -> Span {
  var start = at, end = at + 1
  while @matches(start - 1, offset) { start -= 1 }
  while @matches(end, offset) { end += 1 }
  Span { start, end }
}

// Whether a match has `min_words` in a row that are stock in neither place.
fn Pair.is_passage(self, run: Span, offset: Int) -> Bool {
  var start = run.start
  while start + min_words <= run.end {
    tried = Span { start, end: start + min_words }
    here = stock.places_over(@listed, @one, tried)
    there = stock.places_over(@listed, @other, tried.moved_by(offset))
    start =
      (here.map(place => place.end) + there.map(place => place.end - offset)).max() else return true
  }

  false
}

// The most of a match that's a piece of a passage before it, if `side` is -1, or after it if
// it's 1. The piece may leave out the nearest words, where they're in the passage in one of the
// places.
fn Pair.piece_in(self, run: Span, offset: Int, side: Int) -> Span? {
  for size in reverse min_match..=run.size() {
    first = if side < 0 { run.end - size } else { run.start + size - 1 }
    if not @starts_piece(first, first + offset, side) { continue }
    return if side < 0 { Span { ..run, start: first } } else { Span { ..run, end: first + 1 } }
  }

  none
}

// Whether some way of skipping comes to these two words from a passage on that side. It follows the
// skips backward, through any pieces in between.
fn Pair.starts_piece(self, first: Int, other_first: Int, side: Int) -> Bool {
  var starts: List<(Int, Int)> = [(first, other_first)], done = 0
  while done < starts.size {
    (here, there) = starts[done]
    done += 1
    for skip in 0..=min(max_skip, max_distance - (here - first).abs()) {
      for other_skip in 0..=min(max_skip, max_distance - (there - other_first).abs()) {
        last = here + side * (skip + 1)
        offset = there + side * (other_skip + 1) - last

        // A skip only begins where a match ends.
        if not @matches(last, offset) or @matches(last - side, offset) { continue }
        run = @match_through(last, offset)
        if @is_passage(run, offset) { return true }
        for size in min_match..=min(run.size(), max_distance) {
          start = last + side * (size - 1)
          starts.push_unique((start, start + offset))
        }
      }
    }
  }

  false
}
