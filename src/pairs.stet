// Decides which of two texts' matching words they share.
import ./passages { min_words }
import ./spans { Span, merge }
import ./stock { Listed }
import ./words { Word }

// Words are only shared among this many that match in a row.
pub const min_match = 3

// Positions and spans are those of `one`, and the same words are `offset` later in `other`.
pub data Pair { listed: read Listed, one: [Word], other: [Word] }

// The shared words of every match that overlaps `near`.
pub fn Pair.shared_in(self, near: Span, offset: Int) -> List<Span> {
  var shared = List<Span>(), at = near.start
  while at < near.end {
    if not @matches(at, offset) {
      at += 1
      continue
    }

    run = @match_through(at, offset)
    if @is_passage(run, offset) { merge(edit shared, run) }
    at = run.end
  }

  shared
}

fn Pair.matches(self, at: Int, offset: Int) -> Bool {
  @one.get(at) is some(word) and @other.get(at + offset)?.key == some(word.key)
}

// A word that matches, with all that do before and after it.
fn Pair.match_through(self, at: Size, offset: Int) -> Span {
  var start = at, end = at + 1
  while @matches(start - 1, offset) { start -= 1 }
  while @matches(end, offset) { end += 1 }
  Span { start, end }
}

// Whether a match has `min_words` in a row that are stock in neither place.
fn Pair.is_passage(self, run: Span, offset: Int) -> Bool {
  var start = run.start
  while start + min_words <= run.end {
    tried = Span { start, end: start + min_words }
    here = stock.places_over(@listed, @one, tried)
    there = stock.places_over(@listed, @other, tried.moved_by(offset))
    start =
      (here.map(place => place.end) + there.map(place => place.end - offset)).max() else return true
  }

  false
}
