// Finds the passages that two articles share.
//
// A stored article is indexed by a few seeds, which are short phrases at regular steps. Any passage
// that's long enough holds a whole one. So a search looks up every phrase of its own, and then
// compares words outward from each seed that it meets.
import ./spans { Span }
import ./words { Word }

// Fewer words in a row than this may be the same by chance.
pub const min_words = 10

const seed_words = 6
const seed_step = min_words - seed_words + 1

fn phrase_key(words: [Word], start: Size) -> u64 {
  var key: u64 = 0
  for word in words[start..start + seed_words] { key = key *% 0x9e37_79b9_7f4a_7c15 +% word.key }
  key
}

// What to index an article by.
pub fn seeds(words: [Word]) -> List<u64> {
  var keys = List<u64>()
  for start in 0..=words.size - seed_words by seed_step { keys.push(phrase_key(words, start)) }
  keys
}

// The words at `span` in the searched article are in the other one too, `offset` words later.
pub data Run { span: Span, offset: Int }

// A search for copies of some of an article's words.
pub type Search {
  words: [Word],
  wanted: Span,
  window: Span,  // has enough on each side to tell whether a wanted word is in a long enough run
  starts: Map<u64, List<Size>>,  // of each phrase in the window
}

pub fn Search.new(words: [Word], wanted: Span) -> Search {
  require wanted.end <= words.size

  margin = min_words - 1
  window = Span { start: max(wanted.start - margin, 0), end: min(wanted.end + margin, words.size) }
  var starts = Map<u64, List<Size>>()
  for start in window.start..=window.end - seed_words {
    starts.get_or_insert(phrase_key(words, start), []).push(start)
  }

  Search { words, wanted, window, starts }
}

// An article that has a copy of any wanted word has one of these among its `seeds`.
pub fn Search.phrases(self) -> List<u64> { @starts.keys() }

// The wanted words that are in a passage which `other` shares.
pub fn Search.runs_in(self, other: [Word]) -> List<Run> {
  var runs = List<Run>()
  for there in 0..=other.size - seed_words by seed_step {
    starts = @starts.get(phrase_key(other, there)) else continue
    for here in starts {
      if @run_from(other, here, there - here) is some(run) { runs.push(run) }
    }
  }

  runs
}

// Returns none if an earlier seed is in the same run, so that each run is found once.
fn Search.run_from(self, other: [Word], here: Size, offset: Int) -> Run? {
  var start = here, end = here
  while start > @window.start and is_same(@words, other, start - 1, offset) {
    start -= 1
    if here - start == seed_step { return none }
  }

  while end < @window.end and is_same(@words, other, end, offset) { end += 1 }
  if end - start < min_words { return none }
  Run { span: try Span { start, end }.overlap(@wanted), offset }
}

fn is_same(words: [Word], other: [Word], at: Size, offset: Int) -> Bool {
  other.get(at + offset) is some(word) and word.key == words[at].key
}
