// Finds the passages that articles share.
//
// A stored article is indexed by a few seeds, which are short phrases at regular steps. Any passage
// that's long enough holds a whole one. So a search looks up every phrase of its own, and then
// compares the passages around each seed that it meets.
import ./spans { Span }
import ./words { Word }

// Fewer words in a row than this may be the same by chance.
pub const min_words = 10

const seed_words = 6
const seed_step = min_words - seed_words + 1

fn key_of(words: [Word], start: Size, size: Size) -> u64 {
  var key: u64 = 0
  for word in words[start..start + size] { key = key *% 0x9e37_79b9_7f4a_7c15 +% word.key }
  key
}

// The keys of a passage's words. A `key_of` only finds candidates, as words can be chosen to share
// one.
type Passage = [u64; min_words]

fn passage_at(words: [Word], start: Size) -> Passage {
  var keys: Passage = [0; min_words]
  for i in 0..min_words { keys[i] = words[start + i].key }
  keys
}

// What to index an article by.
pub fn seeds(words: [Word]) -> List<u64> {
  var keys = List<u64>()
  for start in 0..=words.size - seed_words by seed_step {
    keys.push(key_of(words, start, seed_words))
  }

  keys
}

// How many places have the passage that's in the most. They may overlap.
pub fn most_repeats(words: [Word]) -> Int {
  var counts = Map<Passage, Int>()
  for start in 0..=words.size - min_words { counts.increment(passage_at(words, start)) }
  counts.values().max() else 0
}

// The words at `span` in the searched article are in the other one too, `offset` words later.
pub data Run { span: Span, offset: Int }

// A passage of `min_words` that's being looked for, which has the wanted words at `span`. Positions
// are the searched article's, so one that's taken from a copy may start before 0.
data Probe { start: Int, span: Span }

// A search for copies of some of an article's words.
pub type Search {
  probes: Map<Passage, List<Probe>> = Map(),
  phrases: Set<u64> = Set(),  // of all the probes
  new_phrases: Set<u64> = Set(),
}

pub fn Search.new(words: [Word], wanted: Span) -> Search {
  require wanted.end <= words.size

  var search = Search {}
  search.look_for(words, wanted.start - min_words + 1, wanted.end, Run { span: wanted, offset: 0 })
  search
}

// Also looks for the copies of a run that was found in `other`. The passages that are wholly inside
// it are the searched article's own, so only those that cross its ends can lead anywhere new.
pub fn Search.follow(edit self, other: [Word], run: Run) {
  Span { start, end } = run.span.moved_by(run.offset)
  @look_for(other, start - min_words + 1, start, run)
  @look_for(other, max(end - min_words + 1, start), end, run)
}

// Adds the passages of `words` that start in `from..to`, as ways to find the run's words.
fn Search.look_for(edit self, words: [Word], from: Int, to: Int, run: Run) {
  var next_phrase = 0
  for there in max(from, 0)..min(to, words.size - min_words + 1) {
    start = there - run.offset
    span = Span { start: max(start, run.span.start), end: min(start + min_words, run.span.end) }
    edit same = @probes.get_or_insert(passage_at(words, there), [])
    if same.has(Probe { start, span }) { continue }
    same.push(Probe { start, span })

    for at in max(there, next_phrase)..there + seed_step {
      phrase = key_of(words, at, seed_words)
      @phrases.add(phrase)
      @new_phrases.add(phrase)
    }

    next_phrase = there + seed_step
  }
}

// An article has one of these among its `seeds` if it has a passage that the search has begun to
// look for since the last call.
pub fn Search.take_new_phrases(edit self) -> List<u64> { replace(edit @new_phrases, Set()).keys() }

// The wanted words that `other` has in any of the passages, in runs that are as long as can be.
pub fn Search.runs_in(self, other: [Word]) -> List<Run> {
  var found = Map<Int, List<Span>>()  // by offset
  for seed in 0..=other.size - seed_words by seed_step {
    if not @phrases.has(key_of(other, seed, seed_words)) { continue }
    for there in max(seed - seed_step + 1, 0)..=min(seed, other.size - min_words) {
      for probe in @probes.get(passage_at(other, there)) else continue {
        merge(edit found.get_or_insert(there - probe.start, []), probe.span)
      }
    }
  }

  var runs = List<Run>()
  for offset, spans in found {
    for span in spans { runs.push(Run { span, offset }) }
  }

  runs
}

// Adds words to spans that are in order and don't touch. They usually join the last one.
fn merge(edit spans: List<Span>, added: Span) {
  var joined = added, at = spans.size
  while at > 0 and joined.start <= spans[at - 1].end {
    at -= 1
    if spans[at].start <= joined.end {
      met = spans.remove(at)
      joined = Span { start: min(joined.start, met.start), end: max(joined.end, met.end) }
    }
  }

  spans.insert(at, joined)
}
