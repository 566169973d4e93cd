// Finds the passages that articles share.
//
// A stored article is indexed by a few seeds, which are short phrases at regular steps. Any passage
// that's long enough holds a whole one. So a search looks up every phrase of its own, and then
// compares the passages around each seed that it meets. Only passages that have no stock word are
// looked up, so a listed phrase costs nothing however often it's printed.
import ./spans { Span, merge }
import ./stock { Listed }
import ./words { Word }

// Fewer words in a row than this may be the same by chance.
pub const min_words = 10

const seed_words = 6
const seed_step = min_words - seed_words + 1

pub fn key_of(words: [Word], start: Size, size: Size) -> u64 {
  var key: u64 = 0
  for word in words[start..start + size] { key = key *% 0x9e37_79b9_7f4a_7c15 +% word.key }
  key
}

// The keys of a passage's words. A `key_of` only finds candidates, as words can be chosen to share
// one.
type Passage = [u64; min_words]

fn passage_at(words: [Word], start: Size) -> Passage {
  var keys: Passage = [0; min_words]
  for i in 0..min_words { keys[i] = words[start + i].key }
  keys
}

// What to index an article by.
pub fn seeds(words: [Word]) -> List<u64> {
  var keys = List<u64>()
  for start in 0..=words.size - seed_words by seed_step {
    keys.push(key_of(words, start, seed_words))
  }

  keys
}

// An article that has the passage at any of `starts`, which are in order, has one of these seeds.
pub fn possible_seeds(words: [Word], starts: [Size]) -> List<u64> {
  var keys = List<u64>(), next = 0
  for start in starts {
    for at in max(start, next)..start + seed_step { keys.push(key_of(words, at, seed_words)) }
    next = start + seed_step
  }

  keys
}

// How many places have the passage that's in the most. They may overlap.
pub fn most_repeats(words: [Word]) -> Int {
  var counts = Map<Passage, Int>()
  for start in 0..=words.size - min_words { counts.increment(passage_at(words, start)) }
  counts.values().max() else 0
}

// The words at `span` in the searched article are in the other one too, `offset` words later.
pub data Run { span: Span, offset: Int }

// Where each passage of `area` that has no stock word starts.
fn stock_free_starts(listed: Listed, words: [Word], area: Span) -> List<Size> {
  var starts = List<Size>(), from = area.start
  for place in stock.places_over(listed, words, area) {
    for start in from..=place.start - min_words { starts.push(start) }
    from = max(from, place.end)
  }

  for start in from..=area.end - min_words { starts.push(start) }
  starts
}

// The span, widened on each side to take in a passage that has no stock word and lies between two
// seams, or else to the end of the text. That passage is free of stock in any text that matches
// from seam to seam. So a match that runs from the span to beyond this is shared through it.
pub fn reach(listed: Listed, words: [Word], span: Span) -> Span {
  // With nothing listed, the passages that overlap the span do as well.
  if listed.size() == 0 {
    return Span {
      start: max(span.start - min_words + 1, 0),
      end: min(span.end + min_words - 1, words.size),
    }
  }

  inner = stock.to_seams(listed, words, span)
  var start = inner.start - min_words
  while start > 0 {
    places = stock.places_over(listed, words, Span { start, end: start + min_words })
    start = (places.first()?.start else break) - min_words
  }

  var end = inner.end + min_words
  while end < words.size {
    places = stock.places_over(listed, words, Span { start: end - min_words, end })
    end = (places.map(place => place.end).max() else break) + min_words
  }

  stock.to_seams(listed, words, Span { start: max(start, 0), end: min(end, words.size) })
}

// A passage of `min_words` that's being looked for, as a way to the wanted words at `span`. If it
// stands apart from those, `bridge` has the keys of the words in between. Positions are the
// searched article's, so one that's taken from a copy may start before 0.
data Probe { start: Int, span: Span, bridge: List<u64> = [] }

// Where the bridge starts and ends.
fn Probe.gap(self) -> (Int, Int) {
  if @start > @span.end { return (@span.end, @start) }
  (min(@start + min_words, @span.start), @span.start)
}

// Whether a copy of its passage, `offset` words later, also has the bridge.
fn Probe.is_bridged_in(self, other: [Word], offset: Int) -> Bool {
  for i, key in @bridge {
    if other.get(@gap().0 + offset + i)?.key != some(key) { return false }
  }

  true
}

// Whether it finds all that another probe for the same passage would.
fn Probe.stands_for(self, other: Probe) -> Bool {
  @start == other.start and @span.has_all(other.span) and @bridge == other.bridge
}

// A search for copies of some of an article's words.
pub type Search {
  wanted: Span,
  keys: List<u64>,  // of the wanted words
  probes: Map<Passage, List<Probe>> = Map(),
  phrases: Set<u64> = Set(),  // of all the probes
  new_phrases: Set<u64> = Set(),
}

pub fn Search.new(listed: Listed, words: [Word], wanted: Span) -> Search {
  require wanted.end <= words.size

  var search = Search { wanted, keys: words[wanted.start..wanted.end].map(word => word.key) }
  search.look_around(listed, words, wanted, Run { span: wanted, offset: 0 })
  search
}

// Also looks for the copies of a run that was found in `other`. Away from its ends, it has the
// searched article's own passages and stock, so only those near its ends can lead anywhere new.
pub fn Search.follow(edit self, listed: Listed, other: [Word], run: Run) {
  Span { start, end } = run.span.moved_by(run.offset)
  @look_around(listed, other, Span { start, end: start + 1 }, run)
  @look_around(listed, other, Span { start: end - 1, end }, run)
}

// Adds the passages of `words` that are within reach of `near`, as ways to find the run's words.
fn Search.look_around(edit self, listed: Listed, words: [Word], near: Span, run: Run) {
  area = reach(listed, words, near)
  span = run.span.moved_by(run.offset).overlap(area)?.moved_by(-run.offset) else return
  var added = List<Size>()
  for there in stock_free_starts(listed, words, area) {
    var probe = Probe { start: there - run.offset, span }
    (from, to) = probe.gap()
    for at in from..to { probe.bridge.push(words[at + run.offset].key) }
    edit same = @probes.get_or_insert(passage_at(words, there), [])
    if same.any(known => known.stands_for(probe)) { continue }
    same.retain(known => not probe.stands_for(known))
    same.push(probe)
    added.push(there)
  }

  for phrase in possible_seeds(words, added) {
    @phrases.add(phrase)
    @new_phrases.add(phrase)
  }
}

// An article has one of these among its `seeds` if it has a passage that the search has begun to
// look for since the last call.
pub fn Search.take_new_phrases(edit self) -> List<u64> { replace(edit @new_phrases, Set()).keys() }

// The stretches that hold every passage whose seed is one of `phrases`.
pub fn around_seeds(words: [Word], phrases: Set<u64>) -> List<Span> {
  var areas = List<Span>()
  for seed in 0..=words.size - seed_words by seed_step {
    if not phrases.has(key_of(words, seed, seed_words)) { continue }
    merge(edit areas, Span {
      start: max(seed - seed_step + 1, 0),
      end: min(seed + min_words, words.size),
    })
  }

  areas
}

// The wanted words that `other` shares through any of the passages, in runs that are as long as can
// be.
pub fn Search.runs_in(self, listed: Listed, other: [Word]) -> List<Run> {
  var found = Map<Int, List<Span>>()  // by offset
  for area in around_seeds(other, @phrases) {
    for there in stock_free_starts(listed, other, area) {
      for probe in @probes.get(passage_at(other, there)) else continue {
        offset = there - probe.start
        if probe.is_bridged_in(other, offset) {
          @take_in(edit found.get_or_insert(offset, []), probe, other, offset)
        }
      }
    }
  }

  var runs = List<Run>()
  for offset, spans in found {
    for span in spans { runs.push(Run { span, offset }) }
  }

  runs
}

// Adds the words of a probe's span that match in a row from its passage on, stock or not.
fn Search.take_in(self, edit spans: List<Span>, probe: Probe, other: [Word], offset: Int) {
  Span { start: low, end: high } = probe.span
  var start = probe.start.clamp(low, high), end = (probe.start + min_words).clamp(low, high)

  // Words that have been found aren't compared again.
  if spans.last_where(span => span.has_all(Span { start, end })) is some(known) {
    if known.has_all(probe.span) { return }
    (start, end) = (known.start, known.end)
  }

  while start > low and @is_matched(start - 1, other, offset) { start -= 1 }
  while end < high and @is_matched(end, other, offset) { end += 1 }
  if start < end { merge(edit spans, Span { start, end }) }
}

fn Search.is_matched(self, at: Int, other: [Word], offset: Int) -> Bool {
  other.get(at + offset)?.key == some(@keys[at - @wanted.start])
}
