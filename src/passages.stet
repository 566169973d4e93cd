// The passages that articles share, and where to look for them.
//
// A stored article is indexed by a few seeds, which are short phrases at regular steps. Any passage
// that's long enough holds a whole one. So a search looks up every phrase of its own, and then
// compares the words around each seed that it meets. Only passages that have no stock word are
// looked up, so a listed phrase costs nothing however often it's printed.
import ./spans { Span, merge }
import ./stock { Listed }
import ./words { Word }

// Fewer words in a row than this may be the same by chance.
pub const passage_words = 10

// At most this many words lie between a passage and a piece of it, in each place.
pub const max_distance = 40

const seed_words = 6
const seed_step = passage_words - seed_words + 1

// A hash of some words in a row, from their keys. It only finds candidates, as words can be chosen
// to share one.
pub fn hash_of<T>(words: [T], key_of: fn(T) -> u64) -> u64 {
  var hash: u64 = 0
  for word in words { hash = hash *% 0x9e37_79b9_7f4a_7c15 +% key_of(word) }
  hash
}

pub fn hash_at(words: [Word], start: Size, size: Size) -> u64 {
  hash_of(words[start..start + size], word => word.key)
}

// For `sort_by_int`, which is the fastest sort of a long list. An Int has no room for all 64 bits,
// so this drops the lowest, and two hashes that differ only in that sort as one.
pub fn sort_key(hash: u64) -> Int { Int(hash >> 1) }

// The keys of a passage's words, which tell it from another that has the same hash.
type Passage = [u64; passage_words]

fn passage_at(words: [Word], start: Size) -> Passage {
  var keys: Passage = [0; passage_words]
  for i in 0..passage_words { keys[i] = words[start + i].key }
  keys
}

// What to index an article by.
pub fn seeds(words: [Word]) -> List<u64> {
  var hashes = List<u64>()
  for start in 0..=words.size - seed_words by seed_step {
    hashes.push(hash_at(words, start, seed_words))
  }

  hashes
}

// An article that has the passage at any of `starts`, which are in order, has one of these seeds.
pub fn possible_seeds(words: [Word], starts: [Size]) -> List<u64> {
  var hashes = List<u64>(), next = 0
  for start in starts {
    for at in max(start, next)..start + seed_step { hashes.push(hash_at(words, at, seed_words)) }
    next = start + seed_step
  }

  hashes
}

// How many places have the passage that's in the most. They may overlap.
pub fn most_repeats(words: [Word]) -> Int {
  var counts = Map<Passage, Int>()
  for start in 0..=words.size - passage_words { counts.increment(passage_at(words, start)) }
  counts.values().max() else 0
}

// Where each passage of `area` that has no stock word starts.
pub fn stock_free_starts(listed: Listed, words: [Word], area: Span) -> List<Size> {
  var starts = List<Size>(), from = area.start
  for place in stock.places_over(listed, words, area) {
    for start in from..=place.start - passage_words { starts.push(start) }
    from = max(from, place.end)
  }

  for start in from..=area.end - passage_words { starts.push(start) }
  starts
}

// The span, widened on each side to take in a passage that has no stock word and lies between two
// seams, or else to the end of the text. That passage is free of stock in any text that matches
// from seam to seam. So a match that runs from the span to beyond this is shared through it.
fn to_free_passages(listed: Listed, words: [Word], span: Span) -> Span {
  // With nothing listed, the passages that overlap the span do as well.
  if listed.size() == 0 {
    return Span {
      start: max(span.start - passage_words + 1, 0),
      end: min(span.end + passage_words - 1, words.size),
    }
  }

  inner = stock.to_seams(listed, words, span)
  var start = inner.start - passage_words
  while start > 0 {
    places = stock.places_over(listed, words, Span { start, end: start + passage_words })
    start = (places.first()?.start else break) - passage_words
  }

  var end = inner.end + passage_words
  while end < words.size {
    places = stock.places_over(listed, words, Span { start: end - passage_words, end })
    end = (places.map(place => place.end).max() else break) + passage_words
  }

  stock.to_seams(listed, words, Span { start: max(start, 0), end: min(end, words.size) })
}

// The stretches that hold both a shared word and the passage that it's shared through, if one of
// those is in `spans`, which are in order. Each is widened once for the passage, and again for the
// word's piece, which is a passage too if it gets as far as the edge of that.
pub fn surroundings(listed: Listed, words: [Word], spans: [Span]) -> List<Span> {
  // Widening is slow, so spans whose surroundings would meet are taken together.
  var groups = List<Span>()
  for span in spans {
    if edit groups.last() is some(last) and span.start <= last.end + 2 * max_distance {
      last = last.joined_with(span)
    } else {
      groups.push(span)
    }
  }

  var areas = List<Span>()
  for group in groups {
    Span { start, end } = to_free_passages(listed, words, group)
    wider = Span { start: max(start - max_distance, 0), end: min(end + max_distance, words.size) }
    merge(edit areas, to_free_passages(listed, words, wider))
  }

  areas
}

// An article has one of these among its `seeds` if it shares any words of `spans` with this one.
pub fn seeds_around(listed: Listed, words: [Word], spans: [Span]) -> List<u64> {
  surroundings(listed, words, spans)
    .flat_map(area => possible_seeds(words, stock_free_starts(listed, words, area)))
}

// The stretches that hold every passage whose seed is one of `hashes`.
pub fn near_seeds(words: [Word], hashes: Set<u64>) -> List<Span> {
  var areas = List<Span>()
  for seed in 0..=words.size - seed_words by seed_step {
    if not hashes.has(hash_at(words, seed, seed_words)) { continue }
    merge(edit areas, Span {
      start: max(seed - seed_step + 1, 0),
      end: min(seed + passage_words, words.size),
    })
  }

  areas
}
