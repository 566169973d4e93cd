// The stock phrases that the admin has listed, and where they are in a text.
import server/store
import ./spans { Span }
import ./words { Word }

pub const min_phrase_words = 5
pub const max_phrase_words = 40

pub data Phrase { text: Text, words: List<Word> }
  where min_phrase_words <= words.size <= max_phrase_words

pub data PhraseIndexes {
  opening: store.Index<u64>,
  pair: store.Index<(u64, u64)>,  // by each two words that are side by side
}

pub PhraseIndexes is store.Indexes<Text, Phrase> {
  fn add_keys(edit self, _id: Text, phrase: Phrase) {
    @opening.add(opening_of(phrase.words))
    for at in 1..phrase.words.size { @pair.add((phrase.words[at - 1].key, phrase.words[at].key)) }
  }
}

pub type Listed = store.Table<Text, Phrase, store.InMemory, PhraseIndexes>

// Only finds candidates, as other words may have the same.
fn opening_of(text: [Word]) -> u64 {
  var key: u64 = 0
  for word in text.first_items(min_phrase_words) { key = key *% 31 +% word.key }
  key
}

// The sizes of the listed phrases that the text begins with.
pub fn sizes_at_start(listed: Listed, text: [Word]) -> List<Size> {
  var sizes = List<Size>()
  listed.scan_ids_by(it => it.opening, opening_of(text), id => {
    _ = listed.read(id, phrase => {
      if words.starts_with(text, phrase.words) { sizes.push(phrase.words.size) }
    })
  })

  sizes
}

// A seam is an end of the text, or comes between two words that no listed phrase has side by side.
// So no phrase lies across it, here or in any other text that has those two words.
fn is_seam(listed: Listed, text: [Word], at: Size) -> Bool {
  if at == 0 or at == text.size { return true }
  listed.count_by(it => it.pair, (text[at - 1].key, text[at].key)) == 0
}

// The span, widened to the nearest seams, or as far as the longest phrase could go. In any text
// that has all of these words, they hold every phrase that overlaps the span.
pub fn to_seams(listed: Listed, text: [Word], span: Span) -> Span {
  var start = span.start, end = span.end
  while span.start - start < max_phrase_words - 1 and not is_seam(listed, text, start) {
    start -= 1
  }

  while end - span.end < max_phrase_words - 1 and not is_seam(listed, text, end) { end += 1 }
  Span { start, end }
}

// The places of whole listed phrases that have any of the span's words, in order of their starts.
pub fn places_over(listed: Listed, text: [Word], span: Span) -> List<Span> {
  var places = List<Span>()
  if listed.size() == 0 { return places }
  for start in to_seams(listed, text, span).start..span.end {
    for size in sizes_at_start(listed, text[start..]) {
      if start + size > span.start { places.push(Span { start, end: start + size }) }
    }
  }

  places
}
