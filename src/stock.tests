import random

fn random_text(edit rng: random.Rng, size: Int) -> List<Word> {
  words.split(List.filled_by(size, _ => ["أمة", "امه", "لا", "نعم"][rng.below(4)]).join(" "))
}

test "the stock in any span is just what looking for each phrase as a quote finds" (seed: u32) {
  var rng = random.new(seed), listed: Listed = store.Table(), everywhere = List<Span>()
  text = random_text(edit rng, 60)
  for id in 0..rng.below(4) {
    // Some of these have a word that's changed, and so may only be there in part.
    (from, size) = (rng.below(20), min_phrase_words + rng.below([3, 36][rng.below(2)]))
    var phrase: List<Word> = copy text[from..from + size]
    if rng.below(3) == 0 { phrase[rng.below(size)] = random_text(edit rng, 1)[0] }
    listed.insert("{id}", Phrase { text: "", words: phrase })
    everywhere += words.find_all(text, phrase)
  }

  start = rng.below(text.size)
  span = Span { start, end: start + 1 + rng.below(text.size - start) }
  found = places_over(listed, text, span).map(place => (place.start, place.end))
  expect found.map(((at, _)) => at).is_sorted()
  expect found.sorted()
    == everywhere
      .filter(place => place.overlap(span) is not none)
      .map(place => (place.start, place.end))
      .sorted()
}

test "the longest phrase is found from either end, and a text with no seams is looked at no further" {
  var listed: Listed = store.Table()
  text = words.split("لا ".repeat(200))
  listed.insert("", Phrase { text: "", words: copy text[..max_phrase_words] })
  word = Span { start: 100, end: 101 }
  expect to_seams(listed, text, word) == Span { start: 61, end: 140 }
  expect places_over(listed, text, word).size == max_phrase_words
}
