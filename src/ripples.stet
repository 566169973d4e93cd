// Finds the stored words whose printings may depend on whether a stock phrase is listed.
//
// A search for the copies of each of its places would meet all the others, again and again. So this
// follows them all at once, and keeps no account of which word is a copy of which. It may find a
// few words too many, but never too few.
import ./passages { min_words }
import ./spans { Span, merge }
import ./state { State }
import ./stock { Listed, Phrase }
import ./words { Word }

// Some words of each article, in order.
pub type Marks = Map<Text, List<Span>>

// The phrase has to be among those that are listed in `state`.
pub fn of(state: State, phrase: Phrase) -> Marks {
  var marks: Marks = Map()
  for id in state.articles.all().keys() {
    spans = state.with_article(id, article => around(state.stock_phrases, article.words, phrase))
    if not spans.is_empty() { marks[id] = spans }
  }

  spread(state, edit marks)
  marks
}

// A passage that's only shared while the phrase isn't listed overlaps it in one of the two places,
// and goes no farther than its reach there.
fn around(listed: Listed, text: [Word], phrase: Phrase) -> List<Span> {
  var spans = List<Span>()
  for place in words.find_all(text, phrase.words) {
    merge(edit spans, passages.reach(listed, text, place))
  }

  spans
}

// Marks all the printings that the marked words would have if nothing were listed.
fn spread(state: State, edit marks: Marks) {
  var ripple = Ripple {}, grown = marks.keys()
  while not grown.is_empty() {
    ripple.phrases = Set()
    for id in replace(edit grown, []) {
      state.with_article(id, article => for span in marks[id] { ripple.add(article.words, span) })
    }

    for id in state.articles_with_seeds(ripple.phrases.keys()) {
      known = marks.get(id) else []
      spans = state.with_article(id, article => ripple.marks_in(article.words, known))
      if spans == known { continue }
      marks[id] = spans
      grown.push(id)
    }
  }
}

// The passages that have marked words, by their `key_of`, each with a span of it that holds those.
// The ones that have changed in this round have their seeds in `phrases`.
data Ripple { marked: Map<u64, Span> = Map(), phrases: Set<u64> = Set() }

fn Ripple.add(edit self, text: [Word], span: Span) {
  var changed = List<Size>()
  for start in max(span.start - min_words + 1, 0)..min(span.end, text.size - min_words + 1) {
    part = Span { start: max(span.start - start, 0), end: min(span.end - start, min_words) }
    key = passages.key_of(text, start, min_words)
    known = @marked.get(key)
    if known?.has_all(part) == some(true) { continue }
    @marked[key] = part.joined_with(known else part)
    changed.push(start)
  }

  @phrases.extend(passages.possible_seeds(text, changed))
}

fn Ripple.marks_in(self, text: [Word], take known: List<Span>) -> List<Span> {
  for area in passages.around_seeds(text, @phrases) {
    for start in area.start..=area.end - min_words {
      part = @marked.get(passages.key_of(text, start, min_words)) else continue
      merge(edit known, part.moved_by(start))
    }
  }

  known
}
