// Finds the stored words whose printings may depend on whether a stock phrase is listed.
//
// A search for the copies of each of its places would meet all the others, again and again. So this
// follows them all at once, and keeps no account of which word is a copy of which. It may find a
// few words too many, but never too few.
import server/store
import ./pairs { min_match }
import ./passages { hash_at }
import ./spans { Marks, Span, have_all, merge }
import ./state { State }
import ./stock { Listed, Phrase }
import ./words { Word }

// All the words that a phrase may keep from being shared. It has to be listed in `state`.
pub fn near(state: State, phrase: Phrase) -> Marks {
  var marks: Marks = Map()
  for id in state.articles.all().keys() {
    spans = state.with_article(id, article => around(state.stock_phrases, article.words, phrase))
    if not spans.is_empty() { marks[id] = spans }
  }

  spread(state, edit marks)
  marks
}

// A passage that's only shared while the phrase isn't listed overlaps it in one of the two places.
// There, it and its pieces go no farther than the phrase's surroundings.
fn around(listed: Listed, text: [Word], phrase: Phrase) -> List<Span> {
  passages.surroundings(listed, text, words.find_all(text, phrase.words))
}

// Marks all the printings that the marked words would have if nothing were listed.
fn spread(state: State, edit marks: Marks) {
  no_stock: Listed = store.Table()
  var grown = copy marks
  while not grown.is_empty() {
    var next: Marks = Map()
    for ripple in ripples_from(state, no_stock, grown) {
      var marked = Marked {}
      for id in ripple.from {
        state.with_article(id, article => for span in grown[id] { marked.add(article.words, span) })
      }

      seeds = Set.of(ripple.seeds)
      for id in ripple.to {
        state.with_article(id, article => {
          seeded = passages.near_seeds(article.words, seeds)
          areas = passages.surroundings(no_stock, article.words, seeded)
          for span in marked.find_in(article.words, areas, known: marks.get(id) else []) {
            merge(edit marks.get_or_insert(id, []), span)
            merge(edit next.get_or_insert(id, []), span)
          }
        })
      }
    }

    grown = next
  }
}

// Marks go from some articles to others that have their seeds. Three words may be the same by
// chance, so if all the articles were in one ripple, the marks would creep through everything.
data Ripple { from: Set<Text> = Set(), seeds: List<u64> = [], to: Set<Text> = Set() }

// Each seed is in one ripple, which is that of the first article that has it around its marks.
fn ripples_from(state: State, no_stock: Listed, marks: Marks) -> List<Ripple> {
  ids = marks.keys()
  var asked = List<(u64, Size)>(), ripples = List.filled(ids.size, Ripple {})
  for at, id in ids {
    seeds =
      state.with_article(id, article => passages.seeds_around(no_stock, article.words, marks[id]))
    for seed in seeds { asked.push((seed, at)) }
  }

  // The index is much faster to read in order.
  asked.sort_by_int(((seed, _)) => passages.sort_key(seed))
  for same in asked.chunks_by(((seed, _)) => seed) {
    (seed, first) = same[0]
    var is_stored = false
    state.articles.scan_ids_by(it => it.seed, seed, id => {
      is_stored = true
      ripples[first].to.add(id)
    })

    if not is_stored { continue }
    ripples[first].seeds.push(seed)
    for (_, at) in same { ripples[first].from.add(ids[at]) }
  }

  ripples
}

// Each `min_match` words in a row that have marked ones, by their hash, with a span that holds
// those.
data Marked { parts: Map<u64, Span> = Map() }

fn Marked.add(edit self, text: [Word], span: Span) {
  for start in max(span.start - min_match + 1, 0)..min(span.end, text.size - min_match + 1) {
    part = Span { start: max(span.start - start, 0), end: min(span.end - start, min_match) }
    edit known = @parts.get_or_insert(hash_at(text, start, min_match), part)
    known = known.joined_with(part)
  }
}

// The words of `areas` that these mark, leaving out most of those that are known.
fn Marked.find_in(self, text: [Word], areas: [Span], known: [Span]) -> List<Span> {
  var found = List<Span>()
  for area in areas {
    for start in area.start..=area.end - min_match {
      if have_all(known, Span { start, end: start + min_match }) { continue }
      span = @parts.get(hash_at(text, start, min_match))?.moved_by(start) else continue
      if not have_all(known, span) { merge(edit found, span) }
    }
  }

  found
}
