import ./articles { Article }
import ./plain
import ./samples { counting, keyed, patchwork }

// The wanted words of `own` that a search finds in `other`, if nothing else is stored.
fn runs_in(own: [Word], wanted: Span, other: [Word]) -> List<Run> {
  var state = State {}
  for (id, text) in [("own", own), ("other", other)] {
    state.articles.insert(id, Article { ..samples.article(id, "nile", ""), words: text })
  }

  var search = Search()
  search.runs_by_article(state, "own", wanted).get("other") else []
}

test "ten words in a row are a shared passage wherever they are, and nine aren't" {
  (lead, size) = (each(0..12), each(9, 10))
  own = keyed(counting(0, 30))
  other = keyed(counting(100, 100 + lead) + counting(7, 7 + size))
  runs = runs_in(own, Span { start: 0, end: 30 }, other)
  expect runs
    == if size == 10 { [Run { span: Span { start: 7, end: 17 }, offset: lead - 7 }] } else { [] }
}

test "the example at the top of search.stet finds a piece, and through it a copy of a copy" {
  (p, q) = (samples.numbered(0, 10), samples.numbered(10, 20))
  var state = State {}, search = Search()
  for (id, text) in [("A", "{p} k l m n"), ("B", "{p} x l m n {q}"), ("C", "l m n {q}")] {
    state.articles.insert(id, samples.article(id, "nile", text))
  }

  wanted = Span { start: 11, end: 14 }
  runs = search.runs_by_article(state, "A", wanted)
  for (id, offset) in [("A", 0), ("B", 0), ("C", -11)] {
    expect runs[id] == [Run { span: wanted, offset }]
  }
}

test "a single word is found by the passage around it" {
  own = keyed(counting(0, 30))
  wanted = Span { start: 16, end: 17 }
  expect runs_in(own, wanted, keyed(counting(each(7, 16), 26))).map(run => run.span) == [wanted]
}

test "a passage with any word changed is no copy, even if its last is chosen to hash alike" (
  key: u64,
  pick: u8,
) {
  own = keyed(counting(0, 10))
  var other = copy own
  other[pick % 9].key = key
  other[9].key = other[9].key +% hash_at(own, 0, 10) -% hash_at(other, 0, 10)
  expect hash_at(other, 0, 10) == hash_at(own, 0, 10)
  expect runs_in(own, Span { start: 0, end: 10 }, other).is_empty() == (other != own)
}

test "a search finds each wanted word that trying every pair of places does" (
  first: List<(u8, u8)>,
  second: List<(u8, u8)>,
  from: u8,
  size: u8,
) {
  (own, other) = (patchwork(first), patchwork(second))
  start = from % (own.size + 1)
  wanted = Span { start, end: min(start + size, own.size) }
  runs = runs_in(keyed(own), wanted, keyed(other))
  for (here, there) in plain.shared_words(own, other, []) {
    if not wanted.has(here) { continue }
    expect runs.any(run => run.span.has(here) and run.offset == there - here)
  }
}
