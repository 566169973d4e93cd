import ./articles { Article }
import ./pairs { Pair, Run, Sheet, next_to }
import ./plain
import ./samples { counting }
import ./search { Search }
import ./state { State }

// The wanted words of `own` that a search finds in `other`, if nothing else is stored.
fn runs_in(own: [Word], wanted: Span, other: [Word]) -> List<Run> {
  var state = State {}
  for (id, text) in [("own", own), ("other", other)] {
    state.articles.insert(id, Article { ..samples.article(id, "nile", ""), words: text })
  }

  var search = Search()
  search.runs_by_article(state, "own", wanted).get("other") else []
}

fn keyed(keys: [Int]) -> List<Word> { keys.map(key => Word { key: u64(key), start: 0, end: 0 }) }

test "ten words in a row are a shared passage wherever they are, and nine aren't" {
  (lead, size) = (each(0..12), each(9, 10))
  own = keyed(counting(0, 30))
  other = keyed(counting(100, 100 + lead) + counting(7, 7 + size))
  runs = runs_in(own, Span { start: 0, end: 30 }, other)
  expect runs
    == if size == 10 { [Run { span: Span { start: 7, end: 17 }, offset: lead - 7 }] } else { [] }
}

test "a single word is found by the passage around it" {
  own = keyed(counting(0, 30))
  wanted = Span { start: 16, end: 17 }
  expect runs_in(own, wanted, keyed(counting(each(7, 16), 26))).map(run => run.span) == [wanted]
}

test "a passage with any word changed is no copy, even if its last is chosen to hash alike" (
  key: u64,
  pick: u8,
) {
  own = keyed(counting(0, 10))
  var other = copy own
  other[pick % 9].key = key
  other[9].key = other[9].key +% key_of(own, 0, 10) -% key_of(other, 0, 10)
  expect key_of(other, 0, 10) == key_of(own, 0, 10)
  expect runs_in(own, Span { start: 0, end: 10 }, other).is_empty() == (other != own)
}

// Parts of one text that repeats itself, so that runs are common and overlap.
fn patchwork(parts: [(u8, u8)]) -> List<Int> {
  parts.first_items(5)
    .flat_map(((from, size)) => counting(from % 7, from % 7 + size % 23).map(n => n % 7))
}

fn sheet_of(text: [Word]) -> Sheet {
  Sheet { keys: text.map(word => word.key), is_free: List.filled(text.size, true) }
}

// The two positions of each word of every ten that match, and of what's shared beyond those.
fn shared_by_pair(own: [Word], other: [Word]) -> List<(Int, Int)> {
  (one_sheet, other_sheet) = (sheet_of(own), sheet_of(other))
  var runs = List<Run>(), found = Set<(Int, Int)>()
  for start in 0..=own.size - min_words {
    for there in words.find_all(other, own[start..start + min_words]) {
      runs.push(Run { span: Span { start, end: start + min_words }, offset: there.start - start })
      for side in [-1, 1] {
        runs += Pair {
          one: one_sheet,
          other: other_sheet,
          here: next_to(start, side),
          there: next_to(there.start, side),
          side,
        }.shared_beyond(at_least: 0)
      }
    }
  }

  for run in runs {
    for at in run.span.start..run.span.end { found.add((at, at + run.offset)) }
  }

  found.keys().sorted()
}

test "a pair of texts shares just what trying every pair of places finds" (
  first: List<(u8, u8)>,
  second: List<(u8, u8)>,
  from: u8,
  size: u8,
) {
  (own, other) = (patchwork(first), patchwork(second))
  start = from % (own.size + 1)
  wanted = Span { start, end: min(start + size, own.size) }
  (own_words, other_words) = (keyed(own), keyed(other))
  found = shared_by_pair(own_words, other_words).filter(((here, _)) => wanted.has(here))
  expect found == plain.shared_words(own, other, []).filter(((here, _)) => wanted.has(here))
  runs = runs_in(own_words, wanted, other_words)
  expect found.all(
    ((here, there)) => runs.any(run => run.span.has(here) and run.offset == there - here)
  )
}
