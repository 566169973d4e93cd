import server/store

fn no_stock() -> Listed { store.Table() }

fn numbered(keys: [Int]) -> List<Word> { keys.map(key => Word { key: u64(key), start: 0, end: 0 }) }

fn counting(from: Int, to: Int) -> List<Int> { List.filled_by(to - from, i => from + i) }

test "ten words in a row are a shared passage wherever they are, and nine aren't" {
  (lead, size) = (each(0..12), each(9, 10))
  own = numbered(counting(0, 30))
  other = numbered(counting(100, 100 + lead) + counting(7, 7 + size))
  runs = Search(no_stock(), own, Span { start: 0, end: 30 }).runs_in(no_stock(), other)
  expect runs
    == if size == 10 { [Run { span: Span { start: 7, end: 17 }, offset: lead - 7 }] } else { [] }
}

test "a single word is found by the passage around it" {
  own = numbered(counting(0, 30))
  wanted = Span { start: 16, end: 17 }
  expect Search(no_stock(), own, wanted)
      .runs_in(no_stock(), numbered(counting(each(7, 16), 26)))
      .map(run => run.span)
    == [wanted]
}

test "a passage with any word changed is no copy, even if its last is chosen to hash alike" (
  key: u64,
  pick: u8,
) {
  own = numbered(counting(0, 10))
  var other = copy own
  other[pick % 9].key = key
  other[9].key = other[9].key +% key_of(own, 0, 10) -% key_of(other, 0, 10)
  expect key_of(other, 0, 10) == key_of(own, 0, 10)
  expect Search(no_stock(), own, Span { start: 0, end: 10 }).runs_in(no_stock(), other).is_empty()
    == (other != own)
}

// Each wanted word's position, with that of each copy of it, found by trying every pair of places.
fn plain_pairs(own: [Int], other: [Int], wanted: Span) -> List<(Int, Int)> {
  var pairs = List<(Int, Int)>()
  for here in 0..=own.size - 10 {
    for there in 0..=other.size - 10 {
      if own[here..here + 10] != other[there..there + 10] { continue }
      for i in 0..10 {
        if wanted.has(here + i) { pairs.push_unique((here + i, there + i)) }
      }
    }
  }

  pairs.sorted()
}

// Pieces of one text that repeats itself, so that runs are common and overlap.
fn patchwork(pieces: [(u8, u8)]) -> List<Int> {
  pieces.first_items(5)
    .flat_map(((from, size)) => counting(from % 7, from % 7 + size % 23).map(n => n % 7))
}

test "a search finds just what trying every pair of places does" (
  first: List<(u8, u8)>,
  second: List<(u8, u8)>,
  from: u8,
  size: u8,
) {
  (own, other) = (patchwork(first), patchwork(second))
  start = from % (own.size + 1)
  wanted = Span { start, end: min(start + size, own.size) }
  own_words = numbered(own)
  var search = Search(no_stock(), own_words, wanted)
  var pairs = List<(Int, Int)>()
  for run in search.runs_in(no_stock(), numbered(other)) {
    for at in run.span.start..run.span.end { pairs.push((at, at + run.offset)) }
  }

  expect pairs.sorted() == plain_pairs(own, other, wanted)
  if not pairs.is_empty() {
    phrases = search.take_new_phrases()
    expect seeds(numbered(other)).any(seed => phrases.has(seed))
  }
}
