// Searches the stored articles for every place that shares some wanted words.
//
// Say that P and Q are ten words each, that each small letter is one more, and that A's "l m n" is
// wanted:
//
//     A:  P k l m n
//     B:  P x l m n Q
//     C:      l m n Q
//
// 1. A gets a *sheet* (sheets.stet), and each wanted word starts a *family* of the places that
//    print it (families.stet). These words are the first *leads*.
// 2. The passages around the leads, such as P, are *asked* for in the index, by their *seeds*
//    (passages.stet). That finds B, which gets a sheet too. Each place of P is a *sighting*.
// 3. The places of P are joined into families, word for word. As a *crowd* (crowds.stet), they're
//    then followed outward, a *pair* at a time (pairs.stet). Past k and x, that finds the piece
//    "l m n", so B's three words join the wanted families.
// 4. Those are the leads of the next round, which finds C through Q. When a round brings no new
//    leads, the wanted families have every printing.
//
// A passage is looked up only once, and a word is put in only one family, however often an article
// repeats them. A copy of a copy is in the same family, so a word has the same printings, and the
// same holders, whichever of them is asked about.
import ./crowds { Crowd }
import ./families { Families }
import ./pairs { Run, Side }
import ./passages { hash_at, passage_words }
import ./sheets { Place, Sheet }
import ./spans { Marks, Span, merge }
import ./state { State }
import ./words { Word }

// It keeps what it finds for later questions, which have to be about the same State.
pub type Search {
  sheets: List<Sheet> = [],
  sheet_of: Map<Text, Size> = Map(),  // by article
  families: Families = Families(),
  few_pairs: Int,
}

// A passage's places are tried two at a time, unless that takes over `few_pairs` for each of them.
// That only decides the speed, since a place's trail costs as much as dozens of pairs. On edited
// copies, templates and formulas, 50 was about the fastest. 10 took up to twice as long, and so did
// having no limit.
pub fn Search.new(few_pairs: Int = 50) -> Search { Search { few_pairs } }

// Every place where a stored article's wanted words are printed, by article and in order.
pub fn Search.runs_by_article(
  edit self,
  state: State,
  id: Str,
  wanted: Span,
) -> Map<Text, List<Run>> {
  _ = @find(state, id, wanted)
  var runs = Map<Size, List<Run>>()
  own_sheet = @sheet_of[id]
  for start in wanted.start..wanted.end {
    own = Place { sheet: own_sheet, at: start }
    for other in @families.of(own) {
      if start > wanted.start and @families.are_joined(own, other, -1) { continue }
      var end = start + 1
      while end < wanted.end and @families.are_joined(own, other, end - start) { end += 1 }
      run = Run { span: Span { start, end }, offset: other.at - start }
      runs.get_or_insert(other.sheet, []).push(run)
    }
  }

  Map.of(
    runs.keys(),
    sheet => (
      @sheets[sheet].article,
      runs[sheet].sorted_by(run => (run.span.start + run.offset, run.span.start)),
    ),
  )
}

// The words that are printings of any of the wanted ones. An article that repeats a line has far
// fewer spans of these than it has runs.
pub fn mark_printings(state: State, id: Str, wanted: Span) -> Marks {
  var search = Search()
  found = search.find(state, id, wanted)
  Map.of(found.keys(), sheet => (search.sheets[sheet].article, found[sheet]))
}

// Completes the families of the wanted words, and returns their words that are new to the search.
fn Search.find(edit self, state: State, id: Str, wanted: Span) -> Map<Size, List<Span>> {
  own_sheet = state.with_article(id, article => @meet(state, id, article.words))
  for at in wanted.start..wanted.end { @families.want(Place { sheet: own_sheet, at }) }
  var found = Map<Size, List<Span>>()
  loop {
    leads = spans_by_sheet(@families.take_newly_wanted())
    if leads.is_empty() { return found }
    for sheet, spans in leads {
      for span in spans { merge(edit found.get_or_insert(sheet, []), span) }
    }

    seeds = @ask(state, leads)
    seen = @sightings(state, seeds)
    repeated = @repeated(seen)
    @join_passages(state, repeated)
  }
}

fn spans_by_sheet(take places: List<Place>) -> Map<Size, List<Span>> {
  var spans = Map<Size, List<Span>>()
  places.sort_by_int(place => place.sheet * (1 << 32) + place.at)
  for same in places.chunks_by(place => place.sheet) {
    edit own = spans.get_or_insert(same[0].sheet, [])
    for place in same { merge(edit own, Span { start: place.at, end: place.at + 1 }) }
  }

  spans
}

// Returns the number of the article's sheet, which it gets when it's first met.
fn Search.meet(edit self, state: State, id: Str, words: [Word]) -> Size {
  if @sheet_of.get(id) is some(sheet) { return sheet }
  @sheet_of[id] = @sheets.size
  @sheets.push(Sheet(id, words, is_all_free: state.stock_phrases.size() == 0))
  @sheets.size - 1
}

// Where each passage of `area` starts that has no stock word.
fn Search.free_starts(
  edit self,
  state: State,
  sheet: Size,
  words: [Word],
  area: Span,
) -> List<Size> {
  // A crowd asks about the next passage on each side too.
  wider = Span { start: max(area.start - 1, 0), end: min(area.end + 1, words.size) }
  var starts = passages.stock_free_starts(state.stock_phrases, words, wider)
  for start in starts { @sheets[sheet].is_free[start] = true }
  starts.retain(start => area.has_all(Span { start, end: start + passage_words }))
  starts
}

// Marks the passages around the leads that haven't been asked for, and returns their possible
// seeds.
fn Search.ask(edit self, state: State, leads: Map<Size, List<Span>>) -> List<u64> {
  var seeds = List<u64>()
  for sheet, spans in leads {
    id = copy @sheets[sheet].article
    state.with_article(id, article => {
      for area in passages.surroundings(state.stock_phrases, article.words, spans) {
        var starts = @free_starts(state, sheet, article.words, area)
        starts.retain(start => @sheets[sheet].progress[start] == :unasked)
        for start in starts { @sheets[sheet].progress[start] = :asked }
        seeds += passages.possible_seeds(article.words, starts)
      }
    })
  }

  seeds
}

// One place of a passage that has no stock word. If this place was asked for, all are sighted.
data Sighting { hash: u64, start: Place, is_asked: Bool }

fn Search.sightings(edit self, state: State, take seeds: List<u64>) -> List<Sighting> {
  (stored, ids) = articles_with(state, seeds)
  var seen = List<Sighting>()
  for id in ids {
    state.with_article(id, article => {
      sheet = @meet(state, id, article.words)
      for area in passages.near_seeds(article.words, stored) {
        for at in @free_starts(state, sheet, article.words, area) {
          is_asked = @sheets[sheet].progress[at] == :asked
          if is_asked { @sheets[sheet].progress[at] = :found }
          hash = hash_at(article.words, at, passage_words)
          seen.push(Sighting { hash, start: Place { sheet, at }, is_asked })
        }
      }
    })
  }

  seen
}

// The places of each passage that was asked for, if it may have several.
fn Search.repeated(edit self, take seen: List<Sighting>) -> List<List<Place>> {
  var all = List<List<Place>>()
  seen.sort_by_int(each => passages.sort_key(each.hash))
  for alike in seen.chunks_by(each => passages.sort_key(each.hash)) {
    if alike.size == 1 { continue }

    // Words can be chosen to share a hash, so they're compared too.
    by_words = alike.sorted_by(each => @keys_at(each.start))
    for same in by_words.chunks_by(each => @keys_at(each.start)) {
      if not same.any(each => each.is_asked) { continue }
      for each in same { @sheets[each.start.sheet].progress[each.start.at] = :found }
      all.push(same.map(each => each.start))
    }
  }

  all
}

fn Search.keys_at(self, start: Place) -> [u64] { @sheets[start.sheet].passage(start.at) }

// The seeds that any article has, and those articles. The index is much faster to read in order.
fn articles_with(state: State, take seeds: List<u64>) -> (Set<u64>, Set<Text>) {
  var stored = Set<u64>(), ids = Set<Text>()
  seeds.sort()
  seeds.dedup()
  for seed in seeds {
    state.articles.scan_ids_by(it => it.seed, seed, id => {
      stored.add(seed)
      ids.add(id)
    })
  }

  (stored, ids)
}

// The passages come first, so that a crowd has less to try.
fn Search.join_passages(edit self, state: State, repeated: [List<Place>]) {
  for starts in repeated {
    for other in starts[1..] {
      for i in 0..passage_words { @families.join(starts[0].moved_by(i), other.moved_by(i)) }
    }
  }

  for starts in repeated {
    for side in Side.all {
      Crowd { sheets: @sheets, starts, side }.join(edit @families, @few_pairs, start => {
        reach(state, @sheets[start.sheet].article, start.at, side)
      })
    }
  }
}

// How many words the pieces of the passage at `start` could go beyond it.
fn reach(state: State, id: Str, start: Size, side: Side) -> Size {
  passage = Span { start, end: start + passage_words }
  area = state.with_article(id, article => {
    passages.surroundings(state.stock_phrases, article.words, [passage])[0]
  })

  match side {
    :before => passage.start - area.start
    :after => area.end - passage.end
  }
}
