// Searches the stored articles for every place that shares some wanted words.
//
// It goes in rounds. Each looks up the passages around the places that the last one found, and
// joins all that's shared through them into families. A passage is looked up only once, and a word
// is put in only one family, however often an article repeats them. A copy of a copy is in the same
// family, so a word has the same printings, and the same holders, whichever of them is asked about.
import ./crowds { Crowd }
import ./families { Families, Place }
import ./pairs { Run, Sheet, Side }
import ./passages { hash_at, passage_words }
import ./spans { Marks, Span, merge }
import ./state { State }
import ./words { Word }

// How far the search has got with the passage that starts at some word.
type Progress = unasked | asked | found

data Met { id: Text, progress: List<Progress> }

// It keeps what it finds for later questions, which have to be about the same State.
pub type Search {
  numbers: Map<Text, Size> = Map(),  // of the articles, in `met`, `sheets` and `families`
  met: List<Met> = [],
  sheets: List<Sheet> = [],
  families: Families = Families(),
  few_pairs: Int,
}

// A passage's places are tried two at a time, unless that takes over `few_pairs` for each of them.
pub fn Search.new(few_pairs: Int = 50) -> Search { Search { few_pairs } }

// Every place where a stored article's wanted words are printed, by article and in order.
pub fn Search.runs_by_article(
  edit self,
  state: State,
  id: Str,
  wanted: Span,
) -> Map<Text, List<Run>> {
  _ = @find(state, id, wanted)
  var runs = Map<Size, List<Run>>()
  text = @numbers[id]
  for start in wanted.start..wanted.end {
    own = Place { text, at: start }
    for other in @families.of(own) {
      if start > wanted.start and @families.are_joined(own, other, -1) { continue }
      var end = start + 1
      while end < wanted.end and @families.are_joined(own, other, end - start) { end += 1 }
      run = Run { span: Span { start, end }, offset: other.at - start }
      runs.get_or_insert(other.text, []).push(run)
    }
  }

  Map.of(
    runs.keys(),
    number => (
      @met[number].id,
      runs[number].sorted_by(run => (run.span.start + run.offset, run.span.start)),
    ),
  )
}

// The words that are printings of any of the wanted ones. An article that repeats a line has far
// fewer spans of these than it has runs.
pub fn mark_printings(state: State, id: Str, wanted: Span) -> Marks {
  var search = Search()
  found = search.find(state, id, wanted)
  Map.of(found.keys(), number => (search.met[number].id, found[number]))
}

// Completes the families of the wanted words, and returns their words that are new to the search.
fn Search.find(edit self, state: State, id: Str, wanted: Span) -> Map<Size, List<Span>> {
  text = state.with_article(id, article => @meet(state, id, article.words))
  for at in wanted.start..wanted.end { @families.want(Place { text, at }) }
  var found = Map<Size, List<Span>>()
  loop {
    leads = spans_by_text(@families.take_newly_wanted())
    if leads.is_empty() { return found }
    for number, spans in leads {
      for span in spans { merge(edit found.get_or_insert(number, []), span) }
    }

    seeds = @ask(state, leads)
    seen = @sightings(state, seeds)
    repeated = @repeated(seen)
    @join_passages(state, repeated)
  }
}

fn spans_by_text(take places: List<Place>) -> Map<Size, List<Span>> {
  var spans = Map<Size, List<Span>>()
  places.sort_by_int(place => place.text * (1 << 32) + place.at)
  for same in places.chunks_by(place => place.text) {
    edit own = spans.get_or_insert(same[0].text, [])
    for place in same { merge(edit own, Span { start: place.at, end: place.at + 1 }) }
  }

  spans
}

// Returns the article's number.
fn Search.meet(edit self, state: State, id: Str, text: [Word]) -> Size {
  if @numbers.get(id) is some(number) { return number }
  @numbers[id] = @met.size
  @met.push(Met { id, progress: List.filled(text.size, Progress.unasked) })
  @sheets.push(Sheet {
    keys: text.map(word => word.key),
    is_free: List.filled(text.size, state.stock_phrases.size() == 0),
  })

  @families.add_text(text.size)
  @met.size - 1
}

// Where each passage of `area` starts that has no stock word.
fn Search.free_starts(
  edit self,
  state: State,
  number: Size,
  text: [Word],
  area: Span,
) -> List<Size> {
  // A crowd asks about the next passage on each side too.
  wider = Span { start: max(area.start - 1, 0), end: min(area.end + 1, text.size) }
  var starts = passages.stock_free_starts(state.stock_phrases, text, wider)
  for start in starts { @sheets[number].is_free[start] = true }
  starts.retain(start => area.has_all(Span { start, end: start + passage_words }))
  starts
}

// Marks the passages around the leads that haven't been asked for, and returns their possible
// seeds.
fn Search.ask(edit self, state: State, leads: Map<Size, List<Span>>) -> List<u64> {
  var seeds = List<u64>()
  for number, spans in leads {
    id = copy @met[number].id
    state.with_article(id, article => {
      for area in passages.surroundings(state.stock_phrases, article.words, spans) {
        var starts = @free_starts(state, number, article.words, area)
        starts.retain(start => @met[number].progress[start] == :unasked)
        for start in starts { @met[number].progress[start] = :asked }
        seeds += passages.possible_seeds(article.words, starts)
      }
    })
  }

  seeds
}

// One place of a passage that has no stock word. If this place was asked for, all are sighted.
data Sighting { hash: u64, start: Place, is_asked: Bool }

fn Search.sightings(edit self, state: State, take seeds: List<u64>) -> List<Sighting> {
  (stored, ids) = articles_with(state, seeds)
  var seen = List<Sighting>()
  for id in ids {
    state.with_article(id, article => {
      text = @meet(state, id, article.words)
      for area in passages.near_seeds(article.words, stored) {
        for at in @free_starts(state, text, article.words, area) {
          is_asked = @met[text].progress[at] == :asked
          if is_asked { @met[text].progress[at] = :found }
          hash = hash_at(article.words, at, passage_words)
          seen.push(Sighting { hash, start: Place { text, at }, is_asked })
        }
      }
    })
  }

  seen
}

// The places of each passage that was asked for, if it may have several.
fn Search.repeated(edit self, take seen: List<Sighting>) -> List<List<Place>> {
  var all = List<List<Place>>()
  seen.sort_by_int(each => passages.sort_key(each.hash))
  for alike in seen.chunks_by(each => passages.sort_key(each.hash)) {
    if alike.size == 1 { continue }

    // Words can be chosen to share a hash, so they're compared too.
    by_words = alike.sorted_by(each => @keys_at(each.start))
    for same in by_words.chunks_by(each => @keys_at(each.start)) {
      if not same.any(each => each.is_asked) { continue }
      for each in same { @met[each.start.text].progress[each.start.at] = :found }
      all.push(same.map(each => each.start))
    }
  }

  all
}

fn Search.keys_at(self, start: Place) -> [u64] {
  @sheets[start.text].keys[start.at..start.at + passage_words]
}

// The seeds that any article has, and those articles. The index is much faster to read in order.
fn articles_with(state: State, take seeds: List<u64>) -> (Set<u64>, Set<Text>) {
  var stored = Set<u64>(), ids = Set<Text>()
  seeds.sort()
  seeds.dedup()
  for seed in seeds {
    state.articles.scan_ids_by(it => it.seed, seed, id => {
      stored.add(seed)
      ids.add(id)
    })
  }

  (stored, ids)
}

// The passages come first, so that a crowd has less to try.
fn Search.join_passages(edit self, state: State, repeated: [List<Place>]) {
  for starts in repeated {
    for other in starts[1..] {
      for i in 0..passage_words { @families.join(starts[0].moved_by(i), other.moved_by(i)) }
    }
  }

  for starts in repeated {
    for side in Side.all {
      Crowd { sheets: @sheets, starts, side }.join(edit @families, @few_pairs, start => {
        reach(state, @met[start.text].id, start.at, side)
      })
    }
  }
}

// How many words the pieces of the passage at `start` could go beyond it.
fn reach(state: State, id: Str, start: Size, side: Side) -> Size {
  passage = Span { start, end: start + passage_words }
  area = state.with_article(id, article => {
    passages.surroundings(state.stock_phrases, article.words, [passage])[0]
  })

  match side {
    :before => passage.start - area.start
    :after => area.end - passage.end
  }
}
