// Searches the stored articles for every place that shares some wanted words.
//
// It goes in rounds, each of which starts from the places that the last one found. A round reads
// the articles that have a seed from around those places, and notes where they match a few words.
// Only a match that isn't yet known to be shared is put to `pairs`. So a phrase that's in thousands
// of articles doesn't have each of them compared with all the others.
import ./pairs { Pair, max_skip, min_match }
import ./passages { key_of }
import ./spans { Span, have_all, merge }
import ./state { State }
import ./stock { Listed }
import ./words { Word }

// The words at `span` in the searched article are in the other one too, `offset` words later.
pub data Run { span: Span, offset: Int }

// Some of the wanted words, by how much later they are in one article.
type Matches = Map<Int, List<Span>>

// Every place where a stored article's wanted words are printed, by article and in order. A copy of
// a copy counts, however little it shares with this one. So a word has the same printings, and the
// same holders, whichever of them is asked about.
pub fn runs_by_article(state: State, id: Str, wanted: Span) -> Map<Text, List<Run>> {
  var all = Map<Text, Matches>()
  for start in wanted.start..wanted.end by part_size {
    part = Span { start, end: min(start + part_size, wanted.end) }
    for other_id, matches in search_for(state, id, part) {
      edit known = all.get_or_insert(other_id, Map())
      for offset, spans in matches {
        for span in spans { merge(edit known.get_or_insert(offset, []), span) }
      }
    }
  }

  Map.of(all.keys(), other_id => (other_id, in_order(all[other_id])))
}

// In a long text with few different words, such as a table of digits, any three are in many places
// by chance. Searching for a part at a time only meets those that are near a seed of that part.
const part_size = 1_000

fn search_for(state: State, id: Str, wanted: Span) -> Map<Text, Matches> {
  own = Run { span: wanted, offset: 0 }
  var search = Search {}, round = Round {}
  search.found[id] = Map.of_pairs([(0, [wanted])])
  state.with_article(id, article => {
    for start in wanted.start..wanted.end { search.add_spot(article.words, own, start) }
    search.follow(edit round, state.stock_phrases, id, article.words, [own], [wanted])
  })

  while not round.leads.is_empty() {
    var next = Round {}
    (seeds, ids) = look_up(state, replace(edit round.seeds, []))
    for other_id in ids {
      state.with_article(other_id, other => {
        areas = passages.around_seeds(state.stock_phrases, other.words, seeds)
        runs = search.visit(state, round, other_id, other.words, areas)
        search.follow(edit next, state.stock_phrases, other_id, other.words, runs, ends_of(runs))
      })
    }

    round = next
  }

  search.found
}

// The seeds that any article has, and those articles. The index is much faster to read in order.
fn look_up(state: State, take seeds: List<u64>) -> (Set<u64>, Set<Text>) {
  var stored = Set<u64>(), ids = Set<Text>()
  seeds.sort()
  seeds.dedup()
  for seed in seeds {
    state.articles.scan_ids_by(it => it.seed, seed, id => {
      stored.add(seed)
      ids.add(id)
    })
  }

  (stored, ids)
}

fn in_order(matches: Matches) -> List<Run> {
  var runs = List<Run>()
  for offset, spans in matches {
    for span in spans { runs.push(Run { span, offset }) }
  }

  runs.sorted_by(run => (run.span.start + run.offset, run.span.start))
}

// Away from its ends, a run has the searched article's own words and stock. So only what's around
// its ends can lead anywhere new.
fn ends_of(runs: [Run]) -> List<Span> {
  ends = runs.flat_map(run => [run.span.start + run.offset, run.span.end - 1 + run.offset])
  Set.of(ends).keys().sorted().map(at => Span { start: at, end: at + 1 })
}

// `min_match` words in a row, of which those at `span` are wanted. Positions are the searched
// article's, so one that's taken from a copy may start before 0.
data Spot { start: Int, span: Span }

data Search {
  spots: Map<u64, List<Spot>> = Map(),  // by their `key_of`
  found: Map<Text, Matches> = Map(),
}

// A place that has been found, and whose own copies have yet to be.
data Lead { article: Text, run: Run }

// The wanted words are divided into blocks, so that a word's leads are quick to find.
const block_size = 64

data Round {
  leads: List<Lead> = [],
  leads_by_block: Map<Int, List<Size>> = Map(),
  leads_by_edge: Map<u64, List<Size>> = Map(),  // by the `key_of` the words at their `edges_of`
  seeds: List<u64> = [],  // of every passage that the leads may be shared through
}

fn blocks_of(span: Span) -> Span {
  Span { start: span.start / block_size, end: span.end.ceil_div(block_size) }
}

// Where each `min_match` words start that cross an end of the run, or are within a skip beyond one.
fn edges_of(text: [Word], run: Run) -> List<Size> {
  Span { start, end } = run.span.moved_by(run.offset)
  var starts = List<Size>()
  for at in max(start - max_skip - min_match, 0)..start { starts.push(at) }
  for at in max(end - min_match + 1, start)..=end + max_skip { starts.push(at) }
  starts.filter(at => at + min_match <= text.size)
}

fn Search.add_spot(edit self, text: [Word], run: Run, start: Int) {
  there = start + run.offset
  if there < 0 or there + min_match > text.size { return }
  span = Span { start: max(start, run.span.start), end: min(start + min_match, run.span.end) }
  @spots.get_or_insert(key_of(text, there, min_match), []).push_unique(Spot { start, span })
}

// Has the round look for copies of an article's runs, through the passages around `near`.
fn Search.follow(
  edit self,
  edit round: Round,
  listed: Listed,
  id: Str,
  text: [Word],
  runs: [Run],
  near: [Span],
) {
  for run in runs {
    for outside in 1..min_match {
      @add_spot(text, run, run.span.start - outside)
      @add_spot(text, run, run.span.end - min_match + outside)
    }

    Span { start, end } = blocks_of(run.span)
    for block in start..end {
      round.leads_by_block.get_or_insert(block, []).push(round.leads.size)
    }

    for there in edges_of(text, run) {
      round.leads_by_edge.get_or_insert(key_of(text, there, min_match), []).push(round.leads.size)
    }

    round.leads.push(Lead { article: id, run })
  }

  round.seeds += passages.seeds_around(listed, text, near)
}

// The wanted words that an article has in any spot, and isn't yet known to share.
fn Search.new_matches(self, known: Matches, text: [Word], areas: [Span]) -> Matches {
  var matches: Matches = Map()
  for area in areas {
    for there in area.start..=area.end - min_match {
      for spot in @spots.get(key_of(text, there, min_match)) else continue {
        offset = there - spot.start
        if known.get(offset) is some(spans) and have_all(spans, spot.span) { continue }
        merge(edit matches.get_or_insert(offset, []), spot.span)
      }
    }
  }

  matches
}

// The leads that may share a match. One that's too short to be a passage has to go on, or have
// another within a skip. If the wanted words give it neither, only a lead's edges can.
fn Search.leads_for(self, round: Round, text: [Word], found: Run) -> List<[Size]> {
  var lists = List<[Size]>(), needs_all = found.span.size() >= passages.min_words
  Span { start, end } = found.span.moved_by(found.offset)
  for there in max(start - max_skip - min_match, 0)..=min(end + max_skip, text.size - min_match) {
    if needs_all { break }
    key = key_of(text, there, min_match)
    if round.leads_by_edge.get(key) is some(leads) { lists.push(leads) }
    needs_all = (@spots.get(key) else continue).any(spot => {
      drift = (there - spot.start - found.offset).abs()
      is_itself = drift == 0 and found.span.has_all(spot.span)
      spot.span.size() == min_match and drift <= max_skip and not is_itself
    })
  }

  if not needs_all { return lists }
  lists.clear()
  blocks = blocks_of(found.span)
  for block in blocks.start..blocks.end {
    lists.push(round.leads_by_block.get(block) else continue)
  }

  lists
}

// Records what an article shares with the round's leads, and returns the runs that have new words.
fn Search.visit(
  edit self,
  state: State,
  round: Round,
  id: Str,
  text: [Word],
  areas: [Span],
) -> List<Run> {
  var known = @found.swap_remove(id) else Map(), added = List<Run>()
  for offset, spans in @new_matches(known, text, areas) {
    edit shared = known.get_or_insert(offset, [])
    for span in spans {
      for leads in @leads_for(round, text, Run { span, offset }) {
        for at in leads {
          if have_all(shared, span) { break }
          lead = round.leads[at]
          near = lead.run.span.overlap(span) else continue
          if have_all(shared, near) { continue }
          for new in lead.shared_with(state, text, Run { span: near, offset }) {
            if have_all(shared, new) { continue }
            merge(edit shared, new)
            added.push(Run { span: new, offset })
          }
        }
      }
    }
  }

  known.retain((_, spans) => not spans.is_empty())
  if not known.is_empty() { @found[id] = known }
  added
}

// The lead's words that another text shares with it, in the matches that overlap `near`.
fn Lead.shared_with(self, state: State, other: [Word], near: Run) -> List<Span> {
  Run { span, offset } = @run
  state.with_article(@article, article => {
    Pair { listed: state.stock_phrases, one: article.words, other }.shared_in(
      near.span.moved_by(offset),
      near.offset - offset,
    ).filter_map(shared => shared.overlap(span.moved_by(offset))?.moved_by(-offset))
  })
}
