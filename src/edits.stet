// Chooses the excerpt for a pass that follows edits.
//
// The printings of the pass's own words don't say who holds the words that a version adds. So a
// version is proposed as if those were free. What they ask for is then added to the limits, and if
// it no longer meets them, another is tried. The best one is put to `excerpts`, for its charges.
import ./copies { Printing }
import ./demands { Account, Demand }
import ./excerpts
import ./holders { Portion }
import ./limits { Limit }
import ./passes { Excerpt, Wording }
import ./search { Search }
import ./spans { Span, merge }
import ./state { State }
import ./stretches
import ./versions { Rank, Source, Stop, Version }

// Every word that it shows, kept or added, may be shown now, and it's charged all that they owe.
pub spec fn is_lawful(excerpt: Excerpt, state: State, now: Moment) -> Bool {
  if copies.printings(state, excerpt.article, excerpt.span) returns found {
    any source in found { excerpts.is_lawful(excerpt, state, found, source, now) }
  }
}

data Choice { article: Text, version: Version }

// The permitted version that keeps the most of some own words, which are in this article.
pub fn choose(state: State, article: Str, own: Wording, now: Moment) -> Excerpt? {
  claim if result is some(excerpt) {
    is_lawful(excerpt, state, now) and excerpt.wording is not none
  }

  // The candidates have much the same words, so one search does for them all.
  var search = Search(), best: Choice? = none
  found = copies.printings_by(edit search, state, article, own.span())
  portions = holders.attribute(found)
  for candidate in candidates(found, own) {
    to_beat = best?.version.rank
    if to_beat is some(rank)
        and (rank.minus_kept, rank.is_elsewhere) < (-candidate.most, candidate.is_elsewhere) {
      break
    }

    asked = candidate.demands(found, portions)
    version = best_from(edit search, state, candidate, asked, own, to_beat, now) else continue
    best = Choice { article: candidate.printings[0].article, version }
  }

  chosen = try best
  wording = Wording { asked: own.asked, kept: chosen.version.kept }
  Excerpt { ..excerpts.exactly(state, chosen.article, wording.span(), now), wording }
}

// An article's printings of the own words. No version of it keeps more than `most`.
data Candidate { printings: List<Printing>, most: Int, is_elsewhere: Bool, turn: Size }

// Those that could keep the most come first.
fn candidates(found: [Printing], own: Wording) -> List<Candidate> {
  by_time = found.sorted_by(each => (each.published_at, each.article[..]))
  var all = List<Candidate>()
  for turn, same in by_time.chunks_by(each => each.article) {
    all.push(Candidate {
      printings: same,
      most: min(same.sum(each => each.span.size()), own.kept.size),
      is_elsewhere: same[0].article != found[0].article,
      turn,
    })
  }

  all.sorted_by(each => (-each.most, each.is_elsewhere))
}

fn Candidate.source(self, own: Wording) -> Source {
  var stops = List<Stop>()
  for Printing { span, offset, .. } in @printings {
    has_moved = @is_elsewhere or offset != 0
    for kept in own.kept[own.kept.partition_point(kept => kept.at < span.start)..] {
      if kept.at >= span.end { break }
      stops.push(Stop {
        word: kept.word,
        at: kept.at + offset,
        has_moved,
        printing_size: span.size(),
      })
    }
  }

  Source {
    is_elsewhere: @is_elsewhere,
    turn: @turn,
    stops: stops.sorted_by(stop => (stop.at, stop.word)),
  }
}

// What some of an article's words are known to ask of each account, by their positions in it.
type Demands = Map<Account, Demand>

// From the first word that it prints to the last.
fn Candidate.span(self) -> Span {
  var whole = @printings[0].span.moved_by(@printings[0].offset)
  for each in @printings { whole = whole.joined_with(each.span.moved_by(each.offset)) }
  whole
}

// What the printed words ask for, and what the carrier does for all that are between them.
fn Candidate.demands(self, found: [Printing], portions: [Portion]) -> Demands {
  proved require holders.is_attribution(portions, found)

  Printing { publisher, article, published_at, .. } = @printings[0]
  account = Account { publisher, article, published_at }
  var known = Map.of_pairs([(account, Demand { account, charged: [@span()], timed: [@span()] })])

  // A word asks the same in each of an article's printings, so any one of those speaks for all.
  one = found.first_where(each => each.article == article) else panic("it's among the printings")
  learn(edit known, demands.of(found, one, portions), @printings)
  known
}

// Adds the demands on the words that these printings have.
fn learn(edit known: Demands, asked: [Demand], printings: [Printing]) {
  for Demand { account, charged, timed } in asked {
    edit demand = known.get_or_insert(account, Demand { account, charged: [], timed: [] })
    for printing in printings {
      add_printed(edit demand.charged, charged, printing)
      add_printed(edit demand.timed, timed, printing)
    }
  }
}

fn add_printed(edit known: List<Span>, spans: [Span], printing: Printing) {
  for span in spans {
    if span.overlap(printing.span) is some(part) {
      merge(edit known, part.moved_by(printing.offset))
    }
  }
}

// The best version that one article may show, if it's better than `to_beat`.
fn best_from(
  edit search: Search,
  state: State,
  candidate: Candidate,
  take known: Demands,
  own: Wording,
  to_beat: Rank?,
  now: Moment,
) -> Version? {
  (article, source) = (candidate.printings[0].article, candidate.source(own))
  var learned = Set<Span>()
  loop {
    version = try versions.best(source, candidate.limits(state, known, now), to_beat)
    for added in version.added() {
      if not learned.add(added) { continue }
      found = copies.printings_by(edit search, state, article, added)
      learn(edit known, demands.of(found, found[0], holders.attribute(found)), found[..1])
    }

    if limits.fits(candidate.limits(state, known, now), version.span()) { return version }
  }
}

fn Candidate.limits(self, state: State, known: Demands, now: Moment) -> List<Limit> {
  stretches.limits_of(state, known.values(), now)
    + [Limit { room: passes.max_words, spans: [@span()] }]
}
