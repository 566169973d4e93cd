// Chooses the excerpt that shows the most of some wanted words.
import ./copies { Printing }
import ./holders { Portion }
import ./limits { Limit }
import ./passes { Charge, Excerpt }
import ./permissions
import ./spans { Span }
import ./state { State }
import ./terms { Refusal }

// What showing some words would ask of a publisher, for one article. The words in `charged` count
// against its allowance. The publisher's delay and period for those in `timed` run from this
// article's time, and for the others from another's.
data Demand {
  publisher: Text,
  article: Text,
  published_at: Moment,
  charged: List<Span> = [],
  timed: List<Span> = [],
}

fn demand_on(
  edit demands: List<Demand>,
  publisher: Str,
  article: Str,
  published_at: Moment,
) -> edit Demand {
  at = demands.find_where(demand => demand.publisher == publisher and demand.article == article)
    else demands.size
  if at == demands.size { demands.push(Demand { publisher, article, published_at }) }
  demands[at]
}

fn Demand.add_timed(edit self, span: Span) {
  @charged.push(span)
  @timed.push(span)
}

// Every word counts against the carrier's allowance for the source. Another holder's words also
// count against that holder's allowance, both for the source and for the original. The original's
// is the one that all the copies share, so a dozen papers don't make a dozen allowances.
fn demands_of(source: Printing, portions: [Portion]) -> List<Demand> {
  var demands = List<Demand>()
  demand_on(edit demands, source.publisher, source.article, source.published_at)
    .add_timed(source.span)
  for portion in portions {
    span = portion.span.overlap(source.span) else continue
    for right in portion.rights {
      if right.holder == source.publisher { continue }  // Its own article has its own allowance.
      demand_on(edit demands, right.holder, right.original, right.published_at).add_timed(span)
      if right.original != source.article {
        demand_on(edit demands, right.holder, source.article, source.published_at).charged
          .push(span)
      }
    }
  }

  demands
}

// Why the demand's timed words can't be shown now.
fn refusal(state: State, demand: Demand, now: Moment) -> Refusal? {
  if demand.timed.is_empty() { return none }
  terms.refusal(state.agreements.get(demand.publisher), demand.published_at, now)
}

fn room(state: State, demand: Demand) -> Size {
  agreed = state.agreements.get(demand.publisher) else return 0
  left = agreed.article_words - permissions.words_in_use(state, demand.article, demand.publisher)
  Size.of(min(agreed.excerpt_words, left)) else panic("no allowance is overdrawn")
}

fn longest_stretch(state: State, source: Printing, demands: [Demand], now: Moment) -> Span {
  var all = List<Limit>()
  for demand in demands {
    if refusal(state, demand, now) is not none { all.push(Limit { room: 0, spans: demand.timed }) }
    all.push(Limit { room: room(state, demand), spans: demand.charged })
  }

  limits.longest(all, source.span)
}

// When the first of these charges stops being covered. One has to have a time, as a carrier's does.
pub fn runs_out_at(state: State, charges: [Charge]) -> Moment {
  ends = charges.filter_map(charge => {
    agreed = state.agreements.get(charge.publisher) else panic("a charge is under an agreement")
    agreed.closes_at(try charge.published_at)
  })

  ends.min() else panic("the carrier's charge has a time")
}

// The most that the source may show of its `source.span`.
fn excerpt_from(state: State, source: Printing, portions: [Portion], now: Moment) -> Excerpt? {
  demands = demands_of(source, portions)
  span = longest_stretch(state, source, demands, now)
  if span.size() == 0 { return none }
  charges = demands.filter_map(demand => {
    Demand { publisher, article, charged, timed, .. } = demand
    words = limits.words_in(charged, span)
    published_at: Moment? = if limits.words_in(timed, span) > 0 {
      demand.published_at
    } else {
      none
    }

    if words > 0 { Charge { publisher, article, words, published_at } } else { none }
  })

  until = runs_out_at(state, charges)
  Excerpt { article: source.article, span: span.moved_by(source.offset), until, charges }
}

// The longest permitted excerpt of a stored article's wanted words, beside those that are live.
// It's from another article only if that gives more words.
pub fn choose(state: State, article: Str, wanted: Span, now: Moment) -> Excerpt? {
  found = copies.printings(state, article, wanted)
  portions = holders.attribute(found)
  var best = excerpt_from(state, found[0], portions, now)
  for other in found[1..].sorted_by(each => (-each.span.size(), each.published_at)) {
    to_beat = best?.span.size() else 0
    if other.span.size() <= to_beat { break }
    excerpt = excerpt_from(state, other, portions, now) else continue
    if excerpt.span.size() > to_beat { best = excerpt }
  }

  best
}

// What forbids some of these words in this article. If nothing does, only lengths are in the way.
pub fn obstacle(state: State, article: Str, wanted: Span, now: Moment) -> Refusal? {
  found = copies.printings(state, article, wanted)
  demands_of(found[0], holders.attribute(found))
    .filter_map(demand => refusal(state, demand, now))
    .first()
}
