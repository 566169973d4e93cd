// Chooses the excerpt that shows the most of some wanted words.
import ./copies { Printing }
import ./demands { Account, Demand }
import ./holders { Portion }
import ./limits { Limit }
import ./passes { Charge, Excerpt }
import ./permissions
import ./spans { Span }
import ./state { State }
import ./terms { Refusal }

// Why the demand's timed words can't be shown now.
fn refusal(state: State, demand: Demand, now: Moment) -> Refusal? {
  if demand.timed.is_empty() { return none }
  Account { publisher, published_at, .. } = demand.account
  terms.refusal(state.agreements.get(publisher), published_at, now)
}

fn room(state: State, account: Account) -> Size {
  agreed = state.agreements.get(account.publisher) else return 0
  left = agreed.article_words - permissions.words_in_use(state, account.article, account.publisher)
  Size.of(min(agreed.excerpt_words, left)) else panic("no allowance is overdrawn")
}

fn longest_stretch(state: State, source: Printing, asked: [Demand], now: Moment) -> Span {
  var all = List<Limit>()
  for demand in asked {
    if refusal(state, demand, now) is not none { all.push(Limit { room: 0, spans: demand.timed }) }
    all.push(Limit { room: room(state, demand.account), spans: demand.charged })
  }

  limits.longest(all, source.span)
}

// When the first of these charges stops being covered. One has to have a time, as a carrier's does.
pub fn runs_out_at(state: State, charges: [Charge]) -> Moment {
  ends = charges.filter_map(charge => {
    agreed = state.agreements.get(charge.publisher) else panic("a charge is under an agreement")
    agreed.closes_at(try charge.published_at)
  })

  ends.min() else panic("the carrier's charge has a time")
}

// The excerpt has some of the source's wanted words, and is charged all that they owe.
spec fn is_cut_from(excerpt: Excerpt, found: [Printing], source: Printing) -> Bool {
  (start, end) = (excerpt.span.start - source.offset, excerpt.span.end - source.offset)
  excerpt.article == source.article
    and source.span.start <= start < end <= source.span.end
    and demands.are_owed(excerpt.charges, found, source, start, end)
}

// The most that the source may show of its `source.span`.
fn excerpt_from(
  state: State,
  found: [Printing],
  source: Printing,
  portions: [Portion],
  now: Moment,
) -> Excerpt? {
  proved require holders.is_attribution(portions, found) and found.has(source)
  claim if result is some(excerpt) { is_cut_from(excerpt, found, source) }

  asked = demands.of(found, source, portions)
  span = longest_stretch(state, source, asked, now)
  if span.size() == 0 { return none }
  charges = demands.charges(asked, found, source, span)
  until = runs_out_at(state, charges)
  Excerpt { article: source.article, span: span.moved_by(source.offset), until, charges }
}

// It's from a later printing only if that gives more words than the first.
fn best_of(state: State, found: [Printing], now: Moment) -> Excerpt? {
  claim if result is some(excerpt) {
    any source in found { is_cut_from(excerpt, found, source) }
  }

  portions = holders.attribute(found)
  var best = excerpt_from(state, found, found[0], portions, now)
  for other in found[1..].sorted_by(each => (-each.span.size(), each.published_at)) {
    invariant if best is some(excerpt) {
      any source in found { is_cut_from(excerpt, found, source) }
    }

    to_beat = best?.span.size() else 0
    if other.span.size() <= to_beat { break }
    excerpt = excerpt_from(state, found, other, portions, now) else continue
    if excerpt.span.size() > to_beat { best = excerpt }
  }

  best
}

// The longest permitted excerpt of a stored article's wanted words, beside those that are live.
// It's from another article only if that gives more words.
pub fn choose(state: State, article: Str, wanted: Span, now: Moment) -> Excerpt? {
  claim if result is some(excerpt) and copies.printings(state, article, wanted) returns found {
    any source in found { is_cut_from(excerpt, found, source) }
  }

  best_of(state, copies.printings(state, article, wanted), now)
}

// What forbids some of these words in this article. If nothing does, only lengths are in the way.
pub fn obstacle(state: State, article: Str, wanted: Span, now: Moment) -> Refusal? {
  found = copies.printings(state, article, wanted)
  demands.of(found, found[0], holders.attribute(found))
    .filter_map(demand => refusal(state, demand, now))
    .first()
}
