// Chooses the excerpt that shows the most of some wanted words.
import ./copies { Printing }
import ./demands { Account }
import ./holders { Portion }
import ./passes { Charge, Excerpt }
import ./spans { Span }
import ./state { State }
import ./stretches { gives_at_most, may_show }
import ./terms { Refusal }

// The excerpt has some of the source's wanted words, which may be shown now, and it's charged all
// that they owe.
pub spec fn is_lawful(
  excerpt: Excerpt,
  state: State,
  found: [Printing],
  source: Printing,
  now: Moment,
) -> Bool {
  (start, end) = (excerpt.span.start - source.offset, excerpt.span.end - source.offset)
  excerpt.article == source.article
    and source.span.start <= start < end <= source.span.end
    and may_show(state, found, source, start, end, now)
    and demands.are_owed(excerpt.charges, found, source, start, end)
}

spec fn size_of(chosen: Excerpt?) -> Int {
  excerpt = chosen else return 0
  excerpt.span.end - excerpt.span.start
}

// It's lawful and exact if there's one at all, and no printing could give more words.
pub spec fn is_best(chosen: Excerpt?, state: State, found: [Printing], now: Moment) -> Bool {
  (if chosen is some(excerpt) {
    excerpt.wording is none
      and any source in found { is_lawful(excerpt, state, found, source, now) }
  }) and every source in found { gives_at_most(state, found, source, size_of(chosen), now) }
}

// The harm to a paper would be an excerpt of its article that's outside its terms, or uncounted.
pub proof fn carrier_is_respected(
  excerpt: Excerpt,
  state: State,
  found: [Printing],
  source: Printing,
  now: Moment,
) {
  require is_lawful(excerpt, state, found, source, now)
  claim terms.allows(state.agreements.row(source.publisher), source.published_at, now)
  claim any charge in excerpt.charges {
    charge.publisher == source.publisher
      and charge.article == excerpt.article
      and charge.words == size_of(excerpt)
  }

  (start, end) = (excerpt.span.start - source.offset, excerpt.span.end - source.offset)
  own = Account {
    publisher: source.publisher,
    article: source.article,
    published_at: source.published_at,
  }

  prove demands.is_timed(own, found, source, start)
}

// The harm to an agency would be a word that any copy credits to it, shown outside its terms for
// every printing, or not counted against it.
pub proof fn credit_is_respected(
  excerpt: Excerpt,
  state: State,
  found: [Printing],
  source: Printing,
  now: Moment,
  word: Int,
  agency: Text,
) {
  require is_lawful(excerpt, state, found, source, now) and found.has(source)
  require excerpt.span.start <= word + source.offset < excerpt.span.end
  require any printing in found { holders.credits(printing, word, agency) }
  claim any charge in excerpt.charges { charge.publisher == agency and charge.words > 0 }
  claim any printing in found {
    holders.covers(printing.span, word)
      and terms.allows(state.agreements.row(agency), printing.published_at, now)
  }

  (start, end) = (excerpt.span.start - source.offset, excerpt.span.end - source.offset)
  carrier_is_respected(excerpt, state, found, source, now)
  holders.has_original(found, word, agency)
  if agency != source.publisher
      and found.first_where(each => holders.is_original(each, found, word, agency))
        is some(original) {
    account = Account {
      publisher: agency,
      article: original.article,
      published_at: original.published_at,
    }

    prove demands.is_timed(account, found, source, word)
    prove range_list(start, end)[word - start] == word
    prove demands.words_owed(account, found, source, start, end) > 0
  }
}

// When the first of these charges stops being covered. One has to have a time, as a carrier's does.
pub fn runs_out_at(state: State, charges: [Charge]) -> Moment {
  ends = charges.filter_map(charge => {
    agreed = state.agreements.get(charge.publisher) else panic("a charge is under an agreement")
    agreed.closes_at(try charge.published_at)
  })

  ends.min() else panic("the carrier's charge has a time")
}

// The most that the source may show of its `source.span`.
pub fn excerpt_from(
  state: State,
  found: [Printing],
  source: Printing,
  portions: [Portion],
  now: Moment,
) -> Excerpt? {
  proved require holders.is_attribution(portions, found) and found.has(source)
  claim if result is some(excerpt) {
    excerpt.wording is none and is_lawful(excerpt, state, found, source, now)
  }

  claim gives_at_most(state, found, source, size_of(result), now)

  asked = demands.of(found, source, portions)
  span = stretches.longest(state, found, source, asked, now)
  if span.size() == 0 { return none }
  charges = demands.charges(asked, found, source, span)
  until = runs_out_at(state, charges)
  Excerpt { article: source.article, span: span.moved_by(source.offset), until, charges }
}

// It's from a later printing only if that gives more words than the first.
fn best_of(state: State, found: [Printing], now: Moment) -> Excerpt? {
  claim is_best(result, state, found, now)

  portions = holders.attribute(found)
  var best = excerpt_from(state, found, found[0], portions, now)
  others = found[1..].sorted_by(each => (-each.span.size(), each.published_at))
  for at, other in others {
    invariant if best is some(excerpt) {
      excerpt.wording is none
        and any source in found { is_lawful(excerpt, state, found, source, now) }
    }

    invariant gives_at_most(state, found, found[0], size_of(best), now)
    invariant every done in others[..at] { gives_at_most(state, found, done, size_of(best), now) }

    to_beat = best?.span.size() else 0
    if other.span.size() <= to_beat { break }
    excerpt = excerpt_from(state, found, other, portions, now) else continue
    if excerpt.span.size() > to_beat { best = excerpt }
  }

  best
}

// The longest permitted excerpt of a stored article's wanted words, beside those that are live.
// It's from another article only if that gives more words.
pub fn choose(state: State, article: Str, wanted: Span, now: Moment) -> Excerpt? {
  claim if copies.printings(state, article, wanted) returns found {
    is_best(result, state, found, now)
  }

  best_of(state, copies.printings(state, article, wanted), now)
}

// The excerpt of just these words of a stored article, which are known to be permitted.
pub fn exactly(state: State, article: Str, span: Span, now: Moment) -> Excerpt {
  claim result.article == article and result.span == span and result.wording is none
  claim if copies.printings(state, article, span) returns found {
    any source in found { is_lawful(result, state, found, source, now) }
  }

  found = copies.printings(state, article, span)
  if excerpt_from(state, found, found[0], holders.attribute(found), now) is some(excerpt)
      and excerpt.article == article
      and excerpt.span == span {
    return excerpt
  }

  panic("the words are permitted")
}

// What forbids some of these words in this article. If nothing does, only lengths are in the way.
pub fn obstacle(state: State, article: Str, wanted: Span, now: Moment) -> Refusal? {
  found = copies.printings(state, article, wanted)
  demands.of(found, found[0], holders.attribute(found))
    .filter_map(demand => stretches.refusal(state, demand, now))
    .first()
}
