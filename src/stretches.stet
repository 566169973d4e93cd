// Finds the longest stretch of one source that the agreements permit, beside the live excerpts.
import ./copies { Printing }
import ./demands { Account, Demand }
import ./limits { Limit, are_met, count_in }
import ./permissions
import ./spans { Span }
import ./state { State }
import ./terms { Refusal, year_10_000 }

// How many more words one excerpt may charge to the account.
spec fn words_left(state: State, account: Account) -> Int {
  agreed = state.agreements.row(account.publisher) else return 0

  // A proof doesn't know that the store's lookup returns. If it didn't, nothing would be shown.
  if not (permissions.words_in_use(state, account.publisher, account.article) returns _) {
    return 0
  }

  in_use = permissions.words_in_use(state, account.publisher, account.article)
  min(agreed.excerpt_words, agreed.article_words - in_use)
}

spec fn is_open(state: State, account: Account, now: Moment) -> Bool {
  terms.allows(state.agreements.row(account.publisher), account.published_at, now)
}

spec fn accepts(
  state: State,
  account: Account,
  found: [Printing],
  source: Printing,
  start: Int,
  end: Int,
  now: Moment,
) -> Bool {
  owed = demands.words_owed(account, found, source, start, end)
  (owed == 0 or owed <= words_left(state, account))
    and if demands.has_timed(account, found, source, start, end) { is_open(state, account, now) }
}

// Whether every agreement lets the source show these words now.
pub spec fn may_show(
  state: State,
  found: [Printing],
  source: Printing,
  start: Int,
  end: Int,
  now: Moment,
) -> Bool {
  every account: Account { accepts(state, account, found, source, start, end, now) }
}

// The source may show no more than `size` of its words in a row.
pub spec fn gives_at_most(
  state: State,
  found: [Printing],
  source: Printing,
  size: Int,
  now: Moment,
) -> Bool {
  now >= year_10_000 or every start in source.span.start..source.span.end {
    every end in start + size + 1..=source.span.end {
      not may_show(state, found, source, start, end, now)
    }
  }
}

// Why the demand's timed words can't be shown now.
pub fn refusal(state: State, demand: Demand, now: Moment) -> Refusal? {
  if demand.timed.is_empty() { return none }
  Account { publisher, published_at, .. } = demand.account
  terms.refusal(state.agreements.get(publisher), published_at, now)
}

fn room(state: State, account: Account) -> Size {
  claim result == words_left(state, account)

  agreed = state.agreements.get(account.publisher) else return 0
  left = agreed.article_words - permissions.words_in_use(state, account.publisher, account.article)
  Size.of(min(agreed.excerpt_words, left)) else panic("no allowance is overdrawn")
}

spec fn is_within(state: State, demand: Demand, start: Int, end: Int, now: Moment) -> Bool {
  count_in(demand.charged, start, end) <= words_left(state, demand.account)
    and (count_in(demand.timed, start, end) == 0 or is_open(state, demand.account, now))
}

// The limits are met by just the stretches that are within all of these demands' agreements.
pub spec fn stand_for(all: [Limit], state: State, asked: [Demand], now: Moment) -> Bool {
  (every demand in asked { words_left(state, demand.account) >= 0 })
    and every start: Int, end: Int {
      are_within = every demand in asked { is_within(state, demand, start, end, now) }
      if are_met(all, start, end) { are_within } else { not are_within or now >= year_10_000 }
    }
}

pub fn limits_of(state: State, asked: [Demand], now: Moment) -> List<Limit> {
  claim stand_for(result, state, asked, now)

  var all = List<Limit>()
  for at, demand in asked {
    invariant stand_for(all, state, asked[..at], now)

    if refusal(state, demand, now) is not none { all.push(Limit { room: 0, spans: demand.timed }) }
    all.push(Limit { room: room(state, demand.account), spans: demand.charged })
  }

  all
}

proof fn demands_decide(
  state: State,
  asked: [Demand],
  found: [Printing],
  source: Printing,
  start: Int,
  end: Int,
  now: Moment,
) {
  require demands.are_demands(asked, found, source)
    and source.span.start <= start <= end <= source.span.end
  require every demand in asked { words_left(state, demand.account) >= 0 }
  claim may_show(state, found, source, start, end, now)
    == every demand in asked { is_within(state, demand, start, end, now) }

  prove every demand in asked {
    is_within(state, demand, start, end, now)
      == accepts(state, demand.account, found, source, start, end, now)
  } by {
    demands.counts_owed(demand, found, source, start, end)
  }
}

pub fn longest(
  state: State,
  found: [Printing],
  source: Printing,
  asked: [Demand],
  now: Moment,
) -> Span {
  proved require demands.are_demands(asked, found, source)
  claim source.span.start <= result.start and result.end <= source.span.end
  claim may_show(state, found, source, result.start, result.end, now)
  claim gives_at_most(state, found, source, result.size(), now)

  span = limits.longest(limits_of(state, asked, now), source.span)
  proof demands_decide(state, asked, found, source, span.start, span.end, now)
  prove every start in source.span.start..source.span.end {
    every end in start + span.size() + 1..=source.span.end {
      now >= year_10_000 or not may_show(state, found, source, start, end, now)
    }
  } by {
    demands_decide(state, asked, found, source, start, end, now)
  }

  span
}
