// Works out what showing some words from one source asks of each publisher.
//
// The spec functions state the rule for one word at a time. The code takes a portion at a time.
import ./attribution { Right }
import ./copies { Printing }
import ./holders {
  Portion, are_in_order, are_rights_to, covers, holds, is_attribution, is_original,
}
import ./limits { count_in }
import ./passes { Charge }
import ./spans { Span }

// A publisher's terms, as they apply to one article.
pub data Account { publisher: Text, article: Text, published_at: Moment }

spec fn is_in(account: Account, printing: Printing) -> Bool {
  account.article == printing.article and account.published_at == printing.published_at
}

// Whether the account's delay and display period apply to a word from this source. The carrier's
// run from the source, even if it holds the word. Another holder's run from its original.
pub spec fn is_timed(account: Account, found: [Printing], source: Printing, word: Int) -> Bool {
  if account.publisher == source.publisher { return is_in(account, source) }
  holds(found, word, account.publisher) and any printing in found {
    is_in(account, printing) and is_original(printing, found, word, account.publisher)
  }
}

// Whether the word counts against the account's lengths. A holder's words count both for the source
// and for the original. The original's allowance is the one that all the copies share, so a dozen
// papers don't make a dozen allowances.
pub spec fn is_charged(account: Account, found: [Printing], source: Printing, word: Int) -> Bool {
  is_timed(account, found, source, word)
    or (is_in(account, source) and holds(found, word, account.publisher))
}

pub spec fn words_owed(
  account: Account,
  found: [Printing],
  source: Printing,
  start: Int,
  end: Int,
) -> Int {
  range_list(start, end).count(word => is_charged(account, found, source, word))
}

pub spec fn has_timed(
  account: Account,
  found: [Printing],
  source: Printing,
  start: Int,
  end: Int,
) -> Bool {
  any word in start..end { is_timed(account, found, source, word) }
}

// The words in `charged` count against the account's lengths, and those in `timed` are also under
// its delay and period.
pub data Demand { account: Account, charged: List<Span>, timed: List<Span> }

// Its spans have each word that the rule gives them, once, and no other word of the source.
pub spec fn is_exact(demand: Demand, found: [Printing], source: Printing) -> Bool {
  every word in source.span.start..source.span.end {
    count_in(demand.charged, word, word + 1) == Int(is_charged(demand.account, found, source, word))
      and count_in(demand.timed, word, word + 1)
        == Int(is_timed(demand.account, found, source, word))
  }
}

// There's one exact demand on each account that any of the source's words is charged to.
pub spec fn are_demands(demands: [Demand], found: [Printing], source: Printing) -> Bool {
  (every demand in demands { is_exact(demand, found, source) })
    and (every i in 0..demands.size {
      every j in 0..i { demands[i].account != demands[j].account }
    })
    and every account: Account {
      every word in source.span.start..source.span.end {
        if is_charged(account, found, source, word) {
          demands.any(demand => demand.account == account)
        }
      }
    }
}

fn Account.of(publisher: Str, source: Printing) -> Account {
  Account { publisher, article: source.article, published_at: source.published_at }
}

fn Account.is_for(self, source: Printing) -> Bool {
  @article == source.article and @published_at == source.published_at
}

fn Account.times(self, source: Printing, rights: [Right]) -> Bool {
  if @publisher == source.publisher { return @is_for(source) }
  rights.any(
    right => right.holder == @publisher
      and right.original == @article
      and right.published_at == @published_at
  )
}

fn Account.pays_for(self, source: Printing, rights: [Right]) -> Bool {
  @times(source, rights) or (@is_for(source) and rights.any(right => right.holder == @publisher))
}

// The carrier's account, and then all that the holders may have. Some may be owed nothing.
fn accounts_of(source: Printing, portions: [Portion]) -> List<Account> {
  claim every i in 0..result.size {
    every j in 0..i { result[i] != result[j] }
  }

  claim every account: Account {
    every portion in portions {
      if account.pays_for(source, portion.rights) { result.has(account) }
    }
  }

  var accounts: List<Account> = [Account.of(source.publisher, source)]
  for portion in portions {
    for right in portion.rights {
      if right.holder == source.publisher { continue }
      accounts.push_unique(Account {
        publisher: right.holder,
        article: right.original,
        published_at: right.published_at,
      })

      accounts.push_unique(Account.of(right.holder, source))
    }
  }

  accounts
}

fn spans_where(portions: [Portion], is_kept: pure fn(Portion) -> Bool) -> List<Span> {
  proved require are_in_order(portions)
  claim every portion in portions {
    every word in portion.span.start..portion.span.end {
      count_in(result, word, word + 1) == Int(is_kept(portion))
    }
  }

  var spans = List<Span>()
  for at, portion in portions {
    invariant every span in spans { at > 0 and span.end <= portions[at - 1].span.end }
    invariant every done in portions[..at] {
      every word in done.span.start..done.span.end {
        count_in(spans, word, word + 1) == Int(is_kept(done))
      }
    }

    if is_kept(portion) { spans.push(portion.span) }
  }

  spans
}

fn demand_on(account: Account, found: [Printing], source: Printing, portions: [Portion]) -> Demand {
  proved require is_attribution(portions, found) and found.has(source)
  claim result.account == account and is_exact(result, found, source)

  prove every portion in portions {
    every word in portion.span.start..portion.span.end {
      account.times(source, portion.rights) == is_timed(account, found, source, word)
        and account.pays_for(source, portion.rights) == is_charged(account, found, source, word)
    }
  }

  Demand {
    account,
    charged: spans_where(portions, portion => account.pays_for(source, portion.rights)),
    timed: spans_where(portions, portion => account.times(source, portion.rights)),
  }
}

pub fn of(found: [Printing], source: Printing, portions: [Portion]) -> List<Demand> {
  proved require is_attribution(portions, found) and found.has(source)
  claim are_demands(result, found, source)

  accounts_of(source, portions).map(account => demand_on(account, found, source, portions))
}

// The charges are just what the rule says that these words owe.
pub spec fn are_owed(
  charges: [Charge],
  found: [Printing],
  source: Printing,
  start: Int,
  end: Int,
) -> Bool {
  (every charge in charges {
    any account: Account { is_bill(charge, account, found, source, start, end) }
  })
    and every account: Account {
      if words_owed(account, found, source, start, end) > 0 {
        any charge in charges { is_bill(charge, account, found, source, start, end) }
      }
    }
}

pub spec fn is_bill(
  charge: Charge,
  account: Account,
  found: [Printing],
  source: Printing,
  start: Int,
  end: Int,
) -> Bool {
  charge.publisher == account.publisher
    and charge.article == account.article
    and charge.words == words_owed(account, found, source, start, end) > 0
    and charge.published_at
      == if has_timed(account, found, source, start, end) {
        some(account.published_at)
      } else {
        none
      }
}

pub proof fn counts_owed(
  demand: Demand,
  found: [Printing],
  source: Printing,
  start: Int,
  end: Int,
) {
  require is_exact(demand, found, source) and source.span.start <= start <= end <= source.span.end
  claim count_in(demand.charged, start, end)
    == words_owed(demand.account, found, source, start, end)
  claim (count_in(demand.timed, start, end) > 0)
    == has_timed(demand.account, found, source, start, end)

  limits.counts_marked(
    demand.charged,
    start,
    end,
    word => is_charged(demand.account, found, source, word),
  )
  limits.counts_marked(
    demand.timed,
    start,
    end,
    word => is_timed(demand.account, found, source, word),
  )
}

fn Demand.charge_for(self, span: Span) -> Charge? {
  Account { publisher, article, .. } = @account
  words = limits.words_in(@charged, span)
  published_at: Moment? = if limits.words_in(@timed, span) > 0 {
    @account.published_at
  } else {
    none
  }

  if words > 0 { Charge { publisher, article, words, published_at } } else { none }
}

pub fn charges(demands: [Demand], found: [Printing], source: Printing, span: Span) -> List<Charge> {
  proved require are_demands(demands, found, source)
  proved require source.span.start <= span.start and span.end <= source.span.end
  claim are_owed(result, found, source, span.start, span.end)

  prove every demand in demands {
    count_in(demand.charged, span.start, span.end)
        == words_owed(demand.account, found, source, span.start, span.end)
      and (count_in(demand.timed, span.start, span.end) > 0)
        == has_timed(demand.account, found, source, span.start, span.end)
  } by {
    counts_owed(demand, found, source, span.start, span.end)
  }

  demands.filter_map(demand => demand.charge_for(span))
}
