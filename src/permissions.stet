// Whether a stored pass may be shown. Every route that shows an excerpt asks here.
import ./passes { Charge, Excerpt, Pass }
import ./state { State }
import ./terms

// The words that live passes have charged to a publisher's allowance for an article.
pub fn words_in_use(state: State, publisher: Str, article: Str) -> Size {
  state.passes.sum_by(it => it.in_use, (publisher, article))
}

pub fn is_covered(state: State, charge: Charge, now: Moment) -> Bool {
  agreed = state.agreements.get(charge.publisher) else return false
  if charge.published_at is some(time) and terms.refusal(agreed, time, now) is not none {
    return false
  }

  charge.words <= agreed.excerpt_words
    and words_in_use(state, charge.publisher, charge.article) <= agreed.article_words
}

// This is for a live pass's excerpt, whose own words are among those in use.
pub fn is_permitted(state: State, excerpt: Excerpt, now: Moment) -> Bool {
  excerpt.charges.all(charge => is_covered(state, charge, now))
}

spec fn is_within_terms(state: State, excerpt: Excerpt, now: Moment) -> Bool {
  every charge in excerpt.charges {
    state.agreements.row(charge.publisher) is some(agreed)
      and (charge.published_at is none
        or charge.published_at is some(time) and terms.allows(agreed, time, now))
      and charge.words <= agreed.excerpt_words
      and words_in_use(state, charge.publisher, charge.article) <= agreed.article_words
  }
}

// What a pass shows now. Its terms are tested again, as its time may have run out since it was
// saved.
pub fn on_display(state: State, pass: Pass, now: Moment) -> Excerpt? {
  claim if result is some(shown) {
    pass.status is :live(saved) and identical(saved, shown) and is_within_terms(state, shown, now)
  }

  claim if pass.status is :live(saved)
      and is_within_terms(state, saved, now)
      and now < terms.year_10_000 {
    result is not none
  }

  :live(excerpt) = pass.status else return none
  if is_permitted(state, excerpt, now) { excerpt } else { none }
}
