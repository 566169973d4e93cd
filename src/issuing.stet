// Gives a pass its excerpt, when it's issued and again at each of its reviews.
import ./copies { Printing }
import ./edits
import ./excerpts
import ./numbers
import ./passes { Excerpt, Pass, Review, Status, Wording }
import ./spans { Span }
import ./state { State }
import ./sweeps

// The best excerpt of these words was chosen. A pass on them shows its widest part that parts no
// joined words, or nothing if that's under `min_words`.
spec fn is_outcome(
  status: Status?,
  min_words: Int,
  state: State,
  found: [Printing],
  chosen: Excerpt?,
  now: Moment,
) -> Bool {
  excerpts.is_best(chosen, state, found, now) and match status {
    some(:live(excerpt)) => excerpt.span.size() >= min_words
      and chosen is some(best)
      and numbers.is_trimmed(excerpt, best, state, now)
    some(:under_review(_)) => false
    some(:ended) | none => if chosen is some(best)
        and state.articles.row(best.article) is some(article) {
      every start: Int, end: Int {
        if numbers.is_clean_part(article, best, start, end) { end - start < min_words }
      }
    }
  }
}

// A pass that follows edits shows nothing, or a lawful version that keeps its `min_words` and parts
// no joined words.
spec fn is_followed(status: Status?, min_words: Int, state: State, now: Moment) -> Bool {
  match status {
    some(:live(excerpt)) => excerpt.wording is some(own)
      and own.kept.size >= min_words
      and edits.is_lawful(excerpt, state, now)
      and numbers.is_whole(excerpt, state)
    some(:under_review(_)) => false
    some(:ended) | none => true
  }
}

// `not_permitted` is when no copy may show `min_words` of the wanted words, and `splits_number` is
// when too few are left of the excerpt that's chosen.
type Choice = show(Excerpt) | not_permitted | splits_number

// What a pass on these words could show now. It has `own` words if it follows edits.
fn choose(
  state: State,
  article: Str,
  wanted: Span,
  own: Wording?,
  min_words: Size,
  now: Moment,
) -> Choice {
  chosen = if own is some(wording) {
    edits.choose(state, article, wording, now)
  } else {
    excerpts.choose(state, article, wanted, now)
  }

  best = chosen else return :not_permitted
  if best.kept_words() < min_words { return :not_permitted }
  excerpt = numbers.trim(state, best, now) else return :splits_number
  if excerpt.kept_words() < min_words { :splits_number } else { :show(excerpt) }
}

// What a pass that's under review could show now. `Pass.settle` sees to its `min_words`.
pub fn choose_again(state: State, review: Review, now: Moment) -> Excerpt? {
  choice = choose(state, review.article, review.span, review.wording, min_words: 1, now)
  if choice is :show(excerpt) { excerpt } else { none }
}

pub type Answer = issued | not_permitted | splits_number

pub fn issue(
  edit state: State,
  id: Str,
  article: Str,
  wanted: Span,
  min_words: Size,
  now: Moment,
  follow_edits: Bool = false,
) -> Answer {
  proved require min_words >= 1
  proved require not sweeps.are_under_way(state)
  claim if result == :issued {
    state.passes.row(id) is some(pass)
      and pass.status is :live(_)
      and pass.follow_edits == follow_edits
  } else {
    identical(state, old state)
  }

  claim if follow_edits and result == :issued {
    is_followed(state.passes.row(id)?.status, min_words, old state, now)
  }

  claim if not follow_edits
      and copies.printings(old state, article, wanted) returns found
      and excerpts.choose(old state, article, wanted, now) returns chosen {
    status = if result == :issued { state.passes.row(id)?.status } else { none }
    is_outcome(status, min_words, old state, found, chosen, now)
      and (result == :not_permitted) == ((chosen?.span.size() else 0) < min_words)
  }

  own: Wording? = if follow_edits {
    state.with_article(article, asked => Wording.of(asked.words, wanted))
  } else {
    none
  }

  match choose(state, article, wanted, own, min_words, now) {
    :show(excerpt) => {
      state.passes.insert(id, Pass.issue(excerpt, min_words, now))
      :issued
    }
    :not_permitted => :not_permitted
    :splits_number => :splits_number
  }
}

// Ends the review of a pass, which is then live again or has ended.
pub fn settle(edit state: State, id: Str, now: Moment) {
  claim state.passes.row(id) is not none
  claim if (old state).passes.row(id) is some(pass) and pass.status is :under_review(was) {
    if was.wording is not none {
      is_followed(state.passes.row(id)?.status, pass.min_words, old state, now)
    } else if copies.printings(old state, was.article, was.span) returns found
        and excerpts.choose(old state, was.article, was.span, now) returns chosen {
      is_outcome(state.passes.row(id)?.status, pass.min_words, old state, found, chosen, now)
    }
  }

  var pass = state.passes.get(id) else panic("a pass that's due is stored")
  :under_review(review) = pass.status else panic("a pass that's due is taken down")
  chosen = choose_again(state, review, now)
  pass.settle(chosen, now)
  state.passes.put(id, pass)
}
