// A display pass, and the excerpt that it shows.
import server/store
import ./spans { Span }
import ./words { Word }

pub const max_words = 1_000

// Words of an excerpt that count against a publisher's allowance for an article. If that
// publisher's delay and display period run from this article, `published_at` is its time.
pub data Charge { publisher: Text, article: Text, words: Size, published_at: Moment? }

// A publisher and an article, in that order, so that an index can find all of one publisher's.
pub type Allowance = (Text, Text)

pub fn Charge.allowance(self) -> Allowance { (@publisher, @article) }

// `word` counts among those that were asked for, and `at` is its position in an article.
pub data Kept { word: Size, at: Size }

// For a pass that follows edits: the keys of the words that were asked for, whose article may be
// removed, and where its own words are now. It has at least one, and they're in order.
pub data Wording { asked: List<u64>, kept: List<Kept> }

pub fn Wording.of(text: [Word], wanted: Span) -> Wording {
  Wording {
    asked: text[wanted.start..wanted.end].map(word => word.key),
    kept: List.filled_by(wanted.size(), word => Kept { word, at: wanted.start + word }),
  }
}

pub fn Wording.span(self) -> Span {
  Span { start: @kept[0].at, end: @kept[@kept.size - 1].at + 1 }
}

// The text isn't kept here, but is cut from the article each time that it's shown. `until` is when
// the first of the display periods and agreements that it relies on runs out.
pub data Excerpt {
  article: Text,
  span: Span,
  charges: List<Charge>,
  until: Moment,
  wording: Wording? = none,
}

// What counts toward `min_words`.
pub fn Excerpt.kept_words(self) -> Size { @wording?.kept.size else @span.size() }

// Whether its words in `text` differ from those asked for, from its first kept word to its last.
pub fn Excerpt.is_reworded(self, text: [Word]) -> Bool {
  Wording { asked, kept } = @wording else return false
  text[@span.start..@span.end].map(word => word.key)
    != asked[kept[0].word..kept[kept.size - 1].word + 1]
}

pub fn Excerpt.publishers(self) -> List<Text> {
  Set.of(@charges.map(charge => charge.publisher)).keys()
}

pub type Cause =
  | requested
  | released
  | agreement_changed
  | time_ran_out
  | article_loaded
  | article_removed
  | attribution_changed  // by a new version of the service
  | phrase_listed
  | phrase_deleted

// The words that a pass was showing until it was taken down. `since` is its place in the line, and
// `next_turn` is when the job comes back to it, if it gave its turn to another.
pub data Review {
  article: Text,
  span: Span,
  cause: Cause,
  since: Moment,
  next_turn: Moment? = none,
  wording: Wording? = none,
  charges: List<Charge> = [],  // those that it had, for as long as it's set aside
}

// A pass is set aside if it was taken down while it was permitted, and none of its agreements has
// changed since. It then has first call on the words that it had. Every live pass has a charge.
pub fn Review.is_set_aside(self) -> Bool { not @charges.is_empty() }

// A pass that's under review shows nothing, and uses no allowance.
pub type Status = live(Excerpt) | under_review(Review) | ended

pub type Change = issued | shortened | replaced | ended

// `article` and `span` are what the pass showed afterward, or for its end, last showed.
pub data Event { at: Moment, change: Change, cause: Cause, article: Text, span: Span }

// A pass keeps at least `min_words`, or shows nothing. Only `issue` and `settle` give it an
// excerpt, and package.stet keeps those to the code that's proved to choose it rightly.
pub type Pass {
  pub readonly min_words: Size,
  pub readonly status: Status,
  pub readonly history: List<Event>,
  pub readonly follow_edits: Bool = false,
} where min_words >= 1

pub Pass is store.Row

pub fn Pass.issue(take excerpt: Excerpt, min_words: Size, now: Moment) -> Pass {
  Excerpt { article, span, .. } = excerpt
  issued = Event { at: now, change: :issued, cause: :requested, article, span }
  follow_edits = excerpt.wording is not none
  Pass { min_words, status: :live(excerpt), history: [issued], follow_edits }
}

// The article and the words that it shows, or was showing before its review.
pub fn Pass.place(self) -> (Text, Span)? {
  match @status {
    :live(excerpt) => (excerpt.article, excerpt.span)
    :under_review(review) => (review.article, review.span)
    :ended => none
  }
}

// Its own words, if it follows edits and hasn't ended.
pub fn Pass.wording(self) -> read Wording? {
  match @status {
    :live(excerpt) => excerpt.wording
    :under_review(review) => review.wording
    :ended => none
  }
}

// Does nothing unless it's live.
pub fn Pass.take_down(edit self, cause: Cause, since: Moment) {
  :live(excerpt) = @status else return
  Excerpt { article, span, wording, .. } = excerpt
  @status = :under_review(Review { article, span, cause, since, wording })
}

// Takes down a pass that's permitted, only because its words may have other holders now. Does
// nothing unless it's live.
pub fn Pass.set_aside(edit self, cause: Cause, since: Moment) {
  :live(excerpt) = @status else return
  Excerpt { article, span, wording, charges, .. } = excerpt
  @status = :under_review(Review { article, span, cause, since, wording, charges })
}

// It's no longer set aside, since an agreement that it relied on has changed.
pub fn Pass.lose_precedence(edit self, is_forbidden: Bool) {
  if edit @status is :under_review(review) {
    review.charges = []
    if is_forbidden { review.cause = :agreement_changed }
  }
}

// Does nothing unless it's live and its time is up.
pub fn Pass.run_out(edit self, now: Moment) {
  if @status is :live(excerpt) and excerpt.until <= now { @take_down(:time_ran_out, excerpt.until) }
}

// Does nothing unless it's live.
pub fn Pass.set_until(edit self, until: Moment) {
  if edit @status is :live(excerpt) { excerpt.until = until }
}

// Does nothing unless it's under review.
pub fn Pass.wait_for_next_turn(edit self, now: Moment) {
  if edit @status is :under_review(review) { review.next_turn = now + 1us }
}

// Ends a review with the best excerpt that it found.
pub fn Pass.settle(edit self, take found: Excerpt?, now: Moment) {
  :under_review(review) = @status else panic("only a pass that's under review is settled")
  excerpt = found else return @end(review.cause, now)
  if excerpt.kept_words() < @min_words { return @end(review.cause, now) }

  Excerpt { article, span, .. } = excerpt
  if (article, span) != (review.article, review.span) {
    change: Change = if article == review.article { :shortened } else { :replaced }
    @history.push(Event { at: now, change, cause: review.cause, article, span })
  }

  @status = :live(excerpt)
}

// Does nothing if it has already ended.
pub fn Pass.end(edit self, cause: Cause, now: Moment) {
  (article, span) = @place() else return
  @history.push(Event { at: now, change: :ended, cause, article, span })
  @status = :ended
}
