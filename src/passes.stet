// A display pass, and the excerpt that it shows.
import ./spans { Span }

// Words of an excerpt that count against a publisher's allowance for an article. If that
// publisher's delay and display period run from this article, `published_at` is its time.
pub data Charge { publisher: Text, article: Text, words: Size, published_at: Moment? }

// The text isn't kept here, but is cut from the article each time that it's shown. `until` is when
// the first of the display periods and agreements that it relies on runs out.
pub data Excerpt { article: Text, span: Span, charges: List<Charge>, until: Moment }

pub fn Excerpt.publishers(self) -> List<Text> {
  Set.of(@charges.map(charge => charge.publisher)).keys()
}

pub type Status = live(Excerpt) | ended
pub type Cause = requested | released
pub type Change = issued | ended

// `article` and `span` are what the pass showed afterward, or for its end, last showed.
pub data Event { at: Moment, change: Change, cause: Cause, article: Text, span: Span }

// A pass shows at least `min_words`, or nothing.
pub data Pass { min_words: Size, status: Status, history: List<Event> } where min_words >= 1

pub fn Pass.issue(take excerpt: Excerpt, min_words: Size, now: Moment) -> Pass {
  issued = Event {
    at: now,
    change: :issued,
    cause: :requested,
    article: excerpt.article,
    span: excerpt.span,
  }

  Pass { min_words, status: :live(excerpt), history: [issued] }
}

// Does nothing if it has already ended.
pub fn Pass.end(edit self, cause: Cause, now: Moment) {
  :live(excerpt) = @status else return
  @history.push(Event {
    at: now,
    change: :ended,
    cause,
    article: excerpt.article,
    span: excerpt.span,
  })

  @status = :ended
}
