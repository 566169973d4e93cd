// What a publisher's agreement grants, and when.
import json { Json }

pub type WordCount = Int where 1 <= it <= 1_000_000

const century_seconds = 3_155_760_000
pub type Seconds = Int where 0 <= it <= century_seconds

pub data Terms {
  excerpt_words: WordCount,  // in any one excerpt
  article_words: WordCount,  // in all of an article's live excerpts together
  delay_seconds: Seconds,    // from publication until display may begin
  display_seconds: Seconds,  // from the end of the delay until display has to stop
  ends_at: Moment? = none,
}

pub Terms is Json { writes_null = true }

pub type Refusal = no_agreement | too_early | period_over

pub fn Terms.opens_at(self, published_at: Moment) -> Moment {
  published_at + Duration.from_seconds(@delay_seconds)
}

// The first moment at which words that were published at this time may no longer be shown.
pub fn Terms.closes_at(self, published_at: Moment) -> Moment {
  period_end = @opens_at(published_at) + Duration.from_seconds(@display_seconds)
  if @ends_at is some(end) and end < period_end { end } else { period_end }
}

pub spec fn allows(agreement: Terms?, published_at: Moment, now: Moment) -> Bool {
  terms = agreement else return false
  since_delay = now.micros() - published_at.micros() - terms.delay_seconds * 1_000_000
  0 <= since_delay < terms.display_seconds * 1_000_000
    and not (terms.ends_at is some(end) and end <= now)
}

// A Moment stops at the end of its range, long after this, which would cut a period short.
pub const year_10_000 = Moment.from_seconds(253_402_300_800)

// Why words that were published at this time can't be shown now, or none if they can.
pub fn refusal(agreement: Terms?, published_at: Moment, now: Moment) -> Refusal? {
  claim if result is none { allows(agreement, published_at, now) }
  claim if allows(agreement, published_at, now) and now < year_10_000 { result is none }

  // Whatever the terms, nothing is shown before it's published.
  claim if result is none { published_at <= now }

  terms = agreement else return :no_agreement
  if terms.ends_at is some(end) and end <= now { return :no_agreement }
  if now < terms.opens_at(published_at) { return :too_early }
  if now >= terms.closes_at(published_at) { return :period_over }
  none
}
