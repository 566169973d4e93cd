// Issues passes, and keeps them within their agreements as things change.
//
// A pass that's no longer permitted stops showing with the change that forbids it. Taking it down
// (sweeps.stet) and searching for what it can show instead cost much more, so those can be changes
// of their own. That way a publisher's withdrawal never waits for them, or fails with them.
import tasks
import server/http
import server/jobs
import ./articles { Article }
import ./copies { Printing }
import ./edits
import ./excerpts
import ./numbers
import ./line
import ./passes { Cause, Excerpt, Pass, Review, Status, Wording }
import ./permissions
import ./state { database, State }
import ./stock { Phrase }
import ./sweeps
import ./terms { Terms }
import ./issuing

pub fn run_in_background(edit router: http.Router<Text>) {
  router.background(() => {
    jobs.when_due(
      database,
      s => s.sweeps.times(it => it.due),
      (state, tx, publisher) => {
        tx.allow_when_full()
        sweeps.advance(edit state, publisher, tx.now)
      },
    )
  })

  router.background(() => {
    jobs.when_due(
      database,
      s => s.passes.times(it => it.due),
      (state, tx, id) => {
        tx.allow_when_full()
        take_turn(edit state, id, tx.now)
      },
    )
  })
}

// Does a batch of what has to come before any review. Returns whether that's all done.
fn clear_the_way(edit state: State, now: Moment) -> Bool {
  [publisher] = state.sweeps.all().limit(1).keys()
    else return sweeps.take_down_expired(edit state, now) is not none

  sweeps.advance(edit state, publisher, now)
  false
}

// One step of the job, for a pass that has been taken down or has run out. The job doesn't always
// go in order, so the pass that's replaced, shortened or ended is whichever is next in line.
pub fn take_turn(edit state: State, id: Str, now: Moment) {
  if clear_the_way(edit state, now) and line.call_next(edit state, id, now) is some(next) {
    issuing.settle(edit state, next, now)
    if next == id { return }
  }

  _ = sweeps.run_out(edit state, id, now)
  _ = state.passes.update(id, pass => pass.wait_for_next_turn(now))
}

// With none for `agreement`, the publisher withdraws. What's left after one batch is swept in the
// background.
pub fn set_agreement(
  edit state: State,
  publisher: Str,
  agreement: Terms?,
  now: Moment,
  batch: Int = sweeps.batch_size,
) {
  if state.agreements.get(publisher) == agreement { return }
  if agreement is some(agreed) {
    state.agreements.put(publisher, agreed)
  } else {
    state.agreements.remove(publisher)
  }

  sweeps.begin(edit state, publisher, line.head(state, now), now)
  sweeps.advance(edit state, publisher, now, batch)
}

// A new copy may bring a credit or an earlier time, which changes whose its words are. Returns
// false, and stores nothing, if it's dated in the future and a pass is on its words. Its time may
// be wrong, and a pass that it ended would stay ended.
pub fn add_article(edit state: State, id: Str, take article: Article, now: Moment) -> Bool {
  is_in_future = article.published_at > now
  state.articles.insert(id, article)
  found = copies.shared_with(state, id)
  if is_in_future and not passes_on(state, found, _ => true).is_empty() {
    state.articles.remove(id)
    return false
  }

  reattribute(edit state, found, :article_loaded, now)
  true
}

// The article's own passes end. Those on its copies are attributed again without it.
pub fn remove_article(edit state: State, id: Str, now: Moment) {
  for pass_id in state.passes.all_with_key(it => it.source, id).keys() {
    _ = state.passes.update(pass_id, pass => pass.end(:article_removed, now))
  }

  found = copies.shared_with(state, id)
  state.articles.remove(id)
  reattribute(edit state, found, :article_removed, now)
}

// A passage that was only shared through this phrase no longer is.
pub fn list_phrase(edit state: State, id: Str, phrase: Phrase, now: Moment) {
  state.stock_phrases.insert(id, phrase)
  reattribute(edit state, copies.near(state, phrase), :phrase_listed, now)
}

pub fn delete_phrase(edit state: State, id: Str, now: Moment) {
  found = copies.near(state, state.stock_phrases.get(id) else panic("the phrase is listed"))
  state.stock_phrases.remove(id)
  reattribute(edit state, found, :phrase_deleted, now)
}

// The passes that show any of these words, or did until their reviews, oldest first.
fn passes_on(state: State, found: [Printing], is_wanted: fn(Pass) -> Bool) -> List<Text> {
  var ids = Set<Text>()
  for other in found {
    shared_words = other.span.moved_by(other.offset)
    for row in state.passes.all_with_key(it => it.source, other.article) {
      pass = row.value()
      if pass.place()?.1.overlap(shared_words) is not none and is_wanted(pass) {
        ids.add(row.key())
      }
    }
  }

  ids.keys().sorted()
}

const max_reviews_in_a_change = 50

// A review reads every printing of its own pass's words, so its cost isn't known beforehand. The
// rules then take as long again to check it.
const time_for_reviews = 250ms

// Most of these passes will come out as they were. So that they don't blink, as many as a change
// has time for are reviewed at once, and only the rest are left to the background.
fn reattribute(edit state: State, found: [Printing], cause: Cause, now: Moment) {
  ids = passes_on(state, found, pass => pass.status is :live(_))
  take_down(edit state, ids, cause, line.head(state, now), now)
  if ids.is_empty() or not clear_the_way(edit state, now) { return }
  deadline = Clock.monotonic() + time_for_reviews
  for _ in ids.first_items(max_reviews_in_a_change) {
    if Clock.monotonic() >= deadline { break }
    next = line.next(state, now) else break
    if not ids.has(next) { break }
    issuing.settle(edit state, next, now)
  }
}

// Takes down passes whose words may have other holders. Those that had stopped showing, and that no
// sweep had reached, keep the cause of that.
fn take_down(edit state: State, ids: [Text], cause: Cause, since: Moment, now: Moment) {
  are_shown = ids.map(id => {
    state.passes.read(id, pass => permissions.on_display(state, pass, now) is not none)
      == some(true)
  })

  for at, id in ids {
    if are_shown[at] {
      _ = state.passes.update(id, pass => pass.set_aside(cause, since))
    } else {
      _ = sweeps.run_out(edit state, id, now)
      _ = state.passes.update(id, pass => pass.take_down(:agreement_changed, since))
    }
  }
}

// Add 1 to this whenever a stored word may get other holders. Version 1 counts a copy of a copy,
// version 2 matches سيئ with سيء, version 3 matches ڤ, چ and پ with ف, ج and ب, and version 4
// shares pieces.
const attribution_version = 4

// Takes down a batch of the passes that an older version attributed, so that they're reviewed by
// this one. Returns whether that's all done.
pub fn upgrade(edit state: State, now: Moment) -> Bool {
  if state.attribution_version == attribution_version { return true }
  ids = state.passes.all_by(it => it.until).limit(1_000).keys()
  take_down(edit state, ids, :attribution_changed, line.head_at_start(state, now), now)
  if ids.is_empty() { state.attribution_version = attribution_version }
  ids.is_empty()
}

// How long a request waits for the reviews that are under way.
pub const longest_wait = 5s

// Only sees what's saved, so a change that follows this may still meet a review.
pub fn wait_until(deadline: MonotonicTime) {
  while Clock.monotonic() < deadline and line.has_waiting(database.state(), Clock.now()) {
    if tasks.sleep(5ms) is not :woke { return }
  }
}
