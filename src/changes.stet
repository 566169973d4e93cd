// The changes that can take passes down: to agreements, articles and stock phrases, and an upgrade.
//
// A pass that's no longer permitted stops showing with the change that forbids it. Taking it down
// (sweeps.stet) and searching for what it can show instead (reviews.stet) cost much more, so those
// can be changes of their own. That way a withdrawal never waits for them, or fails with them.
import ./articles { Article }
import ./copies
import ./line
import ./passes { Cause, Pass }
import ./permissions
import ./reviews
import ./ripples
import ./spans { Marks }
import ./state { State }
import ./stock { Phrase }
import ./sweeps
import ./terms { Terms }

// With none for `agreement`, the publisher withdraws. What's left after one batch is swept in the
// background.
pub fn set_agreement(
  edit state: State,
  publisher: Str,
  agreement: Terms?,
  now: Moment,
  batch: Int = sweeps.batch_size,
) {
  if state.agreements.get(publisher) == agreement { return }
  if agreement is some(agreed) {
    state.agreements.put(publisher, agreed)
  } else {
    state.agreements.remove(publisher)
  }

  sweeps.begin(edit state, publisher, line.head(state, now), now)
  sweeps.advance(edit state, publisher, now, batch)
}

// A new copy may bring a credit or an earlier time, which changes whose its words are. Returns
// false, and stores nothing, if it's dated in the future and a pass is on its words. Its time may
// be wrong, and a pass that it ended would stay ended.
pub fn add_article(edit state: State, id: Str, take article: Article, now: Moment) -> Bool {
  is_in_future = article.published_at > now
  state.articles.insert(id, article)
  marks = copies.shared_with(state, id)
  if is_in_future and not passes_on(state, marks, _ => true).is_empty() {
    state.articles.remove(id)
    return false
  }

  reattribute(edit state, marks, :article_loaded, now)
  true
}

// The article's own passes end. Those on its copies are attributed again without it.
pub fn remove_article(edit state: State, id: Str, now: Moment) {
  for pass_id in state.passes.all_with_key(it => it.source, id).keys() {
    _ = state.passes.update(pass_id, pass => pass.end(:article_removed, now))
  }

  marks = copies.shared_with(state, id)
  state.articles.remove(id)
  reattribute(edit state, marks, :article_removed, now)
}

// A passage that was only shared through this phrase no longer is.
pub fn list_phrase(edit state: State, id: Str, phrase: Phrase, now: Moment) {
  state.stock_phrases.insert(id, phrase)
  reattribute(edit state, ripples.near(state, phrase), :phrase_listed, now)
}

pub fn delete_phrase(edit state: State, id: Str, now: Moment) {
  marks = ripples.near(state, state.stock_phrases.get(id) else panic("the phrase is listed"))
  state.stock_phrases.remove(id)
  reattribute(edit state, marks, :phrase_deleted, now)
}

// The passes that show any of these words, or did until their reviews, oldest first.
fn passes_on(state: State, marks: Marks, is_wanted: fn(Pass) -> Bool) -> List<Text> {
  var ids = List<Text>()
  for article, spans in marks {
    for row in state.passes.all_with_key(it => it.source, article) {
      pass = row.value()
      (_, shown) = pass.place() else panic("a pass that has a source hasn't ended")
      if is_wanted(pass) and spans.any(span => span.overlap(shown) is not none) {
        ids.push(row.key())
      }
    }
  }

  ids.sorted()
}

// Has the live passes on these words reviewed, since the words may have other holders now.
fn reattribute(edit state: State, marks: Marks, cause: Cause, now: Moment) {
  ids = passes_on(state, marks, pass => pass.status is :live(_))
  send_to_line(edit state, ids, cause, line.head(state, now), now)
  reviews.run_at_once(edit state, ids, now)
}

// Passes that are on display are set aside. Any that had already stopped showing, and that no sweep
// had reached, are taken down for the cause of that.
fn send_to_line(edit state: State, ids: [Text], cause: Cause, since: Moment, now: Moment) {
  are_shown = ids.map(id => {
    state.passes.read(id, pass => permissions.on_display(state, pass, now) is not none)
      == some(true)
  })

  for at, id in ids {
    if are_shown[at] {
      _ = state.passes.update(id, pass => pass.set_aside(cause, since))
    } else {
      _ = sweeps.run_out(edit state, id, now)
      _ = state.passes.update(id, pass => pass.take_down(:agreement_changed, since))
    }
  }
}

// Add 1 to this whenever a stored word may get other holders. Version 1 counts a copy of a copy,
// version 2 matches سيئ with سيء, version 3 matches ڤ, چ and پ with ف, ج and ب, and version 4
// shares pieces.
const attribution_version = 4

// Takes down a batch of the passes that an older version attributed, so that they're reviewed by
// this one. Returns whether that's all done.
pub fn upgrade(edit state: State, now: Moment) -> Bool {
  if state.attribution_version == attribution_version { return true }
  ids = state.passes.all_by(it => it.until).limit(1_000).keys()
  send_to_line(edit state, ids, :attribution_changed, line.head_at_start(state, now), now)
  if ids.is_empty() { state.attribution_version = attribution_version }
  ids.is_empty()
}
