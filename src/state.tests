// These tests break each rule in `State.rules` on purpose. The routes never do, so nothing else
// would notice if a rule were weakened or removed. The one exception is the sum of the words in
// use, which only a bug in `PassIndexes` could break.

import ./passes { Excerpt, Kept, Wording }
import ./samples { phrase }
import ./changes

const usual = Terms { excerpt_words: 3, article_words: 5, delay_seconds: 0, display_seconds: 60 }

const report = "ا ب ت ث ج ح خ د ذ ر"

fn article(text: Str) -> Article { samples.article(text, "nile", text) }

fn excerpt_of(
  size: Size,
  publisher: Str = "nile",
  published_at: Moment = Moment.epoch(),
) -> Excerpt {
  Excerpt {
    article: "a",
    span: Span { start: 0, end: size },
    charges: [Charge { publisher, article: "a", words: size, published_at }],
    until: published_at + 60s,
  }
}

fn live(size: Size, publisher: Str = "nile", published_at: Moment = Moment.epoch()) -> Pass {
  Pass.issue(excerpt_of(size, publisher, published_at), 1, Moment.epoch())
}

fn sample() -> State {
  var state = State {}
  for id in ["nile", "mena"] {
    samples.add_publisher(edit state, id)
    state.agreements.insert(id, usual)
  }

  state.articles.insert("a", article(report))
  state.passes.insert("p", live(3))
  state.roles.insert("nadia", :publisher("nile"))
  state.roles.insert("mona", :editor)
  state
}

// Returns the name of the rule that `user_id` breaks by this edit of the sample, or "".
fn broken_rule(user_id: Str, make_edit: fn(edit State)) -> Text {
  broken_rule_after(sample(), user_id, make_edit)
}

fn broken_rule_after(before: State, user_id: Str, make_edit: fn(edit State)) -> Text {
  role = if user_id == "admin" { admin_role } else { 0 }
  var after = copy before, tx = saved_state.fake_tx(user_id, Moment.epoch(), role)
  make_edit(edit after)
  saved_state.run_rules(before, after, edit tx)
  if tx.broken_rule is some(broken) { broken.text() } else { "" }
}

test "only the admin gives roles" {
  expect broken_rule("admin", state => state.roles.put("omar", :editor)) == ""
  expect broken_rule("mona", state => state.roles.put("mona", :publisher("nile")))
    == "only the admin gives roles"
}

test "only the admin changes the stock phrases" {
  var before = sample()
  before.stock_phrases.insert("s", phrase("١ ٢ ٣ ٤ ٥"))
  user = each("admin", "mona", "nadia", "")
  expect broken_rule_after(before, user, state => if each(true, false) {
    state.stock_phrases.insert("t", phrase("٥ ٤ ٣ ٢ ١"))
  } else {
    state.stock_phrases.remove("s")
  }) == if user == "admin" { "" } else { "only the admin changes the stock phrases" }
}

test "only its publisher or the admin changes an agreement" {
  rule = "only its publisher or the admin changes an agreement"
  expect broken_rule(each("nadia", "admin"), state => state.agreements.put("nile", Terms {
    ..usual,
    article_words: 9,
  })) == ""

  expect broken_rule(each("mona", ""), state => state.agreements.remove("nile")) == rule
  expect broken_rule("nadia", state => state.agreements.put("delta", usual)) == rule
}

test "a publisher is never edited or removed" {
  rule = "a publisher is never edited or removed"
  agency = Publisher { name: "النيل", kind: :agency }
  expect broken_rule("admin", state => state.publishers.put("afp", agency)) == ""
  expect broken_rule("admin", state => state.publishers.put("nile", agency)) == rule
  expect broken_rule("admin", state => state.publishers.remove("nile")) == rule
}

test "a stored article is never edited" {
  expect broken_rule("mona", state => state.articles.put("b", article("نص"))) == ""
  expect broken_rule("mona", state => state.articles.put("a", article("نص")))
    == "a stored article is never edited"
}

test "a live pass is within its agreements" {
  expect broken_rule("mona", state => state.passes.put("q", live(2))) == ""
  (id, pass) = each(
    ("q", live(3)),
    ("p", live(4)),
    ("q", live(1, "delta")),
    ("q", live(1, "nile", Moment.epoch() + 1s)),
  )
  expect broken_rule("mona", state => state.passes.put(id, pass))
    == "a live pass is within its agreements"
}

test "an agreement can't narrow and leave its passes as they are" {
  rule = "a live pass is within its agreements"
  expect broken_rule("nadia", state => state.agreements.remove("nile")) == rule
  expect broken_rule("nadia", state => state.agreements.put("nile", Terms {
    ..usual,
    excerpt_words: 2,
  })) == rule
}

test "only a sweep may leave forbidden passes for later, and it can't end before they're down" {
  (rule, now) = ("a live pass is within its agreements", Moment.epoch())
  expect broken_rule("nadia", state => changes.set_agreement(edit state, "nile", none, now, 0))
    == ""

  var before = sample()
  changes.set_agreement(edit before, "nile", none, now, batch: 0)
  expect broken_rule_after(before, "", state => state.sweeps.remove("nile")) == rule
  expect broken_rule_after(before, "", state => state.passes.put("q", live(1))) == rule
  expect broken_rule_after(before, "", state => sweeps.advance(edit state, "nile", now)) == ""
}

test "a pass shows only words that it was issued for" {
  moved = Excerpt { ..excerpt_of(2), span: Span { start: 2, end: 4 } }
  var elsewhere = Pass.issue(moved, 1, Moment.epoch())
  elsewhere.take_down(:time_ran_out, Moment.epoch())

  expect broken_rule("", state => state.passes.put("p", live(2))) == ""
  expect broken_rule("", state => state.passes.put("p", elsewhere))
    == "a pass shows only words that it was issued for"
}

// A pass that follows edits, and is under review. It was asked for the words of `asked`.
fn follower(asked: Str, kept: [(Size, Size)], span: Span, min_words: Size = 1) -> Pass {
  wording = Wording {
    asked: words.split(asked).map(word => word.key),
    kept: kept.map(((word, at)) => Kept { word, at }),
  }

  var pass = Pass.issue(Excerpt { ..excerpt_of(1), span, wording }, min_words, Moment.epoch())
  pass.take_down(:time_ran_out, Moment.epoch())
  pass
}

fn between(start: Size, end: Size) -> Span { Span { start, end } }

test "a pass that follows edits shows a version of the words that were asked for" {
  expect broken_rule("mona", state => {
    state.passes.put("q", follower("ا 1 2 3 4 5 خ", [(0, 0), (6, 6)], between(0, 7), 2))
  }) == ""

  pass = each(
    follower("ب ت", [(0, 1), (1, 2)], between(0, 3)),
    follower("ب ت", [(0, 1), (1, 2)], between(1, 4)),
    follower("ب ج", [(0, 1), (1, 2)], between(1, 3)),
    follower("ت ب", [(1, 1), (0, 2)], between(1, 3)),
    follower("ا د", [(0, 0), (1, 7)], between(0, 8)),
    follower("ا 1 2 3 4 5 6 ب", [(0, 0), (7, 1)], between(0, 2)),
    follower("ا ت", [(0, 0), (1, 2)], between(0, 3), min_words: 3),
  )
  expect broken_rule("mona", state => state.passes.put("q", pass))
    == "a pass shows only words that it was issued for"
}

test "a pass can't win a word back, or change what it was asked for or whether it follows edits" {
  var before = sample()
  before.passes.insert("q", follower("ا ب ت", [(0, 0), (2, 2)], between(0, 3)))
  shorter = follower("ا ب ت", [(2, 2)], between(2, 3))
  expect broken_rule_after(before, "", state => state.passes.put("q", shorter)) == ""

  (id, pass) = each(
    ("q", follower("ا ب ت", [(0, 0), (1, 1), (2, 2)], between(0, 3))),
    ("q", follower("ث ب ح", [(0, 3), (2, 5)], between(3, 6))),
    ("q", live(1)),
    ("p", shorter),
  )
  expect broken_rule_after(before, "", state => state.passes.put(id, pass))
    == "a pass shows only words that it was issued for"
}

test "an ended pass stays ended" {
  var before = sample()
  expect before.passes.update("p", pass => pass.end(:released, Moment.epoch()))
  expect broken_rule_after(before, "mona", state => state.passes.put("p", live(2)))
    == "a pass shows only words that it was issued for"
}

test "an article stays until its passes have ended" {
  expect broken_rule("mona", state => state.articles.remove("a"))
    == "an article stays until its passes have ended"
}

test "every word of a live pass counts against its own article" {
  var excerpt = excerpt_of(2)
  match each(0..4) {
    0 => excerpt.charges = []
    1 => excerpt.charges[0].words = 1
    2 => excerpt.charges[0].article = "b"
    else => excerpt.charges[0].published_at = none
  }

  pass = Pass.issue(excerpt, 1, Moment.epoch())
  expect broken_rule("mona", state => state.passes.put("q", pass))
    == "every word of a live pass counts against its own article"
}

// The agency's copy of the sample's article.
fn wire_copy() -> Article { samples.article("wire", "mena", report) }

test "a load can't leave a live pass as it was attributed before" {
  now = Moment.epoch()
  expect broken_rule("mona", state => state.articles.insert("b", wire_copy()))
    == "a live pass is charged to those who now hold its words"
  expect broken_rule("mona", state => expect changes.add_article(edit state, "b", wire_copy(), now))
    == ""
  expect broken_rule("mona", state => state.articles.insert("b", Article {
    ..wire_copy(),
    publisher: "nile",
  })) == ""
}

test "a removal can't leave a live pass as it was attributed before" {
  var before = sample()
  now = Moment.epoch()
  expect changes.add_article(edit before, "b", wire_copy(), now)
  expect broken_rule_after(before, "mona", state => state.articles.remove("b"))
    == "a live pass is charged to those who now hold its words"
  expect broken_rule_after(before, "mona", state => changes.remove_article(edit state, "b", now))
    == ""
}

test "a change to the stock phrases can't leave a live pass as it was attributed before" {
  (rule, now) = ("a live pass is charged to those who now hold its words", Moment.epoch())
  var before = sample()
  expect changes.add_article(edit before, "b", wire_copy(), now)
  end = phrase("ح خ د ذ ر")
  expect broken_rule_after(before, "admin", state => state.stock_phrases.insert("s", end)) == rule
  expect broken_rule_after(before, "admin", state => changes.list_phrase(edit state, "s", end, now))
    == ""

  changes.list_phrase(edit before, "s", end, now)
  expect broken_rule_after(before, "admin", state => state.stock_phrases.remove("s")) == rule
  expect broken_rule_after(before, "admin", state => changes.delete_phrase(edit state, "s", now))
    == ""
}

fn add_open_passes(edit state: State, count: Int) {
  var pass = live(1)
  pass.take_down(:time_ran_out, Moment.epoch())
  for i in 0..count { state.passes.insert("{i}", pass) }
}

test "at most 50,000 passes are open" {
  expect broken_rule("mona", state => add_open_passes(edit state, 49_999)) == ""
  expect broken_rule("mona", state => add_open_passes(edit state, 50_000)).contains("too many")
}
