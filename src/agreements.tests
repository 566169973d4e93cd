// A publisher has to be able to change its agreement, however much relies on it. The store refuses
// a change that's too large for it, or for the memory that's left, so this one has to stay small.
import ./line
import ./passes { Pass }
import ./permissions
import ./samples
import ./spans { Span }
import ./state { State }
import ./sweeps
import ./terms { Terms }
import ./issuing
import ./changes

const now = Moment.from_seconds(60)

const usual = Terms {
  excerpt_words: 5,
  article_words: 1_000_000,
  delay_seconds: 0,
  display_seconds: 600,
}

const report = "ا ب ت ث ج ح خ د ذ ر"

// The papers all printed one report at the same moment, so each pass relies on them all.
fn with_passes(papers: Int, count: Int) -> State {
  var state = State {}
  for i in 0..papers {
    samples.add_printer(edit state, "{i}", report)
    state.agreements.insert("{i}", usual)
  }

  expect issuing.issue(edit state, "", "{papers - 1}", Span { start: 0, end: 5 }, 1, now) == :issued
  pass = state.passes.get("") else panic("it was issued")
  for i in 1..count { state.passes.insert(i.zero_pad(5), pass) }
  state
}

fn entries_in(pass: Pass?) -> Int {
  stored = pass else return 0
  stored.history.size + if stored.status is :live(excerpt) { excerpt.charges.size } else { 0 }
}

// The charges and events of the passes that were rewritten.
fn size_of_change(before: State, after: State) -> Int {
  var size = 0
  _ = after.passes.all_changes(before.passes, (_, was, _) => {
    size += entries_in(was)
    true
  })

  size
}

test "a change of agreement is small, and takes effect at once, whatever relies on it" {
  (papers, count) = each((1, 3), (1, 1_500), (16, 100))
  agreed: Terms? = each(
    none,
    Terms { ..usual, excerpt_words: 4 },
    Terms { ..usual, article_words: 4 },
    Terms { ..usual, display_seconds: 60 },
    Terms { ..usual, display_seconds: 61 },
  )

  // By the later of these times, every pass has run out, and none has been taken down yet.
  at = each(now, now + 1h)
  before = with_passes(papers, count)
  var after = copy before
  changes.set_agreement(edit after, "0", agreed, at)
  expect size_of_change(before, after) <= 2_000

  shown =
    after.passes.all().values().count(pass => permissions.on_display(after, pass, at) is not none)
  expect shown == if at == now and agreed?.display_seconds == some(61) { count } else { 0 }
}

test "when two sweeps overlap, it's still the newest pass that gives way" {
  // The old pass is from the second paper's copy, and the new one is from the original.
  var state = with_passes(1, 1)
  state.passes.clear()
  samples.add_printer(edit state, "1", report, now)
  state.agreements.insert("1", usual)
  for (id, source) in [("a", "1"), ("b", "0")] {
    expect issuing.issue(edit state, id, source, Span { start: 0, end: 5 }, 1, now) == :issued
  }

  // The first paper's allowance is overdrawn all through the second's sweep.
  changes.set_agreement(edit state, "0", Terms { ..usual, article_words: 5 }, now, batch: 0)
  changes.set_agreement(edit state, "1", Terms { ..usual, display_seconds: 30 }, now)
  sweeps.advance(edit state, "0", now)
  expect state.passes.all_by(it => it.taken_down).keys() == ["b"]
  expect state.passes.all_with_key(it => it.until, now + 30s).keys() == ["a"]
}

test "the agreement that's in force gives nobody anything to wait for, whatever relies on it" {
  (papers, count) = each((1, 3), (1, 1_500), (16, 100))
  agreed: Terms? =
    each(none, usual, Terms { ..usual, article_words: 4 }, Terms { ..usual, ends_at: now + 1s })

  // The sweep that brought it in may not have begun, or be half done, or be over.
  var before = with_passes(papers, count)
  changes.set_agreement(edit before, "0", agreed, now, batch: each(0, 5, 1_000_000))
  var after = copy before
  at = each(now, now + 1h)
  changes.set_agreement(edit after, "0", agreed, at)
  expect after.sweeps.all().to_list() == before.sweeps.all().to_list()
  expect size_of_change(before, after) == 0
  expect line.has_waiting(after, at) == line.has_waiting(before, at)
}
