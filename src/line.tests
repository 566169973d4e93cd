// The order of reviews, when they count as stuck, and changes that come while passes are waiting.
import ./articles { Article, Credit }
import ./excerpts
import ./passes { Cause, Pass }
import ./reviews
import ./samples { numbered }
import ./spans { Span }
import ./state { State }
import ./stock { Phrase }
import ./sweeps
import ./terms { Terms }
import ./issuing
import ./changes

// There are more passes on each paper than one change reviews.
const count = 60

const usual = Terms {
  excerpt_words: 40,
  article_words: 10_000,
  delay_seconds: 0,
  display_seconds: 600,
}

const deltas = Terms { ..usual, article_words: 10 * count }

const story = numbered(0, 40)

fn at(second: Int) -> Moment { Moment.from_seconds(second) }

// A copy that credits its first 40 words to the agency.
fn report(publisher: Str, text: Str = story) -> Article {
  credit = Credit { publisher: "mena", span: Span { start: 0, end: 40 } }
  samples.article(publisher, publisher, text, credits: [credit])
}

fn phrase(start: Int) -> Phrase { samples.phrase(numbered(start, start + 5)) }

// Delta's passes use up its allowance, and no other copy may be shown in place of Nile's.
fn with_passes(older: Str) -> State {
  var state = State {}
  for id in ["mena", "nile", "delta", "wadi", "sinai"] { samples.add_publisher(edit state, id) }

  for (id, agreed) in [("mena", usual), ("nile", usual), ("delta", deltas)] {
    state.agreements.insert(id, agreed)
  }

  for id in ["nile", "delta", "sinai"] { state.articles.insert(id, report(id)) }
  state.stock_phrases.insert("listed", phrase(30))
  for paper in ["nile", "delta"] {
    for i in 0..count {
      id = "{Int(paper != older)}{i.zero_pad(2)}{paper}"
      expect issuing.issue(edit state, id, paper, Span { start: 0, end: 10 }, 1, at(1)) == :issued
    }
  }

  state
}

// None of these gives any word other holders.
fn attribute_again(edit state: State, cause: Cause, now: Moment) {
  match cause {
    :article_loaded => expect changes.add_article(edit state, "wadi", report("wadi"), now)
    :article_removed => changes.remove_article(edit state, "sinai", now)
    :phrase_listed => changes.list_phrase(edit state, "new", phrase(20), now)
    else => changes.delete_phrase(edit state, "listed", now)
  }
}

fn run_reviews(edit state: State, now: Moment) {
  while state.sweeps.all().keys() is [publisher, ..] { sweeps.advance(edit state, publisher, now) }
  while state.passes.all_by(it => it.taken_down).limit(1).keys() is [id] {
    reviews.take_turn(edit state, id, now)
  }
}

// The different things that became of one paper's passes.
fn outcomes(state: State, paper: Str) -> List<Text> {
  all = state.passes.all().to_list().filter(((id, _)) => id.ends_with(paper)).map(((_, pass)) => {
    last = pass.history[pass.history.size - 1]
    "{last.change.name}, {last.cause.name}: {last.span.size()} words of {last.article}"
  })

  Set.of(all).keys()
}

test "attributing passes again during a withdrawal changes nothing that it does" {
  var state = with_passes(older: each("delta", "nile"))
  cause = each(Cause.article_loaded, :article_removed, :phrase_listed, :phrase_deleted)

  // The withdrawal has taken down none of Nile's passes by then, or some, or all, or comes after.
  batch: Int? = each(some(0), some(count), some(sweeps.batch_size), none)
  if batch is some(size) { changes.set_agreement(edit state, "nile", none, at(2), size) }
  attribute_again(edit state, cause, at(3))
  changes.set_agreement(edit state, "nile", none, at(4))
  run_reviews(edit state, at(5))
  expect outcomes(state, "delta") == ["issued, requested: 10 words of delta"]
  expect outcomes(state, "nile") == ["ended, agreement_changed: 10 words of nile"]
}

test "a load doesn't take the blame for a smaller allowance" {
  var state = with_passes(older: "delta")
  changes.set_agreement(edit state, "nile", Terms { ..usual, article_words: 50 }, at(2), batch: 0)
  attribute_again(edit state, :article_loaded, at(3))
  run_reviews(edit state, at(4))
  expect outcomes(state, "delta") == ["issued, requested: 10 words of delta"]
  expect outcomes(state, "nile")
    == ["issued, requested: 10 words of nile", "ended, agreement_changed: 10 words of nile"]
}

test "passes that are shortened during a withdrawal don't lose the rest to newer ones" {
  var state = with_passes(older: "delta")
  changes.set_agreement(edit state, "nile", none, at(2))
  changes.set_agreement(edit state, "delta", Terms { ..deltas, excerpt_words: 8 }, at(3))
  run_reviews(edit state, at(4))
  expect outcomes(state, "delta") == ["shortened, agreement_changed: 8 words of delta"]
}

test "passes that a new version attributes again during a withdrawal keep their words" {
  var state = with_passes(older: "delta")
  changes.set_agreement(edit state, "nile", none, at(2), batch: count)
  while not changes.upgrade(edit state, at(300)) {}
  resume(edit state, at(300))
  run_reviews(edit state, at(301))
  expect outcomes(state, "delta") == ["issued, requested: 10 words of delta"]
  expect outcomes(state, "nile") == ["ended, agreement_changed: 10 words of nile"]
}

test "passes whose period is made longer just before its end don't lose words to newer ones" {
  var state = with_passes(older: "delta")
  longer = Terms { ..usual, display_seconds: 6_000 }
  changes.set_agreement(edit state, "mena", longer, at(2))
  changes.set_agreement(edit state, "nile", none, at(598))
  changes.set_agreement(edit state, "delta", Terms { ..deltas, display_seconds: 6_000 }, at(599), 0)
  run_reviews(edit state, at(601))
  expect outcomes(state, "delta") == ["issued, requested: 10 words of delta"]
}

test "a pass that a load puts under an agency doesn't take the words of an older one that's waiting" {
  var state = with_passes(older: "delta")
  state.articles.insert("own", samples.article("own", "nile", numbered(50, 70)))
  expect issuing.issue(edit state, "2own", "own", Span { start: 0, end: 10 }, 1, at(1)) == :issued

  // The agency's own report has both stories, and they'd all be shortened to fill its allowance.
  whole = "{story} {numbered(50, 70)}"
  changes.set_agreement(
    edit state,
    "mena",
    Terms { ..usual, excerpt_words: 8, article_words: 8 * 2 * count },
    at(2),
  )
  expect changes.add_article(edit state, "mena", report("mena", whole), at(3))
  run_reviews(edit state, at(4))
  expect outcomes(state, "nile") == ["shortened, agreement_changed: 8 words of nile"]
  expect outcomes(state, "own") == ["ended, article_loaded: 10 words of own"]
}

test "if an allowance shrinks while older passes are set aside, the newest still give way" {
  var state = with_passes(older: "delta")
  expect issuing.issue(edit state, "2late", "nile", Span { start: 20, end: 30 }, 1, at(1))
    == :issued

  lead = samples.article("wadi", "wadi", numbered(0, 10))
  expect changes.add_article(edit state, "wadi", lead, at(3))
  changes.set_agreement(edit state, "mena", Terms { ..usual, article_words: 10 * 2 * count }, at(4))
  run_reviews(edit state, at(5))
  expect outcomes(state, "nile") == ["issued, requested: 10 words of nile"]
  expect outcomes(state, "late") == ["ended, agreement_changed: 10 words of nile"]
}

test "a load that's dated in the future is refused for passes that are under review, too" {
  var state = with_passes(older: "delta")
  changes.set_agreement(edit state, "mena", none, at(2))
  expect state.passes.all_by(it => it.taken_down).count() == 2 * count

  // The passes are on the first ten words.
  (start, second) = (each(9, 10), each(3, 4))
  article = samples.article("wadi", "wadi", numbered(start, 40), at(second))
  expect changes.add_article(edit state, "wadi", article, at(3)) == (start == 10 or second == 3)
}

// Nile's article, which may be shown for a minute, and a pass for three of its words.
fn with_article() -> (State, Pass) {
  var state = State {}
  samples.add_printer(edit state, "nile", numbered(0, 10))
  state.agreements.insert("nile", Terms { ..usual, article_words: 1_000_000, display_seconds: 60 })
  excerpt = excerpts.exactly(state, "nile", Span { start: 0, end: 3 }, at(0))
  (state, Pass.issue(excerpt, 1, at(0)))
}

// The passes "0", "1" and so on, which were all taken down at the start.
fn with_line(size: Int) -> State {
  var (state, pass) = with_article()
  pass.take_down(:time_ran_out, at(0))
  for i in 0..size { state.passes.insert("{i}", pass) }
  state
}

test "new passes wait for a long line of reviews, for as long as it moves" {
  var state = with_line(3)
  for i in 0..3 {
    expect has_waiting(state, at(40 * i))
    reviews.take_turn(edit state, "{i}", at(40 * i))
  }
}

test "a review that's stuck holds up new passes, and other reviews, for only a minute" {
  var state = with_line(2)
  expect has_waiting(state, at(59))

  reviews.take_turn(edit state, "1", at(61))
  expect state.passes.all_by(it => it.taken_down).keys() == ["0"]
  expect not has_waiting(state, at(61))
}

test "of more passes than one change takes down, the oldest are still replaced first" {
  var (state, pass) = with_article()
  state.articles.insert("b", samples.article("b", "nile", numbered(0, 10), at(30)))
  for i in 0..10_002 { state.passes.insert(i.zero_pad(5), pass) }

  // This is the order in which the job usually goes.
  while state.passes.count_by(it => it.source, "b") < 2 {
    due = state.passes.all_by(it => it.due.index).limit(1).keys()[0]
    reviews.take_turn(edit state, due, at(61))
  }

  expect state.passes.all_with_key(it => it.source, "b").keys() == ["00000", "00001"]
}
