import random
import server/saved_state
import server/scenarios { Reply }
import ./scenes { granted, newsroom, usual_terms, with_server }
import ./edits
import ./excerpts
import ./passes { Excerpt, Pass, Wording }
import ./permissions
import ./reviews
import ./samples
import ./spans { Span }
import ./state { admin_role, State }
import ./terms { Terms }
import ./issuing
import ./changes

with scenarios

fn shown(pass: Reply) -> Text { pass.text_at("excerpt.text") }

test "a new pass has all of a number or none of it" {
  with_server(() => {
    desk = granted(["mena", "nile"])
    score = desk.load("nile", "فاز الأهلي 3-1 على الزمالك", 1m)
    expect shown(desk.ask(score, 3)) == "فاز الأهلي"
    expect shown(desk.ask(score, 4)) == "فاز الأهلي 3-1"
    expect shown(desk.ask(score, 3, from_word: 3)) == "على الزمالك"
    refused = desk.ask(score, 3, min_words: 3)
    expect refused.status() == 409 and refused.text_at("error") == "splits_number"

    expect shown(desk.ask(desk.load("nile", "بلغ العدد 5 000 000 زائر", 2m), 4)) == "بلغ العدد"
    forecast = desk.load("nile", "الحرارة بين 3 و-2 درجة ليلا", 3m)
    expect shown(desk.quote(forecast, "-2 درجة")) == "درجة"
    expect shown(desk.quote(forecast, "و-2 درجة")) == "و-2 درجة"
  })
}

test "a number isn't joined to the word after it, or to one before a zero-width space" {
  with_server(() => {
    desk = granted(["mena", "nile", "delta"])
    for (text, expected) in [
      ("بلغ العدد 5 ملايين زائر", "بلغ العدد 5"),
      ("وصل القطار رقم-7 اليوم", "وصل القطار"),
      ("وصل القطار رقم\u{200b}7 اليوم", "وصل القطار رقم"),
    ] {
      expect shown(desk.ask(desk.load("nile", text, 1m), 3)) == expected
    }
  })
}

test "a pass that's shortened has all of a number or none of it" {
  with_server(() => {
    desk = granted(["mena", "nile"])
    article = desk.load("nile", "يبدأ الحفل ١٠:٣٠ مساء اليوم", 1m)
    kept = [desk.ask(article, 6), desk.ask(article, 6, follow_edits: true)]
    strict = desk.ask(article, 6, min_words: 3)
    desk.grant("nile", Terms { ..usual_terms, excerpt_words: 3 })
    for issued in kept {
      pass = desk.latest(issued)
      expect shown(pass) == "يبدأ الحفل" and pass.json_at("excerpt.reworded") == "false"
      expect pass.text_at("history.1.change") == "shortened"
      expect pass.text_at("history.0.text") == "يبدأ الحفل ١٠:٣٠ مساء اليوم"
    }

    ended = desk.latest(strict)
    expect ended.text_at("status") == "ended"
    expect ended.text_at("history.1.cause") == "agreement_changed"
  })
}

test "words that are given up use no allowance, and are never won back" {
  with_server(() => {
    desk = newsroom()
    desk.grant("nile", scenes.granting(4))
    article = desk.load("nile", "بلغ العدد 5 000 000 زائر", 1m)
    passes = [desk.ask(article, 6), desk.ask(article, 6)]
    expect passes.map(pass => shown(pass)) == ["بلغ العدد", "بلغ العدد"]
    expect desk.ask(article, 1, from_word: 2).text_at("error") == "allowance_used"

    desk.grant("nile", scenes.granting(40))
    expect desk.ask(article, 1, from_word: 2).text_at("error") == "splits_number"
    expect shown(desk.latest(passes[0])) == "بلغ العدد"
  })
}

test "an old pass that parts a number keeps its words until it's reviewed, and then its history" {
  var state = State {}
  text = "فاز الأهلي 3-1 على الزمالك"
  samples.add_printer(edit state, "nile", text)
  state.agreements.insert("nile", usual_terms)
  excerpt = excerpts.exactly(state, "nile", Span { start: 0, end: 3 }, now)
  state.passes.insert("p", Pass.issue(excerpt, 1, now))

  before = copy state
  changes.set_agreement(edit state, "nile", Terms { ..usual_terms, display_seconds: 60 }, now)
  expect keeps_the_rules(before, state)
  expect state.passes.get("p")?.place() == some(("nile", excerpt.span))

  changes.list_phrase(edit state, "s", samples.phrase(text), now)
  expect state.passes.get("p")?.history.map(event => event.span.end) == some([3, 2])
}

// What's known of a word, and of what comes before it, from how they were drawn.
data Token { text: Text, begins_with_digit: Bool, ends_with_digit: Bool }
data Gap { text: Text, has_space: Bool }

const spaced: List<Text> = [
  " ",
  " ",
  " (",
  "% ",
  " - ",
  "\u{a0}",
  "\n",
  "\u{200f} ",
  " \u{200f}«",
  "ـ ",
]

const unspaced: List<Text> = ["-", ":", "/\u{200f}", "%-", "("]

fn random_token(edit rng: random.Rng, n: Int) -> Token {
  digits = "{["1", "١", "۱", "१", "3.5"][rng.below(5)]}{n}"
  (begins_with_digit, ends_with_digit) = (rng.below(2) == 0, rng.below(2) == 0)
  text =
    "{if begins_with_digit { "" } else { "و" }}{digits}{if ends_with_digit { "" } else { "مَ" }}"
  Token { text, begins_with_digit, ends_with_digit }
}

fn random_gap(edit rng: random.Rng) -> Gap {
  has_space = rng.below(3) > 0
  text = rng.choice(if has_space { spaced } else { unspaced }) else panic("there are some")
  Gap { text, has_space }
}

// Stores an article of these words, and returns the positions of those that are joined to the one
// before.
fn print(edit state: State, edit rng: random.Rng, publisher: Str, tokens: [Token]) -> Set<Int> {
  var text = copy tokens[0].text, joined = Set<Int>()
  for at in 1..tokens.size {
    gap = random_gap(edit rng)
    text += gap.text + tokens[at].text
    if tokens[at].begins_with_digit and (tokens[at - 1].ends_with_digit or not gap.has_space) {
      joined.add(at)
    }
  }

  samples.add_printer(edit state, publisher, text)
  state.agreements.insert(publisher, Terms { ..usual_terms, excerpt_words: 1 + rng.below(30) })
  joined
}

fn keeps_the_rules(before: State, after: State) -> Bool {
  var tx = saved_state.fake_tx("admin", now, admin_role)
  saved_state.run_rules(before, after, edit tx)
  tx.broken_rule is none
}

const now = Moment.epoch()

fn kept_in(excerpt: Excerpt) -> List<Int> {
  own = excerpt.wording else return List.filled_by(excerpt.span.size(), i => excerpt.span.start + i)
  own.kept.map(each => each.at)
}

// The pass keeps what's left of the chosen words once each end is clean, and pays for no others.
fn check_pass(
  before: State,
  after: State,
  chosen: Excerpt?,
  joined: Map<Text, Set<Int>>,
  min_words: Size,
) {
  var left = chosen.map(excerpt => kept_in(excerpt)) else []
  if chosen is some(Excerpt { article, .. }) {
    while left.first() is some(at) and joined[article].has(at) { _ = left.remove(0) }
    while left.last() is some(at) and joined[article].has(at + 1) { _ = left.pop() }
  }

  shown = after.passes.get("p") is some(pass) and pass.status is :live(_)
  expect shown == (left.size >= min_words)
  if after.passes.get("p")?.status is some(:live(excerpt)) {
    expect some(excerpt.article) == chosen?.article and kept_in(excerpt) == left
    expect excerpt.span == Span { start: left[0], end: left[left.size - 1] + 1 }
    expect permissions.words_in_use(after, excerpt.article, excerpt.article) == excerpt.span.size()
    expect permissions.words_in_use(after, "mena", "mena") <= excerpt.span.size()
  }

  expect keeps_the_rules(before, after)
}

fn chosen_for(state: State, article: Str, span: Span, own: Wording?) -> Excerpt? {
  if own is some(wording) { return edits.choose(state, article, wording, now) }
  excerpts.choose(state, article, span, now)
}

// The copy has other words here and there, and its own spaces and signs throughout.
test "no excerpt parts joined words, or gives up more than it has to" (seed: u32) {
  var rng = random.new(seed), state = State {}, joined = Map<Text, Set<Int>>()
  report = List.filled_by(30, n => random_token(edit rng, n))
  var edited = copy report
  for n in 50..50 + rng.below(4) { edited.insert(12 + rng.below(18), random_token(edit rng, n)) }
  joined["mena"] = print(edit state, edit rng, "mena", report)
  joined["nile"] = print(edit state, edit rng, "nile", edited)

  (source, start, follow_edits) = (["mena", "nile"][rng.below(2)], rng.below(30), rng.below(2) == 0)
  wanted = Span { start, end: start + 1 + rng.below(30 - start) }
  min_words = 1 + rng.below(2) * rng.below(wanted.size())
  own: Wording? = if follow_edits {
    state.with_article(source, article => Wording.of(article.words, wanted))
  } else {
    none
  }

  unissued = copy state
  _ = issuing.issue(edit state, "p", source, wanted, min_words, now, follow_edits)
  check_pass(unissued, state, chosen_for(unissued, source, wanted, own), joined, min_words)

  while state.passes.get("p")?.status is some(:live(excerpt)) {
    size = rng.below(excerpt.span.size())
    narrower: Terms? = if size > 0 { Terms { ..usual_terms, excerpt_words: size } } else { none }
    changes.set_agreement(edit state, excerpt.article, narrower, now)
    waiting = copy state
    reviews.take_turn(edit state, "p", now)
    chosen = chosen_for(waiting, excerpt.article, excerpt.span, excerpt.wording)
    check_pass(waiting, state, chosen, joined, min_words)
  }
}
